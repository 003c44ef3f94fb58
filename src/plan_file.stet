// Reads a plan from its text. README.md describes the format.
part floor_log

import ./day_time
import ./plan { Batch, Cooler, Deck, Dough, Load, Plan, Positive, Slowdown, Stage, Stay, Whole }

// The words that begin a plan's lines. A record is a line that says what has happened.
pub table Keyword | is_record: Bool | form: Str {
  deck            | false           | "deck NAME at DEGREES"
  carts           | false           | "carts COUNT"
  cooler          | false           | "cooler holds BATCHES slows TIMES [slack MINUTES]"
  dough           | false           | "dough NAME proof MINUTES tolerance MINUTES bake MINUTES at DEGREES"
  batch           | false           | "batch NAME of DOUGH mix HH:MM"
  now             | true            | "now HH:MM"
  mixed           | true            | "mixed BATCH at HH:MM"
  cooled          | true            | "cooled BATCH at HH:MM"
  loaded          | true            | "loaded BATCH at HH:MM on DECK with cart NUMBER"
  done            | true            | "done BATCH"
  down            | true            | "down DECK until HH:MM"
}

// `line` is none for a mistake in the plan as a whole.
pub data Mistake { line: Int?, message: Text }

data BadLine { message: Text }

// A batch may name a dough or need a deck that comes later, so it's resolved after the last line.
data BatchLine { line: Int, dough: Text, mix: Size }

type Draft {
  decks: Map<Text, Deck> = Map(),
  doughs: Map<Text, Dough> = Map(),
  batches: Map<Text, BatchLine> = Map(),
  carts: Positive? = none,
  cooler: Cooler? = none,
  floor: FloorLog = FloorLog {},
}

pub fn parse(text: Str) -> Plan {
  var draft = Draft {}
  for index, line in text.trim_prefix("\u{feff}").lines() {
    draft.add(index + 1, line) catch e { fail Mistake { line: index + 1, message: e.message } }
  }

  draft.finish()
}

fn Draft.add(edit self, line: Int, text: Str) {
  (content, _comment) = text.cut('#')
  if content.char_list().any(c => c != '\t' and c.is_unsafe_to_print())
      or text.char_list().any(looks_like_line_end) {
    fail BadLine { message: "the line has a control character" }
  }

  words = content.words().list()
  first_word = words.first() else return
  keyword = Keyword.from_name(first_word) else fail unknown_keyword()
  if keyword.is_record {
    @floor.add(line, keyword, words)
  } else {
    @add_planned(line, keyword, words)
  }
}

fn Draft.add_planned(edit self, line: Int, keyword: Keyword, words: [Str]) {
  match words {
    ["deck", name, "at", temperature] => {
      refuse_repeat(@decks.has(name), "deck {name}")
      @decks[name] = Deck { name, temperature: number("the temperature", temperature, 1) }
    }
    ["carts", count] => {
      refuse_repeat(@carts is not none, "the number of carts")
      @carts = number("the number of carts", count, 1)
    }
    ["cooler", "holds", places, "slows", slowdown] => @add_cooler(places, slowdown, "0")
    ["cooler", "holds", places, "slows", slowdown, "slack", slack] => {
      @add_cooler(places, slowdown, slack)
    }
    ["dough", name, "proof", proof, "tolerance", tolerance, "bake", bake, "at", temperature] => {
      refuse_repeat(@doughs.has(name), "dough {name}")
      @doughs[name] = Dough {
        name,
        proof: number("the proof", proof, 1),
        tolerance: number("the tolerance", tolerance, 0),
        bake: number("the bake", bake, 1),
        temperature: number("the temperature", temperature, 1),
      }
    }
    ["batch", name, "of", dough, "mix", at] => {
      refuse_repeat(@batches.has(name), "batch {name}")
      @batches[name] = BatchLine { line, dough, mix: time_of(at) }
    }
    else => fail wrong_form(keyword)
  }
}

fn Draft.add_cooler(edit self, places: Str, slowdown: Str, slack: Str) {
  refuse_repeat(@cooler is not none, "the cooler")
  @cooler = Cooler {
    places: number("what the cooler holds", places, 1),
    slowdown: number("how much the cooler slows", slowdown, 2),
    slack: number("the slack", slack, 0),
  }
}

// An editor may show one of these as a new line. In a comment, it would hide that line from us.
pub fn looks_like_line_end(c: Char) -> Bool {
  c is '\r' | '\u{b}' | '\u{c}' | '\u{85}' | '\u{2028}' | '\u{2029}'
}

fn unknown_keyword() -> BadLine {
  planned = one_of(Keyword.all.filter(keyword => not keyword.is_record))
  records = one_of(Keyword.all.filter(keyword => keyword.is_record))
  BadLine { message: "expected a line that begins with {planned}, or with {records}" }
}

// Lists them as in "mixed, cooled or loaded".
fn one_of(keywords: [Keyword]) -> Text {
  last = keywords.size - 1
  "{keywords[..last].map(keyword => keyword.name).join(", ")} or {keywords[last].name}"
}

fn wrong_form(keyword: Keyword) -> BadLine { BadLine { message: "expected {keyword.form}" } }

fn refuse_repeat(is_repeat: Bool, what: Str) {
  if is_repeat { fail BadLine { message: "{what} is given twice" } }
}

fn number(what: Str, word: Str, least: Whole) -> Whole {
  claim if succeeds { result >= least }

  if word.to_int() is some(n) and least <= n <= plan.max_number { return n }
  fail BadLine {
    message: "{what} has to be a whole number from {least} to {plan.max_number}, but is {word}",
  }
}

fn time_of(word: Str) -> Size {
  day_time.parse(word)
    else fail BadLine { message: "expected a time such as 04:30 or 01:30+1, but found {word}" }
}

fn Draft.finish(self) -> Plan {
  decks = @decks.values()
  var batches = List<Batch>()
  for name, entry in @batches {
    dough = @doughs.get(entry.dough)
      else fail Mistake { line: entry.line, message: "there's no dough named {entry.dough}" }
    if not plan.has_deck_for(decks, dough) {
      message = "{dough.name} bakes at {dough.temperature}, and no deck is set to that"
      fail Mistake { line: entry.line, message }
    }

    batches.push(Batch { name, dough, mix: entry.mix })
  }

  carts = @carts else fail Mistake { line: none, message: "expected a line such as: carts 2" }
  @floor.apply_to(Plan { decks, carts, cooler: @cooler, batches })
}
