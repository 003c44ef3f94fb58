// Reads a plan from its text. README.md describes the format.
part floor_log

import ./day_time
import ./plan { Batch, Cooler, Deck, Dough, Load, Plan, Positive, Slowdown, Stage, Stay, Whole }

// `line` is none for a mistake in the plan as a whole.
pub data Mistake { line: Int?, message: Text }

data BadLine { message: Text }

// A batch may name a dough or need a deck that comes later, so it's resolved after the last line.
data BatchLine { line: Int, dough: Text, mix: Size }

type Draft {
  decks: Map<Text, Deck> = Map(),
  doughs: Map<Text, Dough> = Map(),
  batches: Map<Text, BatchLine> = Map(),
  carts: Positive? = none,
  cooler: Cooler? = none,
  floor: FloorLog = FloorLog {},
}

pub fn parse(text: Str) -> Plan {
  var draft = Draft {}
  for index, line in text.trim_prefix("\u{feff}").lines() {
    draft.add(index + 1, line) catch e { fail Mistake { line: index + 1, message: e.message } }
  }

  draft.finish()
}

fn Draft.add(edit self, line: Int, text: Str) {
  (content, _comment) = text.cut('#')
  if content.char_list().any(c => c != '\t' and c.is_unsafe_to_print())
      or text.char_list().any(looks_like_line_end) {
    fail BadLine { message: "the line has a control character" }
  }

  match content.words().list() {
    [] => {}
    ["deck", name, "at", temperature] => {
      refuse_repeat(@decks.has(name), "deck {name}")
      @decks[name] = Deck { name, temperature: number("the temperature", temperature, 1) }
    }
    ["carts", count] => {
      refuse_repeat(@carts is not none, "the number of carts")
      @carts = number("the number of carts", count, 1)
    }
    ["cooler", "holds", places, "slows", slowdown] => @add_cooler(places, slowdown, "0")
    ["cooler", "holds", places, "slows", slowdown, "slack", slack] => {
      @add_cooler(places, slowdown, slack)
    }
    ["dough", name, "proof", proof, "tolerance", tolerance, "bake", bake, "at", temperature] => {
      refuse_repeat(@doughs.has(name), "dough {name}")
      @doughs[name] = Dough {
        name,
        proof: number("the proof", proof, 1),
        tolerance: number("the tolerance", tolerance, 0),
        bake: number("the bake", bake, 1),
        temperature: number("the temperature", temperature, 1),
      }
    }
    ["batch", name, "of", dough, "mix", at] => {
      refuse_repeat(@batches.has(name), "batch {name}")
      @batches[name] = BatchLine { line, dough, mix: time_of(at) }
    }
    ["now", at] => {
      refuse_repeat(@floor.now is not none, "now")
      @floor.now = Stamp { line, minute: time_of(at) }
    }
    ["mixed", name, "at", at] => {
      edit history = @floor.history_of(name, line)
      refuse_repeat(history.mixed is not none, "mixed {name}")
      history.mixed = Stamp { line, minute: time_of(at) }
    }
    ["cooled", name, "at", at] => {
      edit history = @floor.history_of(name, line)
      refuse_repeat(history.cooled is not none, "cooled {name}")
      history.cooled = Stamp { line, minute: time_of(at) }
    }
    ["loaded", name, "at", at, "on", deck, "with", "cart", cart] => {
      edit history = @floor.history_of(name, line)
      refuse_repeat(history.loaded is not none, "loaded {name}")
      history.loaded = LoadLine { stamp: Stamp { line, minute: time_of(at) }, deck, cart }
    }
    ["done", name] => {
      edit history = @floor.history_of(name, line)
      refuse_repeat(history.is_done, "done {name}")
      history.is_done = true
    }
    ["down", deck, "until", at] => {
      refuse_repeat(@floor.outages.has(deck), "down {deck}")
      @floor.add_outage(deck, Stamp { line, minute: time_of(at) })
    }
    [keyword, ..] => fail BadLine { message: "expected {form_of(keyword) else any_line}" }
  }
}

fn Draft.add_cooler(edit self, places: Str, slowdown: Str, slack: Str) {
  refuse_repeat(@cooler is not none, "the cooler")
  @cooler = Cooler {
    places: number("what the cooler holds", places, 1),
    slowdown: number("how much the cooler slows", slowdown, 2),
    slack: number("the slack", slack, 0),
  }
}

// An editor may show one of these as a new line. In a comment, it would hide that line from us.
pub fn looks_like_line_end(c: Char) -> Bool {
  c is '\r' | '\u{b}' | '\u{c}' | '\u{85}' | '\u{2028}' | '\u{2029}'
}

// A word with no form begins none of a plan's lines.
table form_of(keyword: Str) -> Str? {
  "deck"   => "deck NAME at DEGREES"
  "carts"  => "carts COUNT"
  "cooler" => "cooler holds BATCHES slows TIMES [slack MINUTES]"
  "dough"  => "dough NAME proof MINUTES tolerance MINUTES bake MINUTES at DEGREES"
  "batch"  => "batch NAME of DOUGH mix HH:MM"
  "now"    => "now HH:MM"
  "mixed"  => "mixed BATCH at HH:MM"
  "cooled" => "cooled BATCH at HH:MM"
  "loaded" => "loaded BATCH at HH:MM on DECK with cart NUMBER"
  "done"   => "done BATCH"
  "down"   => "down DECK until HH:MM"
  else     => none
}

pub fn is_keyword(word: Str) -> Bool { form_of(word) is not none }

const any_line = "a line that begins with deck, carts, cooler, dough or batch, or with now, mixed, cooled, loaded, done or down"

fn refuse_repeat(is_repeat: Bool, what: Str) {
  if is_repeat { fail BadLine { message: "{what} is given twice" } }
}

fn number(what: Str, word: Str, least: Whole) -> Whole {
  claim if succeeds { result >= least }

  if word.to_int() is some(n) and least <= n <= plan.max_number { return n }
  fail BadLine {
    message: "{what} has to be a whole number from {least} to {plan.max_number}, but is {word}",
  }
}

fn time_of(word: Str) -> Size {
  day_time.parse(word)
    else fail BadLine { message: "expected a time such as 04:30 or 01:30+1, but found {word}" }
}

fn Draft.finish(self) -> Plan {
  decks = @decks.values()
  var batches = List<Batch>()
  for name, entry in @batches {
    dough = @doughs.get(entry.dough)
      else fail Mistake { line: entry.line, message: "there's no dough named {entry.dough}" }
    if not plan.has_deck_for(decks, dough) {
      message = "{dough.name} bakes at {dough.temperature}, and no deck is set to that"
      fail Mistake { line: entry.line, message }
    }

    batches.push(Batch { name, dough, mix: entry.mix })
  }

  carts = @carts else fail Mistake { line: none, message: "expected a line such as: carts 2" }
  @floor.apply_to(Plan { decks, carts, cooler: @cooler, batches })
}
