import ./plain_timeline
import ./sample_plans { Underway }

const bakery = """
  deck top at 230
  carts 2
  dough rye proof 60 tolerance 10 bake 40 at 230
  """

test "lines come in any order, with comments, blank lines and Windows line ends" {
  text = "\u{feff}batch a of rye mix 4:30  # early\r\n\r\ncooler holds 3 slows 4\r\n{bakery}"
  rye = Dough { name: "rye", proof: 60, tolerance: 10, bake: 40, temperature: 230 }
  expect parse(text) == Plan {
    decks: [Deck { name: "top", temperature: 230 }],
    carts: 2,
    cooler: Cooler { places: 3, slowdown: 4 },
    batches: [Batch { name: "a", dough: rye, mix: 270 }],
  }
}

// Returns the complaint about these lines, which are separated by line ends or semicolons. They
// come before the `rest` of the plan, so the first of them is always line 1.
fn complaint(lines: Str, rest: Str = bakery) -> Text {
  _ = parse("{lines}\n{rest}".replace(";", "\n")) catch e { return "{e.line else 0}: {e.message}" }

  "accepted"
}

test complaint {
  "oven top"                                         => "1: expected a line that begins with deck, carts, cooler, dough or batch, or with now, mixed, cooled, loaded, done or down"
  "deck low 230"                                     => "1: expected deck NAME at DEGREES"
  "deck top at 230; deck top at 200"                 => "2: deck top is given twice"
  "carts 2; carts 3"                                 => "2: the number of carts is given twice"
  "cooler holds 1 slows 2; cooler holds 1 slows 2"   => "2: the cooler is given twice"
  "batch a of rye mix 4:00; batch a of rye mix 5:00" => "2: batch a is given twice"
  "batch a of rye mix noon"                          => "1: expected a time such as 04:30 or 01:30+1, but found noon"
  "# Monday; batch a of spelt mix 4:00"              => "2: there's no dough named spelt"
  "batch a\u{1b}[2J of rye mix 4:00"                 => "1: the line has a control character"
  "dough rye proof 6 tolerance 1 bake 4 at 230; dough rye proof 1 tolerance 0 bake 1 at 1" => "2: dough rye is given twice"
}

test "a number outside its range is refused" {
  expect complaint("cooler holds 1 slows 1")
    == "1: how much the cooler slows has to be a whole number from 2 to 1000000, but is 1"
  bad = each("0", "-5", "1.5", "1000001", "99999999999999999999")
  expect complaint("dough bun proof {bad} tolerance 0 bake 1 at 230")
    == "1: the proof has to be a whole number from 1 to 1000000, but is {bad}"
}

test "the cooler's line may end with a whole number of minutes of slack" {
  cooler = "cooler holds 3 slows 6"
  expect parse("{bakery}\n{cooler} slack 5").cooler == Cooler { places: 3, slowdown: 6, slack: 5 }
  expect complaint("{cooler} slack 2.5")
    == "1: the slack has to be a whole number from 0 to 1000000, but is 2.5"
  expect complaint("{cooler} slack 5; {cooler}") == "2: the cooler is given twice"
  ending = each("slack", "slack # 5", "slack 5 min", "slack 5 slack 5", "5")
  expect complaint("{cooler} {ending}")
    == "1: expected cooler holds BATCHES slows TIMES [slack MINUTES]"
}

// Each number that a plan has, with its least value and a `?` in its place.
const numbers: List<(Int, Text)> = [
  (1, "carts ?"),
  (1, "carts 1\ndeck low at ?"),
  (1, "carts 1\ncooler holds ? slows 2"),
  (2, "carts 1\ncooler holds 1 slows ?"),
  (0, "carts 1\ncooler holds 1 slows 2 slack ?"),
  (1, "carts 1\ndough bun proof ? tolerance 0 bake 1 at 1"),
  (0, "carts 1\ndough bun proof 1 tolerance ? bake 1 at 1"),
  (1, "carts 1\ndough bun proof 1 tolerance 0 bake ? at 1"),
  (1, "carts 1\ndough bun proof 1 tolerance 0 bake 1 at ?"),
]

test "every number is accepted at both ends of its range, and refused just beyond them" {
  for (least, text) in numbers {
    for n in [least, 1_000_000] { expect parse(text.replace("?", "{n}")) succeeds }
    for n in [least - 1, 1_000_001] {
      expect parse(text.replace("?", "{n}")) fails Mistake { line: some(_), .. }
    }
  }
}

test "a tab is a space, and only a comment may have a control character that doesn't end a line" {
  expect complaint("batch\ta of rye mix 4:00") == "accepted"
  control = each("\u{0}", "\u{b}", "\u{c}", "\r", "\u{7f}", "\u{85}")
  refusal = "1: the line has a control character"
  expect complaint("batch a {control} of rye mix 4:00") == refusal
  expect complaint("batch a of rye mix 4:00 # a {control} b")
    == if line_ends.has(control) { refusal } else { "accepted" }
}

test "a comment that ends with a bare carriage return doesn't swallow the next batch" {
  expect complaint("batch a of rye mix 4:00 # early\rbatch b of rye mix 5:00")
    == "1: the line has a control character"
}

// Everything that Unicode counts as the end of a line.
const line_ends: List<Text> = [
  "\n",
  "\r\n",
  "\r",
  "\u{b}",
  "\u{c}",
  "\u{85}",
  "\u{2028}",
  "\u{2029}",
]

type LineEnd = Int where 0 <= it < line_ends.size

test "however its lines end, a plan is refused or has all of its batches" (
  lines: List<(Bool, LineEnd)>,
) {
  var text = "{bakery}\n"
  for i, (has_comment, end) in lines {
    text.add("batch b{i} of rye mix 4:00{if has_comment { " # note" } else { "" }}{line_ends[end]}")
  }

  if lines.all(((_, end)) => line_ends[end].ends_with("\n")) {
    expect parse(text).batches.size == lines.size
  } else {
    expect parse(text) fails Mistake { line: some(_), .. }
  }
}

test "a dough needs a deck at its temperature only if there's a batch of it" {
  bun = "dough bun proof 30 tolerance 0 bake 10 at 180"
  expect complaint(bun) == "accepted"
  expect complaint("{bun}; batch a of bun mix 4:00")
    == "2: bun bakes at 180, and no deck is set to that"
}

test "a plan has to say how many carts there are" {
  expect parse("") fails Mistake { line: none, .. }
}

const three_batches = """
  {bakery}
  batch a of rye mix 4:00
  batch b of rye mix 4:00
  batch c of rye mix 4:00
  """

fn floor_complaint(lines: Str) -> Text { complaint(lines, three_batches) }

test floor_complaint {
  "done a; now 5:00"                            => "accepted"
  "now"                                         => "1: expected now HH:MM"
  "now 25:00"                                   => "1: expected a time such as 04:30 or 01:30+1, but found 25:00"
  "now 5:00; now 5:00"                          => "2: now is given twice"
  "# Monday; done b; done a"                    => "2: this needs a line such as: now 05:10"
  "now 5:00; done a at 5:00"                    => "2: expected done BATCH"
  "now 5:00; done a; done a"                    => "3: done a is given twice"
  "now 5:00; done z"                            => "2: there's no batch named z"
  "# Monday; down top until 6:00"               => "2: this needs a line such as: now 05:10"
  "now 5:00; down top"                          => "2: expected down DECK until HH:MM"
  "now 5:00; down low until 6:00"               => "2: there's no deck named low"
  "down top until 6:00; down top until 6:00; now 5:00" => "2: down top is given twice"
  "now 5:00; mixed a at 5:00; loaded a at 5:00 on top with cart 1" => "accepted"
  "now 5:00; mixed a"                           => "2: expected mixed BATCH at HH:MM"
  "now 5:00; mixed z at 4:00"                   => "2: there's no batch named z"
  "now 5:00; mixed a at 4:00; mixed a at 4:00"  => "3: mixed a is given twice"
  "now 5:00; mixed a at 5:01; done a"           => "2: a is mixed at 05:01 (line 2), but now is at 05:00 (line 1)"
  "now 5:00; mixed a at 4:01; loaded a at 4:00 on top with cart 1" => "3: a is mixed at 04:01 (line 2), but a is loaded at 04:00 (line 3)"
  "now 5:00; loaded a at 4:00 on top with cart 1; mixed a at 4:01" => "3: a is mixed at 04:01 (line 3), but a is loaded at 04:00 (line 2)"
  "now 5:00; mixed a at 4:00; cooled a at 4:10" => "3: there's no cooler"
}

fn load_complaint(lines: Str) -> Text {
  complaint(lines, "{three_batches}; deck mid at 230; deck low at 180")
}

test load_complaint {
  "loaded a at 5:00 on top with cart 2; now 5:00"         => "accepted"
  "loaded a at 5:00 on top with cart 1"                   => "1: this needs a line such as: now 05:10"
  "now 5:00; loaded a at 5:00 on top"                     => "2: expected loaded BATCH at HH:MM on DECK with cart NUMBER"
  "now 5:00; loaded z at 5:00 on top with cart 1"         => "2: there's no batch named z"
  "now 5:00; loaded a at 5:00 on Top with cart 1"         => "2: there's no deck named Top"
  "now 5:00; loaded a at 5:00 on top with cart 0"         => "2: there's no cart 0"
  "now 5:00; done a; loaded a at 5:00 on top with cart 3" => "3: there's no cart 3"
  "now 5:00; loaded a at 5:00 on low with cart 1"         => "2: rye bakes at 230, and deck low is set to 180"
  "now 5:00; loaded a at 5:01 on top with cart 1"         => "2: a is loaded at 05:01 (line 2), but now is at 05:00 (line 1)"
  "loaded a at 5:01 on top with cart 1; now 5:00"         => "2: a is loaded at 05:01 (line 1), but now is at 05:00 (line 2)"
}

test "a deck or a cart has one batch that isn't done, even if its bake has ended" {
  first = "now 9:00; loaded b at 5:00 on top with cart 1"
  expect load_complaint("{first}; loaded b at 5:00 on mid with cart 2")
    == "3: loaded b is given twice"
  expect load_complaint("{first}; loaded a at 6:00 on mid with cart 2") == "accepted"
  expect load_complaint("{first}; loaded a at 6:00 on top with cart 1; done b") == "accepted"
  expect load_complaint("{first}; loaded a at 6:00 on top with cart 2")
    == "3: deck top has two batches that aren't done"
  expect load_complaint("{first}; loaded a at 4:00 on mid with cart 01")
    == "3: cart 1 has two batches that aren't done"
}

fn cooler_complaint(lines: Str) -> Text {
  complaint(lines, "{three_batches}; cooler holds 1 slows 2")
}

test cooler_complaint {
  "now 5:00; mixed a at 4:00; cooled a at 4:00"                   => "accepted"
  "now 5:00; mixed a at 4:00; cooled a"                           => "3: expected cooled BATCH at HH:MM"
  "now 5:00; mixed a at 4:00; cooled a at 4:10; cooled a at 4:10" => "4: cooled a is given twice"
  "now 5:00; mixed a at 4:00; cooled b at 4:10; done b"           => "3: b is cooled, but was never mixed"
  "now 5:00; mixed a at 4:00; cooled a at 5:01"                   => "3: a is cooled at 05:01 (line 3), but now is at 05:00 (line 1)"
  "now 5:00; mixed a at 4:00; cooled a at 3:59"                   => "3: a is mixed at 04:00 (line 2), but a is cooled at 03:59 (line 3)"
  "now 5:00; mixed a at 4:00; loaded a at 4:09 on top with cart 1; cooled a at 4:10" => "4: a is cooled at 04:10 (line 4), but a is loaded at 04:09 (line 3)"
}

test "only the batches that are still in the cooler have to fit in it" {
  both = "now 5:00; mixed a at 4:00; mixed b at 4:00; cooled b at 4:20; cooled a at 4:10"
  expect cooler_complaint(both) == "5: the cooler only holds 1, and is full already"
  expect cooler_complaint("{both}; mixed c at 4:00; cooled c at 4:00") == cooler_complaint(both)
  gone = each("done a", "loaded b at 4:30 on top with cart 1")
  expect cooler_complaint("{both}; {gone}") == "accepted"
}

test "a time may be 12 hours early, but not a minute more" {
  (record, what) = each(
    ("down top until ?", "now (13:00)"),
    ("mixed z at ?", "z's planned mix (13:00)"),
    ("mixed z at ?; done z", "z's planned mix (13:00)"),
    ("cooled z at ?; mixed z at 1:00", "z's planned mix (13:00)"),
    ("loaded z at ? on top with cart 1", "z's planned mix (13:00)"),
  )
  lines = "{record}; batch z of rye mix 13:00; now 13:00; cooler holds 1 slows 2"
  expect floor_complaint(lines.replace("?", "1:00")) == "accepted"
  expect floor_complaint(lines.replace("?", "0:59"))
    == "1: 00:59 is more than 12 hours before {what}, so is a +1 missing?"
}

test "a step may be long before now, and a deck may be down for days" {
  expect floor_complaint("now 4:00+2; mixed a at 4:00; down top until 4:00+9") == "accepted"
}

// The plan's lines, with each time moved so that the day begins at `start`.
fn lines_from(start: Int, day: Plan) -> List<Text> {
  plain_timeline.plan_text(day).lines().map(line => {
    line.words()
      .map(word => day_time.parse(word).map(minute => day_time.format(start + minute)) else word)
      .join(" ")
  })
}

test "whichever record of a night shift loses its +1, that line is refused" (drawn: Underway) {
  day = drawn.to_plan()
  var lines = lines_from(each(23 * 60 + 50, 24 * 60), day)
  if each(false, true) { lines.reverse() }
  if each(false, true) {
    for batch in day.batches.filter(batch => batch.stage != :done) {
      lines.push("done {batch.name}")
    }
  }

  expect parse(lines.join("\n")) succeeds
  for i, line in lines {
    if not line.contains("+1") or line.starts_with("batch") or line.starts_with("now") { continue }
    var slipped = copy lines
    slipped[i] = line.replace("+1", "")
    refusal = complaint(slipped.join("\n"), rest: "")
    expect refusal.starts_with("{i + 1}: ") and refusal.contains("a +1 missing")
  }
}
