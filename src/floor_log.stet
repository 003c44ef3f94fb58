// The lines of a plan that say what has happened. They may name things that come later, so they're
// checked after the last line.
part of plan_file

// A time, and the line that gives it.
data Stamp { line: Int, minute: Size }

// What's recorded of one batch. `first_line` is the first of its lines.
data History { first_line: Int, is_done: Bool = false }

// `first_line` is the first line that needs `now`.
data FloorLog {
  now: Stamp? = none,
  first_line: Int? = none,
  histories: Map<Text, History> = Map(),
  outages: Map<Text, Stamp> = Map(),
}

fn FloorLog.history_of(edit self, batch: Str, line: Int) -> edit History {
  @first_line = @first_line else line
  @histories.get_or_insert(batch, History { first_line: line })
}

fn FloorLog.add_outage(edit self, deck: Str, until: Stamp) {
  @first_line = @first_line else until.line
  @outages[deck] = until
}

fn FloorLog.down_until(self, deck: Str) -> Size { @outages.get(deck)?.minute else 0 }

fn Draft.check_floor_log(self) {
  if @floor.now is none and @floor.first_line is some(line) {
    fail Mistake { line, message: "this needs a line such as: now 05:10" }
  }

  for deck, until in @floor.outages {
    if not @decks.has(deck) {
      fail Mistake { line: until.line, message: "there's no deck named {deck}" }
    }
  }

  for name, history in @floor.histories {
    if not @batches.has(name) {
      fail Mistake { line: history.first_line, message: "there's no batch named {name}" }
    }
  }
}

fn Draft.stage_of(self, batch: Str) -> Stage {
  history = @floor.histories.get(batch) else return :unmixed
  if history.is_done { :done } else { :unmixed }
}
