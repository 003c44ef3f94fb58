// The lines of a plan that say what has happened. They may name things that come later, so they're
// checked after the last line.
part of plan_file

// A time that's earlier than expected by more than this is taken to have lost its +1.
const max_hours_early = 12

// A time, and the line that gives it.
data Stamp { line: Int, minute: Size }

data LoadLine { stamp: Stamp, deck: Text, cart: Text }

// What's recorded of one batch. `first_line` is the first of its lines.
data History {
  first_line: Int,
  mixed: Stamp? = none,
  cooled: Stamp? = none,
  loaded: LoadLine? = none,
  is_done: Bool = false,
}

// `first_line` is the first of the log's lines, which is the one to name if `now` is missing.
data FloorLog {
  now: Stamp? = none,
  first_line: Int? = none,
  histories: Map<Text, History> = Map(),
  outages: Map<Text, Stamp> = Map(),
}

fn FloorLog.add(edit self, line: Int, keyword: Keyword, words: [Str]) {
  @first_line = @first_line else line
  match words {
    ["now", at] => {
      refuse_repeat(@now is not none, "now")
      @now = Stamp { line, minute: time_of(at) }
    }
    ["mixed", name, "at", at] => {
      edit history = @history_of(name, line)
      refuse_repeat(history.mixed is not none, "mixed {name}")
      history.mixed = Stamp { line, minute: time_of(at) }
    }
    ["cooled", name, "at", at] => {
      edit history = @history_of(name, line)
      refuse_repeat(history.cooled is not none, "cooled {name}")
      history.cooled = Stamp { line, minute: time_of(at) }
    }
    ["loaded", name, "at", at, "on", deck, "with", "cart", cart] => {
      edit history = @history_of(name, line)
      refuse_repeat(history.loaded is not none, "loaded {name}")
      history.loaded = LoadLine { stamp: Stamp { line, minute: time_of(at) }, deck, cart }
    }
    ["done", name] => {
      edit history = @history_of(name, line)
      refuse_repeat(history.is_done, "done {name}")
      history.is_done = true
    }
    ["down", deck, "until", at] => {
      refuse_repeat(@outages.has(deck), "down {deck}")
      @outages[deck] = Stamp { line, minute: time_of(at) }
    }
    else => fail wrong_form(keyword)
  }
}

// Begins the batch's history at this line, if it has none yet.
fn FloorLog.history_of(edit self, batch: Str, line: Int) -> edit History {
  @histories.get_or_insert(batch, History { first_line: line })
}

// Returns the day as it stands, given the day as it was planned.
fn FloorLog.apply_to(self, planned: Plan) -> Plan {
  now = @now else {
    line = @first_line else return planned
    fail Mistake { line, message: "this needs a line such as: now 05:10" }
  }

  var decks = planned.decks, batches = planned.batches
  deck_numbers = numbers_of(decks.map(deck => deck.name))
  for name, until in @outages {
    decks[look_up(deck_numbers, "deck", name, until.line)].down_until = until.minute
    check_for_missing_plus_one(until, "now", now.minute)
  }

  batch_numbers = numbers_of(batches.map(batch => batch.name))
  var in_oven = List<(Int, Load)>(), in_cooler = List<Int>()
  for name, history in @histories {
    edit batch = batches[look_up(batch_numbers, "batch", name, history.first_line)]
    history.check_times(name, batch.mix, now)
    batch.stage = history.furthest_step(planned, deck_numbers, batch)
    if batch.is_in_cooler() and history.cooled is some(cooled) { in_cooler.push(cooled.line) }
    if batch.stage is :loaded(load) and history.loaded is some(loaded) {
      in_oven.push((loaded.stamp.line, load))
    }
  }

  check_oven(decks, in_oven.sorted_by(((line, _)) => line))
  if planned.cooler is some(cooler) and in_cooler.sorted().get(cooler.places) is some(line) {
    fail Mistake { line, message: "the cooler only holds {cooler.places}, and is full already" }
  }

  Plan { ..planned, decks, batches, now: now.minute }
}

// The earlier steps have to be possible too.
fn History.furthest_step(self, day: Plan, deck_numbers: Map<Text, Size>, batch: Batch) -> Stage {
  var stage = Stage.unmixed
  if @mixed is some(mixed) { stage = :mixed(mixed.minute) }
  if @cooled is some(Stamp { line, minute }) {
    mixed = @mixed
      else fail Mistake { line, message: "{batch.name} is cooled, but was never mixed" }
    cooler = day.cooler else fail Mistake { line, message: "there's no cooler" }
    stage = :cooled(mixed.minute, Stay { start: minute, slowdown: cooler.slowdown })
  }

  if @loaded is some(loaded) {
    stage = :loaded(loaded.resolve(day, deck_numbers, batch.dough))
  }

  if @is_done { :done } else { stage }
}

fn numbers_of(names: [Text]) -> Map<Text, Size> {
  Map.of_pairs(List.filled_by(names.size, i => (names[i], i)))
}

fn look_up(numbers: Map<Text, Size>, kind: Str, name: Str, line: Int) -> Size {
  numbers.get(name) else fail Mistake { line, message: "there's no {kind} named {name}" }
}

// No step is long before the planned mix, after now, or before the step that it follows.
fn History.check_times(self, batch: Str, planned_mix: Size, now: Stamp) {
  var steps = List<(Text, Stamp)>()
  if @mixed is some(stamp) { steps.push(("{batch} is mixed", stamp)) }
  if @cooled is some(stamp) { steps.push(("{batch} is cooled", stamp)) }
  if @loaded is some(loaded) { steps.push(("{batch} is loaded", loaded.stamp)) }

  // This comes first, since a missing +1 can put the steps out of order too, and is the better
  // hint.
  for (_, stamp) in steps {
    check_for_missing_plus_one(stamp, "{batch}'s planned mix", planned_mix)
  }

  for (step, stamp) in steps { check_order(step, stamp, "now is", now) }
  for i in 1..steps.size {
    check_order(steps[i - 1].0, steps[i - 1].1, steps[i].0, steps[i].1)
  }
}

fn check_for_missing_plus_one(stamp: Stamp, what: Str, expected: Size) {
  if stamp.minute >= expected - max_hours_early * 60 { return }
  fail Mistake {
    line: stamp.line,
    message: "{day_time.format(stamp.minute)} is more than {max_hours_early} hours before {what}"
      + " ({day_time.format(expected)}), so is a +1 missing?",
  }
}

// Either line may be the wrong one, so the message gives both.
fn check_order(first_step: Str, first: Stamp, second_step: Str, second: Stamp) {
  if first.minute <= second.minute { return }
  fail Mistake {
    line: max(first.line, second.line),
    message: "{first_step} {first.describe()}, but {second_step} {second.describe()}",
  }
}

fn Stamp.describe(self) -> Text { "at {day_time.format(@minute)} (line {@line})" }

fn LoadLine.resolve(self, day: Plan, deck_numbers: Map<Text, Size>, dough: Dough) -> Load {
  Stamp { line, minute } = @stamp
  deck = look_up(deck_numbers, "deck", @deck, line)
  setting = day.decks[deck].temperature
  if setting != dough.temperature {
    message = "{dough.name} bakes at {dough.temperature}, and deck {@deck} is set to {setting}"
    fail Mistake { line, message }
  }

  if @cart.to_int() is some(n) and 1 <= n <= day.carts { return Load { minute, deck, cart: n - 1 } }
  fail Mistake { line, message: "there's no cart {@cart}" }
}

// `loads` has the loads of the batches that aren't done, with their lines, in the plan's order.
fn check_oven(decks: [Deck], loads: [(Int, Load)]) {
  var taken_decks = Set<Size>(), taken_carts = Set<Size>()
  for (line, load) in loads {
    if not taken_decks.add(load.deck) { fail two_batches_on("deck {decks[load.deck].name}", line) }
    if not taken_carts.add(load.cart) { fail two_batches_on("cart {load.cart + 1}", line) }
  }
}

fn two_batches_on(place: Str, line: Int) -> Mistake {
  Mistake { line, message: "{place} has two batches that aren't done" }
}
