// Decides when each batch is mixed and loaded, and on which deck and cart. Dough can't be unmixed,
// so this has to look ahead at the whole day before the first batch is started.
part schedule_rules

import ./handout { Need, Unit }
import ./occupancy { Occupancy, Span }
import ./plan { Batch, Cooler, Dough, Plan, Stay }
import ./proofing { Progress }

// `deck` is an index into the plan's decks, and `cart` counts from 0. For a batch that's already in
// the oven, `mix` and `stay` no longer matter, and are just the plan's mix time and none.
pub data Booking { batch: Batch, mix: Int, stay: Stay?, load: Int, deck: Size, cart: Size }

pub fn Booking.is_pushed_back(self, now: Int) -> Bool {
  @batch.stage is :unmixed and @mix > mix_due(@batch, now)
}

// The minute at which a batch has to be either mixed or told to wait.
pub fn mix_due(batch: Batch, now: Int) -> Int { max(batch.mix, now) }

pub fn Booking.unload(self, now: Int) -> Int { max(@load + @batch.dough.bake, now) }

// Both lists are in the order that the batches chose.
pub data Schedule { bookings: List<Booking>, lost: List<Batch> = [] }

// A booking that has no deck or cart yet. A lost batch's `load` is the first chance that it had.
data Timing { batch: Batch, mix: Int, stay: Stay?, load: Int, is_lost: Bool = false }

// Books every batch that isn't done or lost. The times are all chosen first, so that no batch waits
// just because another was given one particular deck or cart, when any would have done.
pub fn book_day(day: Plan) -> Schedule {
  claim terminates

  timings = choose_times(day)
  Schedule {
    bookings: equip(day, timings.filter(timing => not timing.is_lost)),
    lost: timings.filter(timing => timing.is_lost).map(timing => timing.batch),
  }
}

// Gives each timing its deck and its cart.
fn equip(day: Plan, timings: [Timing]) -> List<Booking> {
  claim result.map(timing_of) == timings
  claim every booking in result { fits_bakery(day, booking) }
  claim every j in 0..result.size {
    every i in 0..j { never_meet(result[i], result[j]) }
  }

  claim every booking in result { has_first_free_pair(day, result, booking) }

  decks = hand_out_decks(day, timings)
  carts = hand_out_carts(day, timings)
  List.filled_by(timings.size, i => {
    Timing { batch, mix, stay, load, .. } = timings[i]
    Booking { batch, mix, stay, load, deck: decks[i], cart: carts[i] }
  })
}

fn hand_out_decks(day: Plan, timings: [Timing]) -> List<Size> {
  proved require is_never_overbooked(day, timings)

  needs = timings.map(timing => {
    need_of(timing, timing.batch.dough.temperature, timing.batch.recorded_load()?.deck)
  })

  prove every need in needs {
    handout.count_needed(needs, need.kind, need.start)
      == count_baking_at(timings, need.kind, need.start)
  }

  handout.hand_out(deck_stock(day), needs)
}

fn hand_out_carts(day: Plan, timings: [Timing]) -> List<Size> {
  proved require is_never_overbooked(day, timings)

  needs = timings.map(timing => need_of(timing, 0, timing.batch.recorded_load()?.cart))
  prove every need in needs {
    handout.count_needed(needs, 0, need.start) == count_baking(timings, need.start)
  }

  handout.hand_out(cart_stock(day), needs)
}

// A deck's kind is its temperature. It's free once it's back up, and any bake in it has ended.
fn deck_stock(day: Plan) -> List<Unit> {
  var stock = day.decks.map(deck => Unit { kind: deck.temperature, free_from: deck.down_until })
  for batch in day.batches {
    if batch.stage is :loaded(load) { stock[load.deck].keep_until(load.minute + batch.dough.bake) }
  }

  stock
}

// The carts are all of one kind.
fn cart_stock(day: Plan) -> List<Unit> {
  var stock = List.filled(day.carts, Unit { kind: 0, free_from: 0 })
  for batch in day.batches {
    if batch.stage is :loaded(load) { stock[load.cart].keep_until(load.minute + batch.dough.bake) }
  }

  stock
}

fn need_of(timing: Timing, kind: Int, held: Size?) -> Need {
  Need { kind, start: timing.load, end: timing.load + timing.batch.dough.bake, held }
}

// The batch whose tolerance would run out first gets the first choice. If that loses any, the dough
// that's already mixed gets another try, ahead of the rest.
fn choose_times(day: Plan) -> List<Timing> {
  left = day.batches.filter(batch => batch.stage is not :done)
  usual = take_turns(day, left.sorted_by(last_load))
  if count_lost(usual) == 0 { return usual }
  rescue = take_turns(day, left.sorted_by(rescue_rank))
  if count_lost(rescue) < count_lost(usual) { rescue } else { usual }
}

fn count_lost(timings: [Timing]) -> Int { timings.count(timing => timing.is_lost) }

fn rescue_rank(batch: Batch) -> (Int, Int) {
  match batch.stage {
    :mixed(mix) | :cooled(mix, _) => (0, mix + batch.dough.proof + batch.dough.tolerance)
    :unmixed | :loaded(_) | :done => (1, last_load(batch))
  }
}

// Each batch in `queue` makes the best of what's left by those before it.
fn take_turns(day: Plan, queue: [Batch]) -> List<Timing> {
  claim is_permutation(result.map(timing => timing.batch), day.batches)
  claim every timing in result { is_well_timed(day, timing) }
  claim is_never_overbooked(day, result)

  // However the cooler is reckoned, it never gets a batch into the oven sooner.
  claim every timing in result { timing.load >= timing.batch.mix + timing.batch.dough.proof }

  // Each batch makes the best of what's left by those whose tolerances run out sooner.
  claim every j in 0..result.size {
    every i in 0..j { deadline(result[i].batch) <= deadline(result[j].batch) }
  }

  claim every i, timing in result { waits_only_for_room(day, result[..i], timing) }
  claim every i, timing in result { is_least_disturbed(day, result[..i], timing) }

  var diary = Diary(day)
  var timings = List<Timing>()
  for batch in queue {
    invariant diary.counts(timings)
    invariant is_never_overbooked(day, timings)
    invariant every i, timing in timings { waits_only_for_room(day, timings[..i], timing) }
    invariant every i, timing in timings { is_least_disturbed(day, timings[..i], timing) }

    // The diary has counted this batch from the start. It only takes a turn to keep its place in
    // the timeline.
    if batch.stage is :loaded(load) {
      timings.push(Timing { batch, mix: batch.mix, stay: none, load: load.minute })
      continue
    }

    timing = diary.find_timing(day, batch, proof_only(timings))
    diary.enter(timing, proof_only(timings))
    timings.push(timing)
  }

  timings
}

// How much is in use at each minute. The decks are counted by their temperature. A batch that's in
// the cooler already may stay any length of time, so until it has chosen, its place is left out of
// `cooler_places`.
type Diary { decks: Map<Int, Occupancy>, carts: Occupancy, cooler: Occupancy, cooler_places: Int }

// A deck or a cart that can't be had yet counts as in use from the start of the day.
fn Diary.new(day: Plan) -> Diary {
  Diary {
    decks: busy_by_kind(deck_stock(day)),
    carts: busy_by_kind(cart_stock(day)).get(0) else Occupancy(),
    cooler: Occupancy(),
    cooler_places: (day.cooler?.places else 0) - day.batches.count(batch => batch.is_in_cooler()),
  }
}

fn busy_by_kind(stock: [Unit]) -> Map<Int, Occupancy> {
  var busy = Map<Int, Occupancy>()
  for unit in stock {
    if unit.free_from > 0 {
      busy.get_or_insert(unit.kind, Occupancy()).add(Span { start: 0, end: unit.free_from })
    }
  }

  busy
}

spec fn Diary.decks_in_use(self, temperature: Int, minute: Int) -> Int {
  if @decks.get(temperature) is some(decks) { decks.at(minute) } else { 0 }
}

spec fn Diary.counts(self, timings: [Timing]) -> Bool {
  (every minute: Int { @carts.at(minute) == count_baking(timings, minute) })
    and (every minute: Int { @cooler.at(minute) == count_cooling(timings, minute) })
    and every temperature: Int, minute: Int {
      @decks_in_use(temperature, minute) == count_baking_at(timings, temperature, minute)
    }
}

fn Diary.find_timing(self, day: Plan, batch: Batch, earlier: ProofOnly<List<Timing>>) -> Timing {
  proved require @counts(earlier) and plan.has_deck_for(day.decks, batch.dough)
  claim result.batch == batch and is_well_timed(day, result)
  claim result.load >= batch.mix + batch.dough.proof
  claim waits_only_for_room(day, earlier, result) and is_least_disturbed(day, earlier, result)
  claim every minute: Int {
    if is_baking(result, minute) { not is_full(day, earlier, batch.dough.temperature, minute) }
  }

  claim every minute: Int {
    if is_cooling(result, minute) { count_cooling(earlier, minute) < cooler_places(day) }
  }

  temperature = batch.dough.temperature
  unused = Occupancy()
  decks = @decks.get(temperature) else unused
  deck_count = day.decks.count(deck => deck.temperature == temperature)
  ready = ready_at(batch, day.start())
  load = first_load(ready, batch.dough.bake, decks, deck_count, @carts, day.carts)
  @arrange(day, batch, load)
}

fn Diary.enter(edit self, timing: Timing, earlier: ProofOnly<List<Timing>>) {
  proved require @counts(earlier)
  claim @counts(earlier + [timing])

  if timing.batch.is_in_cooler() { @cooler_places += 1 }
  if timing.is_lost { return }
  bake = Span { start: timing.load, end: timing.load + timing.batch.dough.bake }
  @decks.get_or_insert(timing.batch.dough.temperature, Occupancy()).add(bake)
  @carts.add(bake)
  if timing.stay is some(stay) and stay.start < timing.load {
    @cooler.add(Span { start: stay.start, end: timing.load })
  }
}

// The last minute at which a batch can be loaded, if it's mixed on time and left to proof.
fn last_load(batch: Batch) -> Int { batch.mix + batch.dough.proof + batch.dough.tolerance }

// The first minute from now on by which a batch's proof can have reached its minimum.
fn ready_at(batch: Batch, now: Int) -> Int {
  match batch.stage {
    :unmixed => mix_due(batch, now) + batch.dough.proof
    :mixed(mix) => max(mix + batch.dough.proof, now)
    :cooled(mix, stay) => {
      max(stay.start + max(batch.dough.proof - (stay.start - mix), 0) * stay.slowdown, now)
    }
    :loaded(_) | :done => panic("a batch that has been loaded has nothing to choose")
  }
}

// Finds the first minute, at `ready` or later, from which there's a deck and a cart to spare for
// the whole bake.
fn first_load(
  ready: Int,
  bake: Int,
  decks: Occupancy,
  deck_count: Int,
  carts: Occupancy,
  cart_count: Int,
) -> Int {
  require bake > 0 and deck_count > 0 and cart_count > 0
  claim result >= ready
  claim every minute in result..result + bake {
    decks.at(minute) < deck_count and carts.at(minute) < cart_count
  }

  claim every sooner in ready..result {
    any minute in sooner..sooner + bake {
      decks.at(minute) >= deck_count or carts.at(minute) >= cart_count
    }
  }

  var load = ready
  loop {
    // If no cart is free when a deck is, a cart is still in use after `load`.
    decreases max(carts.empty_from() - load, 0)

    with_deck = decks.next_room(load, bake, deck_count)
    load = carts.next_room(with_deck, bake, cart_count)
    if load == with_deck { return load }
  }
}

// Gets a batch to its load properly proofed: by waiting if it can, or else by way of the cooler, or
// else by mixing it later. If it's too late for that, the batch is lost.
fn Diary.arrange(self, day: Plan, batch: Batch, load: Int) -> Timing {
  match batch.stage {
    :unmixed => {
      if batch.mix >= day.start() and @keep(day, batch, batch.mix, load) is some(timing) {
        return timing
      }

      // The proof then ends just as the batch is loaded, which leaves all of its tolerance to
      // spare.
      Timing { batch, mix: load - batch.dough.proof, stay: none, load }
    }
    :mixed(mix) => @keep(day, batch, mix, load)
      else Timing { batch, mix, stay: none, load, is_lost: true }
    :cooled(mix, stay) => {
      progress = Progress {
        warm: stay.start - mix,
        cooled: load - stay.start,
        slowdown: stay.slowdown,
      }

      Timing { batch, mix, stay, load, is_lost: not progress.can_load(batch.dough) }
    }
    :loaded(_) | :done => panic("a batch that has been loaded has nothing to choose")
  }
}

// Keeps a batch that's mixed at `mix` from overproofing until `load`, if that can be done.
fn Diary.keep(self, day: Plan, batch: Batch, mix: Int, load: Int) -> Timing? {
  waiting = Timing { batch, mix, stay: none, load }
  if load <= mix + batch.dough.proof + batch.dough.tolerance { return waiting }

  slowdown = try day.cooler?.slowdown
  start = load - try proofing.shortest_stay(batch.dough, load - mix, slowdown)
  if start < day.start() or @cooler_places <= 0 { return none }
  if not @cooler.has_room(Span { start, end: load }, @cooler_places) { return none }
  Timing { ..waiting, stay: Stay { start, slowdown } }
}
