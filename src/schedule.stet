// Decides when each batch is mixed and loaded, and on which deck and cart. Dough can't be unmixed,
// so this has to look ahead at the whole day before the first batch is started.
part cooler_slack, last_turn, last_turn_proofs, schedule_rules

import ./handout { Need, Unit }
import ./occupancy { Occupancy, Span }
import ./plan { Batch, Cooler, Dough, Plan, Stay }
import ./proofing { Progress }

// How many orders may be tried after the second.
const max_extra_tries = 10

// `deck` is an index into the plan's decks, and `cart` counts from 0. For a batch that's already in
// the oven, `mix` and `stay` no longer matter, and are just the plan's mix time and none.
pub data Booking { batch: Batch, mix: Int, stay: Stay?, load: Int, deck: Size, cart: Size }

pub fn Booking.is_pushed_back(self, now: Int) -> Bool {
  @batch.stage is :unmixed and @mix > mix_due(@batch, now)
}

// The minute at which a batch has to be either mixed or told to wait.
pub fn mix_due(batch: Batch, now: Int) -> Int { max(batch.mix, now) }

pub fn Booking.unload(self, now: Int) -> Int { max(@load + @batch.dough.bake, now) }

// Both lists are in the order that the batches chose.
pub data Schedule { bookings: List<Booking>, lost: List<Batch> = [] }

// A booking that has no deck or cart yet. A lost batch's `load` is the first chance that it had.
data Timing { batch: Batch, mix: Int, stay: Stay?, load: Int, is_lost: Bool = false }

// Books every batch that isn't done or lost. The times are all chosen first, so that no batch waits
// just because another was given one particular deck or cart, when any would have done.
pub fn book_day(day: Plan) -> Schedule {
  claim terminates
  spec chosen = give_last_turns(day, choose_times(day))
  spec settled = equip(day, chosen.filter(timing => not timing.is_lost))
  claim settled.map(timing_of) == chosen.filter(timing => not timing.is_lost)
  claim has_slack(day, settled, result.bookings) and is_safe(day, result.bookings)
  claim result.lost == chosen.filter(timing => timing.is_lost).map(timing => timing.batch)
  claim is_well_equipped(day, result.bookings)

  // No good dough is thrown away, even counting the room in the cooler that slack goes on to take.
  claim every batch in result.lost { is_beyond_saving(day, settled.map(timing_of), batch) }

  timings = give_last_turns(day, choose_times(day))
  saved = timings.filter(timing => not timing.is_lost)
  proof lost_take_nothing(timings)
  equipped = equip(day, saved)
  prove every timing in timings {
    if timing.is_lost { is_beyond_saving(day, saved, timing.batch) }
  } by {
    stays_beyond_saving(day, timings, saved, timing.batch)
  }

  prove every minute: Int {
    count_stays(equipped, minute) == count_cooling(saved, minute)
  }

  bookings = give_slack(day, equipped)
  proof slack_keeps_equipment(day, equipped, bookings)
  Schedule { bookings, lost: timings.filter(timing => timing.is_lost).map(timing => timing.batch) }
}

// Gives each timing its deck and its cart.
fn equip(day: Plan, timings: [Timing]) -> List<Booking> {
  proved require is_never_overbooked(day, timings)
    and every timing in timings { not timing.is_lost }
  claim result.map(timing_of) == timings
  claim is_well_equipped(day, result)

  decks = hand_out_decks(day, timings)
  carts = hand_out_carts(day, timings)
  List.filled_by(timings.size, i => {
    Timing { batch, mix, stay, load, .. } = timings[i]
    Booking { batch, mix, stay, load, deck: decks[i], cart: carts[i] }
  })
}

fn hand_out_decks(day: Plan, timings: [Timing]) -> List<Size> {
  proved require is_never_overbooked(day, timings)
    and every timing in timings { not timing.is_lost }
  claim result.size == timings.size
  claim every i, timing in timings {
    if timing.batch.stage is :loaded(load) {
      result[i] == load.deck
    } else {
      can_take(day, result[i], timing)
    }
  }

  claim are_never_shared(timings, result)
  claim every i, timing in timings {
    every deck in 0..result[i] {
      if is_to_load(timing) and can_take(day, deck, timing) {
        is_given(timings, result, deck, timing.load)
      }
    }
  }

  needs = timings.map(timing => {
    need_of(timing, timing.batch.dough.temperature, timing.batch.recorded_load()?.deck)
  })

  prove every need in needs {
    handout.count_needed(needs, need.kind, need.start)
      == count_baking_at(timings, need.kind, need.start)
  }

  handout.hand_out(deck_stock(day), needs)
}

fn hand_out_carts(day: Plan, timings: [Timing]) -> List<Size> {
  proved require is_never_overbooked(day, timings)
    and every timing in timings { not timing.is_lost }
  claim result.size == timings.size
  claim every i, timing in timings {
    if timing.batch.stage is :loaded(load) {
      result[i] == load.cart
    } else {
      result[i] < day.carts and not is_cart_out(day, result[i], timing.load)
    }
  }

  claim are_never_shared(timings, result)
  claim every i, timing in timings {
    every cart in 0..result[i] {
      if is_to_load(timing) and not is_cart_out(day, cart, timing.load) {
        is_given(timings, result, cart, timing.load)
      }
    }
  }

  needs = timings.map(timing => need_of(timing, 0, timing.batch.recorded_load()?.cart))
  prove every need in needs {
    handout.count_needed(needs, 0, need.start) == count_baking(timings, need.start)
  }

  handout.hand_out(cart_stock(day), needs)
}

// `given` has each timing's deck, or each one's cart.
spec fn are_never_shared(timings: [Timing], given: [Size]) -> Bool {
  given.size == timings.size and every j in 0..timings.size {
    every i in 0..j {
      given[i] != given[j] or not bake_together(timings[i], timings[j])
    }
  }
}

spec fn is_given(timings: [Timing], given: [Size], unit: Int, minute: Int) -> Bool {
  any j, other in timings { given.get(j) == unit and is_baking(other, minute) }
}

// A deck's kind is its temperature. It's free once it's back up, and any bake in it has ended.
fn deck_stock(day: Plan) -> List<Unit> {
  claim result.map(unit => unit.kind) == day.decks.map(deck => Int(deck.temperature))
  claim every deck, unit in result {
    every minute: Int { (minute < unit.free_from) == is_deck_out(day, deck, minute) }
  }

  claim every temperature: Int, minute: Int {
    handout.count_busy(result, temperature, minute) == count_decks_out(day, temperature, minute)
  }

  var stock = day.decks.map(deck => Unit { kind: deck.temperature, free_from: deck.down_until })
  for done, batch in day.batches {
    invariant every deck, unit in stock {
      every minute: Int {
        (minute < unit.free_from)
          == (minute < day.decks[deck].down_until
            or any earlier in day.batches[..done] { has_deck(earlier, deck, minute) })
      }
    }

    if batch.stage is :loaded(load) { stock[load.deck].keep_until(load.minute + batch.dough.bake) }
  }

  stock
}

// The carts are all of one kind.
fn cart_stock(day: Plan) -> List<Unit> {
  claim result.size == day.carts and every unit in result { unit.kind == 0 }
  claim every cart, unit in result {
    every minute: Int {
      (0 <= minute < unit.free_from) == (minute >= 0 and is_cart_out(day, cart, minute))
    }
  }

  claim every minute: Int {
    handout.count_busy(result, 0, minute) == count_carts_out(day, minute)
  }

  var stock = List.filled(day.carts, Unit { kind: 0, free_from: 0 })
  for done, batch in day.batches {
    invariant every cart, unit in stock {
      every minute: Int {
        (minute < unit.free_from)
          == (minute < 0 or any earlier in day.batches[..done] { has_cart(earlier, cart, minute) })
      }
    }

    if batch.stage is :loaded(load) { stock[load.cart].keep_until(load.minute + batch.dough.bake) }
  }

  stock
}

fn need_of(timing: Timing, kind: Int, held: Size?) -> Need {
  Need { kind, start: timing.load, end: timing.load + timing.batch.dough.bake, held }
}

// The batch whose tolerance would run out first gets the first choice. If that loses any, the
// batches try other orders, and the earliest try that loses fewest is kept.
fn choose_times(day: Plan) -> List<Timing> {
  claim is_what_is_left(day, result.map(timing => timing.batch))
  claim is_sound(day, result)
  claim losses(result) <= min(losses(try_order(day, 0)), losses(try_order(day, 1)))

  spec tries = 2 + latest_mixes(day).size
  claim any kept in 0..tries {
    result == try_order(day, kept) and every other in 0..tries {
      losses(result) + Int(other < kept) <= losses(try_order(day, other))
    }
  }

  var best = try_order(day, 0)
  spec var chosen = 0
  for number in 1..2 + latest_mixes(day).size {
    invariant 0 <= chosen < number and best == try_order(day, chosen)
    invariant every other in 0..number {
      losses(best) + Int(other < chosen) <= losses(try_order(day, other))
    }

    if count_lost(best) == 0 { break }
    timings = try_order(day, number)
    if count_lost(timings) < count_lost(best) {
      best = timings
      spec chosen = number
    }
  }

  best
}

// Try 0 is in the usual order, and try 1 has all the mixed dough first. Each later try sends the
// batches of one more mix time back among the unmixed ones, where they were before it was recorded.
fn try_order(day: Plan, number: Size) -> List<Timing> {
  claim every j in 0..result.size {
    every i in 0..j {
      may_choose_before(result[i].batch, result[j].batch, number, latest_mixes(day))
    }
  }

  if number == 0 { return take_turns(day, usual_order(day)) }
  take_turns(day, rescue_order(day, latest_mixes(day).first_items(number - 1)))
}

// The times at which the mixed and cooled batches were mixed, latest first, and ten at most.
fn latest_mixes(day: Plan) -> List<Size> {
  claim are_latest_mixes(day, result)

  var mixes = day.batches.filter_map(batch => batch.proofing_since()).sorted()
  prove every mix in mixes {
    any batch in day.batches { recorded_mix(batch) == mix }
  }

  mixes.dedup()
  latest = mixes.last_items(max_extra_tries).reversed()
  prove every i, mix in mixes {
    if i >= mixes.size - 10 { latest[mixes.size - 1 - i] == mix } else { mix < latest[9] }
  }

  latest
}

fn usual_order(day: Plan) -> List<Batch> {
  claim is_what_is_left(day, result)
  claim every j in 0..result.size {
    every i in 0..j { deadline(result[i]) <= deadline(result[j]) }
  }

  day.batches.filter(batch => batch.stage is not :done).sorted_by(last_load)
}

// The mixed and cooled batches come first, apart from those that were mixed at one of `recent`.
fn rescue_order(day: Plan, recent: [Size]) -> List<Batch> {
  claim is_what_is_left(day, result)
  claim every j in 0..result.size {
    every i in 0..j { may_be_rescued_before(result[i], result[j], recent) }
  }

  day.batches
    .filter(batch => batch.stage is not :done)
    .sorted_by(batch => rescue_rank(batch, recent))
}

fn count_lost(timings: [Timing]) -> Int { timings.count(timing => timing.is_lost) }

fn rescue_rank(batch: Batch, recent: [Size]) -> (Int, Int) {
  if batch.proofing_since() is some(mix) and not recent.has(mix) {
    (0, mix + batch.dough.proof + batch.dough.tolerance)
  } else {
    (1, last_load(batch))
  }
}

// Each batch in `queue` makes the best of what's left by those before it.
fn take_turns(day: Plan, queue: [Batch]) -> List<Timing> {
  proved require is_what_is_left(day, queue)
  claim result.map(timing => timing.batch) == queue
  claim is_sound(day, result)

  // However the cooler is reckoned, it never gets a batch into the oven sooner.
  claim every timing in result {
    if is_to_load(timing) { timing.load >= timing.mix + timing.batch.dough.proof }
  }

  in_cooler = day.batches.count(batch => batch.is_in_cooler())
  var diary = Diary(day, (day.cooler?.places else 0) - in_cooler)
  var timings = List<Timing>()
  for turn, batch in queue {
    invariant timings.map(timing => timing.batch) == queue[..turn]
    invariant diary.counts(day, timings) and diary.cooler_places == open_places(day, timings)
    invariant every timing in timings { follows_record(day, timing) }
    invariant every timing in timings {
      if is_to_load(timing) { is_well_timed(day, timing) }
    }

    invariant is_never_overbooked(day, timings)
    invariant every minute: Int { count_cooling(timings, minute) <= open_places(day, timings) }
    invariant every i, timing in timings { is_best_choice(day, timings[..i], timing) }

    // The diary has counted this batch from the start. It only takes a turn to keep its place in
    // the timeline.
    if batch.stage is :loaded(load) {
      timings.push(Timing { batch, mix: batch.mix, stay: none, load: load.minute })
      continue
    }

    timing = diary.find_timing(day, batch, proof_only(timings))
    diary.enter(proof_only(day), timing, proof_only(timings))
    if batch.is_in_cooler() { diary.cooler_places += 1 }
    timings.push(timing)
  }

  timings
}

// How much is in use at each minute. The decks are counted by their temperature. A batch that's in
// the cooler already may stay any length of time, so until it has chosen, its place is left out of
// `cooler_places`.
type Diary { decks: Map<Int, Occupancy>, carts: Occupancy, cooler: Occupancy, cooler_places: Int }

// A deck or a cart that can't be had yet counts as in use from the start of the day.
fn Diary.new(day: Plan, cooler_places: Int) -> Diary {
  claim result.counts(day, []) and result.cooler_places == cooler_places

  Diary {
    decks: busy_by_kind(deck_stock(day)),
    carts: busy_by_kind(cart_stock(day)).get(0) else Occupancy(),
    cooler: Occupancy(),
    cooler_places,
  }
}

fn busy_by_kind(stock: [Unit]) -> Map<Int, Occupancy> {
  claim every kind: Int, minute: Int {
    count_in_use(result, kind, minute) == handout.count_busy(stock, kind, minute)
  }

  var busy = Map<Int, Occupancy>()
  for done, unit in stock {
    invariant every kind: Int, minute: Int {
      count_in_use(busy, kind, minute) == handout.count_busy(stock[..done], kind, minute)
    }

    if unit.free_from > 0 {
      busy.get_or_insert(unit.kind, Occupancy()).add(Span { start: 0, end: unit.free_from })
    }
  }

  busy
}

spec fn count_in_use(busy: Map<Int, Occupancy>, kind: Int, minute: Int) -> Int {
  if busy.get(kind) is some(units) { units.at(minute) } else { 0 }
}

spec fn Diary.counts(self, day: Plan, timings: [Timing]) -> Bool {
  (every minute: Int { @carts.at(minute) == carts_taken(day, timings, minute) })
    and (every minute: Int { @cooler.at(minute) == count_cooling(timings, minute) })
    and every temperature: Int, minute: Int {
      count_in_use(@decks, temperature, minute) == decks_taken(day, timings, temperature, minute)
    }
}

fn Diary.find_timing(self, day: Plan, batch: Batch, earlier: ProofOnly<List<Timing>>) -> Timing {
  proved require @counts(day, earlier) and @cooler_places == open_places(day, earlier)
  proved require day.batches.has(batch)
  claim result.batch == batch and follows_record(day, result)
  claim result.is_lost or is_well_timed(day, result)
  claim is_first_chance(day, earlier, batch, result.load)
    and is_least_disturbed(day, earlier, result)
  claim every minute: Int {
    if is_cooling(result, minute) and batch.stage is not :cooled(_, _) {
      count_cooling(earlier, minute) < open_places(day, earlier)
    }
  }

  load = @first_chance(day, batch.dough, ready_at(day, batch), earlier)
  prove is_first_chance(day, earlier, batch, load)
  @arrange(day, batch, load)
}

fn Diary.first_chance(
  self,
  day: Plan,
  dough: Dough,
  earliest: Int,
  earlier: ProofOnly<List<Timing>>,
) -> Int {
  proved require @counts(day, earlier)
  claim result >= earliest and has_room_to_bake(day, earlier, dough, result)
  claim every sooner in earliest..result { not has_room_to_bake(day, earlier, dough, sooner) }

  unused = Occupancy()
  decks = @decks.get(dough.temperature) else unused
  deck_count = day.decks.count(deck => deck.temperature == dough.temperature)
  prove every minute: Int {
    is_full(day, earlier, dough.temperature, minute)
      == (decks.at(minute) >= deck_count or @carts.at(minute) >= day.carts)
  }

  first_load(earliest, dough.bake, decks, deck_count, @carts, day.carts)
}

fn Diary.enter(edit self, day: ProofOnly<Plan>, timing: Timing, earlier: ProofOnly<List<Timing>>) {
  proved require @counts(day, earlier) and follows_record(day, timing)
  claim @counts(day, earlier + [timing]) and @cooler_places == old @cooler_places

  if timing.is_lost or timing.batch.stage is :loaded(_) { return }
  bake = Span { start: timing.load, end: timing.load + timing.batch.dough.bake }
  @decks.get_or_insert(timing.batch.dough.temperature, Occupancy()).add(bake)
  @carts.add(bake)
  if timing.stay is some(stay) and stay.start < timing.load {
    @cooler.add(Span { start: stay.start, end: timing.load })
  }
}

// The last minute at which a batch can be loaded, if it's mixed on time and left to proof.
fn last_load(batch: Batch) -> Int { batch.mix + batch.dough.proof + batch.dough.tolerance }

// The first minute from now on by which a batch's proof can have reached its minimum.
fn ready_at(day: Plan, batch: Batch) -> Int {
  proved require day.batches.has(batch)
  claim every minute: Int { is_ready(day, batch, minute) == (minute >= result) }

  now = day.start()
  match batch.stage {
    :unmixed => mix_due(batch, now) + batch.dough.proof
    :mixed(mix) => max(mix + batch.dough.proof, now)
    :cooled(mix, stay) => {
      max(stay.start + max(batch.dough.proof - (stay.start - mix), 0) * stay.slowdown, now)
    }
    :loaded(_) | :done => panic("a batch that has been loaded has nothing to choose")
  }
}

// Finds the first minute, at `ready` or later, from which there's a deck and a cart to spare for
// the whole bake.
fn first_load(
  ready: Int,
  bake: Int,
  decks: Occupancy,
  deck_count: Int,
  carts: Occupancy,
  cart_count: Int,
) -> Int {
  require bake > 0 and deck_count > 0 and cart_count > 0
  claim result >= ready
  claim every minute in result..result + bake {
    decks.at(minute) < deck_count and carts.at(minute) < cart_count
  }

  claim every sooner in ready..result {
    any minute in sooner..sooner + bake {
      decks.at(minute) >= deck_count or carts.at(minute) >= cart_count
    }
  }

  var load = ready
  loop {
    // If no cart is free when a deck is, a cart is still in use after `load`.
    decreases max(carts.empty_from() - load, 0)

    with_deck = decks.next_room(load, bake, deck_count)
    load = carts.next_room(with_deck, bake, cart_count)
    if load == with_deck { return load }
  }
}

// Gets a batch to its load properly proofed: by waiting if it can, or else by way of the cooler, or
// else by mixing it later. If it's too late for that, the batch is lost.
fn Diary.arrange(self, day: Plan, batch: Batch, load: Int) -> Timing {
  claim result.load == load

  match batch.stage {
    :unmixed => {
      if batch.mix >= day.start() and @keep(day, batch, batch.mix, load) is some(timing) {
        return timing
      }

      // The proof then ends just as the batch is loaded, which leaves all of its tolerance to
      // spare.
      Timing { batch, mix: load - batch.dough.proof, stay: none, load }
    }
    :mixed(mix) => @keep(day, batch, mix, load)
      else Timing { batch, mix, stay: none, load, is_lost: true }
    :cooled(mix, stay) => {
      progress = Progress {
        warm: stay.start - mix,
        cooled: load - stay.start,
        slowdown: stay.slowdown,
      }

      Timing { batch, mix, stay, load, is_lost: not progress.can_load(batch.dough) }
    }
    :loaded(_) | :done => panic("a batch that has been loaded has nothing to choose")
  }
}

// Keeps a batch that's mixed at `mix` from overproofing until `load`, if that can be done.
fn Diary.keep(self, day: Plan, batch: Batch, mix: Int, load: Int) -> Timing? {
  waiting = Timing { batch, mix, stay: none, load }
  if load <= mix + batch.dough.proof + batch.dough.tolerance { return waiting }

  slowdown = try day.cooler?.slowdown
  start = load - try proofing.shortest_stay(batch.dough, load - mix, slowdown)
  if start < day.start() or @cooler_places <= 0 { return none }
  if not @cooler.has_room(Span { start, end: load }, @cooler_places) { return none }
  Timing { ..waiting, stay: Stay { start, slowdown } }
}
