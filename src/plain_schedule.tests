// Schedules a day the slow, plain way, from README.md and NOTES.md. It tries every minute in turn,
// and shares no code with the scheduler.
import ./plan { Batch, Plan, Stay }
import ./schedule { Booking, Schedule }

pub fn book(day: Plan) -> Schedule {
  usual = day.batches
    .filter(batch => batch.stage != :done)
    .sorted_by(batch => batch.mix + batch.dough.proof + batch.dough.tolerance)
  mixed = day.batches
    .filter(batch => recorded_mix(batch) is not none)
    .sorted_by(batch => (recorded_mix(batch) else 0) + batch.dough.proof + batch.dough.tolerance)
  var best = book_in_order(day, usual), ahead = copy mixed

  // This is the second order and ten more. Each leaves out the latest mix that was still ahead.
  for _ in 0..11 {
    next = book_in_order(day, ahead + usual.filter(batch => not ahead.has(batch)))
    if next.lost.size < best.lost.size { best = next }
    latest = ahead.filter_map(recorded_mix).max() else break
    ahead.retain(batch => recorded_mix(batch) != latest)
  }

  var bookings = best.bookings, lost = List<Batch>()
  for batch in best.lost {
    if last_turn(day, bookings, batch) is some(booking) {
      bookings.push(booking)
    } else {
      lost.push(batch)
    }
  }

  Schedule { bookings: hand_out(day, with_slack(day, bookings)), lost }
}

fn recorded_mix(batch: Batch) -> Int? {
  if batch.stage is :mixed(mix) | :cooled(mix, _) { mix } else { none }
}

// The bookings have no slack, decks or carts yet.
fn book_in_order(day: Plan, order: [Batch]) -> Schedule {
  var bookings = List<Booking>(), lost = List<Batch>()
  for turn, batch in order {
    if batch.stage is :loaded(plan.Load { minute, deck, cart }) {
      bookings.push(Booking { batch, mix: batch.mix, stay: none, load: minute, deck, cart })
    } else if choose(day, bookings, order[turn + 1..], batch) is some(booking) {
      bookings.push(booking)
    } else {
      lost.push(batch)
    }
  }

  Schedule { bookings, lost }
}

// The proof so far, in parts of which a minute in the cooler adds one.
fn proof_parts(day: Plan, mix: Int, cooled_from: Int, load: Int) -> Int {
  var parts = 0
  for minute in mix..load {
    parts += if minute < cooled_from { parts_per_minute(day) } else { 1 }
  }

  parts
}

fn parts_per_minute(day: Plan) -> Int { day.cooler?.slowdown else 1 }

fn is_proofed(day: Plan, booking: Booking) -> Bool {
  dough = booking.batch.dough
  parts = proof_parts(day, booking.mix, booking.stay?.start else booking.load, booking.load)
  dough.proof * parts_per_minute(day)
    <= parts
    <= (dough.proof + dough.tolerance) * parts_per_minute(day)
}

fn choose(day: Plan, earlier: [Booking], later: [Batch], batch: Batch) -> Booking? {
  now = day.now else 0
  mix = recorded_mix(batch) else max(batch.mix, now)
  stay: Stay? = if batch.stage is :cooled(_, recorded) { recorded } else { none }
  var load = now
  while proof_parts(day, mix, stay?.start else load, load)
        < batch.dough.proof * parts_per_minute(day)
      or not can_bake(day, earlier, batch, load) {
    load += 1
  }

  as_it_is = Booking { batch, mix, stay, load, deck: 0, cart: 0 }
  just_in_time = Booking { ..as_it_is, mix: load - batch.dough.proof }
  if batch.stage == :unmixed and batch.mix < now { return just_in_time }
  if keep(day, earlier, later, as_it_is) is some(kept) { return kept }
  if batch.stage == :unmixed { just_in_time } else { none }
}

// Gets the booking to its load as it is, or else by the shortest stay that there's room for.
fn keep(day: Plan, earlier: [Booking], later: [Batch], booking: Booking) -> Booking? {
  if is_proofed(day, booking) { return booking }
  if booking.stay is not none { return none }
  cooler = try day.cooler
  for start in reverse max(booking.mix, day.now else 0)..booking.load {
    taken = later.count(other => other.stage is :cooled(_, _))
      + earlier.count(other => other.stay is some(own) and own.start <= start < other.load)
    if taken >= cooler.places { break }
    cooled = Booking { ..booking, stay: Stay { start, slowdown: cooler.slowdown } }
    if is_proofed(day, cooled) { return cooled }
  }

  none
}

// Tries every load, until the batch would have overproofed even if it had always been cooled.
fn last_turn(day: Plan, others: [Booking], batch: Batch) -> Booking? {
  mix = try recorded_mix(batch)
  stay: Stay? = if batch.stage is :cooled(_, recorded) { recorded } else { none }
  last = mix + (batch.dough.proof + batch.dough.tolerance) * parts_per_minute(day)
  for load in (day.now else 0)..=last {
    if not can_bake(day, others, batch, load) { continue }
    as_it_is = Booking { batch, mix, stay, load, deck: 0, cart: 0 }
    if keep(day, others, [], as_it_is) is some(kept) { return kept }
  }

  none
}

// Each move that's called for goes back a minute at a time, until that would break a rule.
fn with_slack(day: Plan, chosen: [Booking]) -> List<Booking> {
  cooler = day.cooler else return chosen
  var bookings = copy chosen
  for i, booking in chosen {
    if booking.batch.stage is :cooled(_, _) { continue }
    stay = booking.stay else continue
    for start in reverse stay.start - cooler.slack..stay.start {
      sooner = Booking { ..booking, stay: Stay { ..stay, start } }
      taken = bookings.count(other => other.stay is some(own) and own.start <= start < other.load)
      if start < booking.mix or start < (day.now else 0) { break }
      if taken >= cooler.places or not is_proofed(day, sooner) { break }
      bookings[i] = sooner
    }
  }

  bookings
}

// The loads that are recorded, and whose bakes haven't ended by `minute`.
fn in_oven(day: Plan, minute: Int) -> List<plan.Load> {
  day.batches.filter_map(batch => {
    if batch.stage is :loaded(load) and minute < load.minute + batch.dough.bake {
      load
    } else {
      none
    }
  })
}

// The decks that suit the batch, are up and have no recorded bake in them.
fn open_decks(day: Plan, batch: Batch, minute: Int) -> List<Size> {
  List.filled_by(day.decks.size, deck => Size(deck)).filter(deck => {
    day.decks[deck].temperature == batch.dough.temperature
      and day.decks[deck].down_until <= minute
      and not in_oven(day, minute).any(load => load.deck == deck)
  })
}

fn called_for(bookings: [Booking], minute: Int) -> List<Booking> {
  bookings.filter(booking => {
    booking.batch.stage is not :loaded(_)
      and booking.load <= minute < booking.load + booking.batch.dough.bake
  })
}

fn can_bake(day: Plan, earlier: [Booking], batch: Batch, load: Int) -> Bool {
  for minute in load..load + batch.dough.bake {
    baking = called_for(earlier, minute)
    alike = baking.count(other => other.batch.dough.temperature == batch.dough.temperature)
    if baking.size + in_oven(day, minute).size >= day.carts { return false }
    if alike >= open_decks(day, batch, minute).size { return false }
  }

  true
}

fn hand_out(day: Plan, timed: [Booking]) -> List<Booking> {
  var bookings = copy timed, placed = List<Booking>()
  for minute in 0..=(timed.map(booking => booking.load).max() else 0) {
    for edit booking in bookings {
      if booking.load != minute or booking.batch.stage is :loaded(_) { continue }
      baking = called_for(placed, minute)
      booking.deck = open_decks(day, booking.batch, minute)
          .first_where(deck => not baking.any(other => other.deck == deck))
        else panic("a deck was counted as free")
      while baking.any(other => other.cart == booking.cart)
          or in_oven(day, minute).any(load => load.cart == booking.cart) {
        booking.cart += 1
      }

      placed.push(booking)
    }
  }

  bookings
}
