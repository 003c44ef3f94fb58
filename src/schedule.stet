// Decides when each batch is mixed and loaded, and on which deck and cart. Dough can't be unmixed,
// so this has to look ahead at the whole day before the first batch is started.
part schedule_rules

import ./calendar { Calendar, Span }
import ./occupancy { Occupancy }
import ./plan { Batch, Cooler, Dough, Plan, Slowdown }
import ./proofing

// A stay in the cooler, which lasts from `start` until the batch is loaded.
pub data Stay { start: Int, slowdown: Slowdown }

// `deck` is an index into the plan's decks, and `cart` counts from 0.
pub data Booking { batch: Batch, mix: Int, stay: Stay?, load: Int, deck: Size, cart: Size }

pub fn Booking.is_pushed_back(self) -> Bool { @mix > @batch.mix }

pub fn Booking.unload(self) -> Int { @load + @batch.dough.bake }

// Books every batch. The one whose tolerance would run out first gets the first choice.
pub fn book_day(day: Plan) -> List<Booking> {
  claim terminates
  claim is_permutation(result.map(booking => booking.batch), day.batches)
  claim every booking in result { is_well_timed(booking) and fits_bakery(day, booking) }
  claim every j in 0..result.size {
    every i in 0..j { never_meet(result[i], result[j]) }
  }

  claim every minute: Int { count_cooling(result, minute) <= cooler_places(day) }

  // However the cooler is reckoned, it never gets a batch into the oven sooner.
  claim every booking in result {
    booking.load >= booking.batch.mix + booking.batch.dough.proof
  }

  // Each batch makes the best of what's left by those whose tolerances run out sooner.
  claim every j in 0..result.size {
    every i in 0..j { deadline(result[i].batch) <= deadline(result[j].batch) }
  }

  claim every i, booking in result { has_first_slot(day, result[..i], booking) }
  claim every i, booking in result { waits_only_for_room(day, result[..i], booking) }
  claim every i, booking in result { is_least_disturbed(day, result[..i], booking) }

  var diary = Diary {
    decks: List.filled(day.decks.size, Calendar()),
    carts: List.filled(day.carts, Calendar()),
    cooler: Occupancy(),
  }

  var bookings = List<Booking>()
  for batch in day.batches.sorted_by(last_load) {
    // So a booking that the diary has room for can't meet an earlier one.
    invariant every booking in bookings { diary.lists(booking) }

    // So whatever the diary has no room for is really taken by an earlier booking.
    invariant diary.lists_only(bookings)
    invariant every minute: Int {
      diary.cooler.at(minute) == count_cooling(bookings, minute) <= cooler_places(day)
    }

    invariant every i, booking in bookings { has_first_slot(day, bookings[..i], booking) }
    invariant every i, booking in bookings { is_least_disturbed(day, bookings[..i], booking) }

    booking = diary.find_booking(day, batch, proof_only(bookings))
    diary.enter(booking)
    bookings.push(booking)
  }

  bookings
}

// A calendar for each deck and each cart, and how full the cooler is.
type Diary { decks: List<Calendar>, carts: List<Calendar>, cooler: Occupancy }

spec fn Diary.is_for(self, day: Plan) -> Bool {
  @decks.size == day.decks.size and @carts.size == day.carts
}

spec fn Diary.has_room_for(self, booking: Booking) -> Bool {
  unload = booking.load + booking.batch.dough.bake
  booking.deck < @decks.size
    and @decks[booking.deck].is_free(booking.load, unload)
    and booking.cart < @carts.size
    and @carts[booking.cart].is_free(booking.load, unload)
    and if booking.stay is some(stay) { stay.start < booking.load }
}

spec fn Diary.lists(self, booking: Booking) -> Bool {
  unload = booking.load + booking.batch.dough.bake
  booking.deck < @decks.size
    and @decks[booking.deck].lists(booking.load, unload)
    and booking.cart < @carts.size
    and @carts[booking.cart].lists(booking.load, unload)
}

spec fn Diary.lists_only(self, bookings: [Booking]) -> Bool {
  (every deck, booked in @decks {
    every span in booked.spans {
      any booking in bookings { booking.deck == deck and is_bake(span, booking) }
    }
  })
    and every cart, booked in @carts {
      every span in booked.spans {
        any booking in bookings { booking.cart == cart and is_bake(span, booking) }
      }
    }
}

spec fn is_bake(span: Span, booking: Booking) -> Bool {
  span.start == booking.load and span.end == booking.load + booking.batch.dough.bake
}

fn Diary.find_booking(self, day: Plan, batch: Batch, earlier: ProofOnly<List<Booking>>) -> Booking {
  proved require @lists_only(earlier)
  proved require every minute: Int { @cooler.at(minute) == count_cooling(earlier, minute) }
  proved require @is_for(day) and plan.has_deck_for(day.decks, batch.dough)
  claim result.batch == batch and is_well_timed(result) and fits_bakery(day, result)
  claim @has_room_for(result) and has_first_slot(day, earlier, result)
  claim is_least_disturbed(day, earlier, result)
  claim every minute: Int {
    if is_cooling(result, minute) { @cooler.at(minute) < cooler_places(day) }
  }

  slot = first_slot(@decks, decks_for(day, batch.dough), @carts, batch)
  arrange(batch, slot, day.cooler, @cooler)
}

fn Diary.enter(edit self, booking: Booking) {
  proved require @has_room_for(booking)
  claim @lists(booking)
  claim every other: Booking {
    if (old self).lists(other) { @lists(other) }
  }

  claim every earlier: List<Booking> {
    if (old self).lists_only(earlier) { @lists_only(earlier + [booking]) }
  }

  claim @decks.size == old @decks.size and @carts.size == old @carts.size
  claim every minute: Int {
    @cooler.at(minute) == (old self).cooler.at(minute) + Int(is_cooling(booking, minute))
  }

  bake = Span { start: booking.load, end: booking.unload() }
  @decks[booking.deck].book(bake)
  @carts[booking.cart].book(bake)
  if booking.stay is some(stay) { @cooler.add(Span { start: stay.start, end: booking.load }) }
}

// The last minute at which a batch can be loaded, if it's mixed on time and left to proof.
fn last_load(batch: Batch) -> Int { batch.mix + batch.dough.proof + batch.dough.tolerance }

fn decks_for(day: Plan, dough: Dough) -> List<Int> {
  indexes(day.decks.size).filter(deck => day.decks[deck].temperature == dough.temperature)
}

fn indexes(count: Size) -> List<Int> { List.filled_by(count, index => index) }

data Slot { load: Int, deck: Size, cart: Size }

// Finds the first minute after the batch's proof from which one of the suitable decks and a cart
// are both free for the whole bake.
fn first_slot(decks: [Calendar], suitable: [Int], carts: [Calendar], batch: Batch) -> Slot {
  proved require not suitable.is_empty() and not carts.is_empty()
  proved require suitable.is_sorted() and every deck in suitable { 0 <= deck < decks.size }
  claim result.load >= batch.mix + batch.dough.proof and suitable.has(result.deck)
  claim result.deck < decks.size
    and decks[result.deck].is_free(result.load, result.load + batch.dough.bake)
  claim result.cart < carts.size
    and carts[result.cart].is_free(result.load, result.load + batch.dough.bake)
  claim every sooner in batch.mix + batch.dough.proof..result.load {
    is_blocked(decks, suitable, carts, sooner, sooner + batch.dough.bake)
  }

  claim every deck in suitable {
    if deck < result.deck {
      not decks[deck].is_free(result.load, result.load + batch.dough.bake)
    }
  }

  claim every cart in 0..result.cart {
    not carts[cart].is_free(result.load, result.load + batch.dough.bake)
  }

  every_cart = indexes(carts.size)
  var load = batch.mix + batch.dough.proof
  loop {
    invariant load >= batch.mix + batch.dough.proof
    invariant every sooner in batch.mix + batch.dough.proof..load {
      is_blocked(decks, suitable, carts, sooner, sooner + batch.dough.bake)
    }

    // If a cart isn't free when the deck is, the first cart still has a booking after `load`.
    decreases max(carts[0].free_from() - load, 0)

    deck = calendar.first_opening(decks, suitable, load, batch.dough.bake)
    cart = calendar.first_opening(carts, every_cart, deck.start, batch.dough.bake)
    if cart.start == deck.start {
      return Slot { load: deck.start, deck: deck.index, cart: cart.index }
    }

    load = cart.start
  }
}

spec fn is_blocked(
  decks: [Calendar],
  suitable: [Int],
  carts: [Calendar],
  start: Int,
  end: Int,
) -> Bool {
  (every deck in suitable {
    not (0 <= deck < decks.size and decks[deck].is_free(start, end))
  }) or every cart in carts { not cart.is_free(start, end) }
}

// Gets a batch to its slot properly proofed: by waiting if it can, or else by way of the cooler, or
// else by mixing it later.
fn arrange(batch: Batch, slot: Slot, cooler: Cooler?, taken: Occupancy) -> Booking {
  Slot { load, deck, cart } = slot
  on_time = Booking { batch, mix: batch.mix, stay: none, load, deck, cart }
  if load <= last_load(batch) { return on_time }
  if find_stay(batch, load, cooler, taken) is some(stay) { return Booking { ..on_time, stay } }

  // The proof then ends just as the batch is loaded, which leaves all of its tolerance to spare.
  Booking { ..on_time, mix: load - batch.dough.proof }
}

fn find_stay(batch: Batch, load: Int, cooler: Cooler?, taken: Occupancy) -> Stay? {
  Cooler { places, slowdown } = try cooler
  start = load - try proofing.shortest_stay(batch.dough, load - batch.mix, slowdown)
  if taken.has_room(Span { start, end: load }, places) { Stay { start, slowdown } } else { none }
}
