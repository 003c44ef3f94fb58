// Decides when each batch is mixed and loaded, and on which deck and cart. Dough can't be unmixed,
// so this has to look ahead at the whole day before the first batch is started.
import ./calendar { Calendar, Span }
import ./plan { Batch, Cooler, Dough, Plan, Slowdown }
import ./proofing

// A stay in one of the cooler's places, which lasts from `start` until the batch is loaded.
pub data Stay { place: Size, start: Int, slowdown: Slowdown }

// `deck` is an index into the plan's decks, and `cart` counts from 0.
pub data Booking { batch: Batch, mix: Int, stay: Stay?, load: Int, deck: Size, cart: Size }

pub fn Booking.is_pushed_back(self) -> Bool { @mix > @batch.mix }

pub fn Booking.unload(self) -> Int { @load + @batch.dough.bake }

// Books every batch. The one whose tolerance would run out first gets the first choice.
pub fn book_day(day: Plan) -> List<Booking> {
  var decks = List.filled(day.decks.size, Calendar()), carts = List.filled(day.carts, Calendar())
  var places = List.filled(day.cooler?.places else 0, Calendar()), bookings = List<Booking>()
  for batch in day.batches.sorted_by(last_load) {
    slot = first_slot(decks, decks_for(day, batch.dough), carts, batch)
    booking = arrange(batch, slot, day.cooler, places)
    bake = Span { start: slot.load, end: slot.load + batch.dough.bake }
    decks[slot.deck].book(bake)
    carts[slot.cart].book(bake)
    if booking.stay is some(stay) {
      places[stay.place].book(Span { start: stay.start, end: slot.load })
    }

    bookings.push(booking)
  }

  bookings
}

// The last minute at which a batch can be loaded, if it's mixed on time and left to proof.
fn last_load(batch: Batch) -> Int { batch.mix + batch.dough.proof + batch.dough.tolerance }

fn decks_for(day: Plan, dough: Dough) -> List<Int> {
  indexes(day.decks.size).filter(deck => day.decks[deck].temperature == dough.temperature)
}

fn indexes(count: Size) -> List<Int> { List.filled_by(count, index => index) }

data Slot { load: Int, deck: Size, cart: Size }

// Finds the first minute after the batch's proof from which one of the suitable decks and a cart
// are both free for the whole bake.
fn first_slot(decks: [Calendar], suitable: [Int], carts: [Calendar], batch: Batch) -> Slot {
  every_cart = indexes(carts.size)
  var load = batch.mix + batch.dough.proof
  loop {
    deck = calendar.first_opening(decks, suitable, load, batch.dough.bake)
    cart = calendar.first_opening(carts, every_cart, deck.start, batch.dough.bake)
    if cart.start == deck.start {
      return Slot { load: deck.start, deck: deck.index, cart: cart.index }
    }

    load = cart.start
  }
}

// Gets a batch to its slot properly proofed: by waiting if it can, or else by way of the cooler, or
// else by mixing it later.
fn arrange(batch: Batch, slot: Slot, cooler: Cooler?, places: [Calendar]) -> Booking {
  Slot { load, deck, cart } = slot
  on_time = Booking { batch, mix: batch.mix, stay: none, load, deck, cart }
  if load <= last_load(batch) { return on_time }
  if find_stay(batch, load, cooler, places) is some(stay) { return Booking { ..on_time, stay } }

  // The proof then ends just as the batch is loaded, which leaves all of its tolerance to spare.
  Booking { ..on_time, mix: load - batch.dough.proof }
}

fn find_stay(batch: Batch, load: Int, cooler: Cooler?, places: [Calendar]) -> Stay? {
  slowdown = (try cooler).slowdown
  minutes = try proofing.shortest_stay(batch.dough, load - batch.mix, slowdown)
  start = load - minutes
  place = try places.find_where(place => place.next_free(start, minutes) == start)
  Stay { place, start, slowdown }
}
