// Decides when each batch is mixed and loaded, and on which deck and cart. Dough can't be unmixed,
// so this has to look ahead at the whole day before the first batch is started.
import ./calendar { Calendar, Span }
import ./plan { Batch, Dough, Plan }

// `deck` is an index into the plan's decks, and `cart` counts from 0.
pub data Booking { batch: Batch, mix: Int, load: Int, deck: Size, cart: Size }

pub fn Booking.unload(self) -> Int { @load + @batch.dough.bake }

// Books every batch. The one whose tolerance would run out first gets the first choice.
pub fn book_day(day: Plan) -> List<Booking> {
  var decks = List.filled(day.decks.size, Calendar()), carts = List.filled(day.carts, Calendar())
  var bookings = List<Booking>()
  for batch in day.batches.sorted_by(last_load) {
    slot = first_slot(decks, decks_for(day, batch.dough), carts, batch)
    bake = Span { start: slot.load, end: slot.load + batch.dough.bake }
    decks[slot.deck].book(bake)
    carts[slot.cart].book(bake)

    // A batch that's pushed back is timed to finish its proof just as it's loaded, which leaves
    // all of its tolerance to spare.
    mix = if slot.load <= last_load(batch) { batch.mix } else { slot.load - batch.dough.proof }
    bookings.push(Booking { batch, mix, load: slot.load, deck: slot.deck, cart: slot.cart })
  }

  bookings
}

// The last minute at which a batch can be loaded, if it's mixed on time and left to proof.
fn last_load(batch: Batch) -> Int { batch.mix + batch.dough.proof + batch.dough.tolerance }

fn decks_for(day: Plan, dough: Dough) -> List<Int> {
  indexes(day.decks.size).filter(deck => day.decks[deck].temperature == dough.temperature)
}

fn indexes(count: Size) -> List<Int> { List.filled_by(count, index => index) }

data Slot { load: Int, deck: Size, cart: Size }

// Finds the first minute after the batch's proof from which one of the suitable decks and a cart
// are both free for the whole bake.
fn first_slot(decks: [Calendar], suitable: [Int], carts: [Calendar], batch: Batch) -> Slot {
  every_cart = indexes(carts.size)
  var load = batch.mix + batch.dough.proof
  loop {
    deck = calendar.first_opening(decks, suitable, load, batch.dough.bake)
    cart = calendar.first_opening(carts, every_cart, deck.start, batch.dough.bake)
    if cart.start == deck.start {
      return Slot { load: deck.start, deck: deck.index, cart: cart.index }
    }

    load = cart.start
  }
}
