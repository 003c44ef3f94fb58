// These tests look for good dough that's reported lost, whatever the rules for choosing say.
import random
import ./plain_schedule
import ./plan { Batch, Cooler, Deck, Dough, Load, Plan, Stage }
import ./schedule { Booking }

// Losses that could be avoided are rare, so each test draws many days from its seed.
const days_per_seed = 100

// A day with more dough than its one or two decks can take. About half was mixed before now.
fn draw_rush(edit rng: random.Rng) -> Plan {
  now = 30
  var batches = List<Batch>()
  for i in 0..3 + rng.below(6) {
    dough = Dough {
      name: "dough{i}",
      proof: 10 + rng.below(10),
      tolerance: 1 + rng.below(5),
      bake: 3 + rng.below(7),
      temperature: 240,
    }

    stage: Stage = if rng.below(2) == 0 { :mixed(now - 1 - rng.below(6)) } else { :unmixed }
    batches.push(Batch { name: "batch{i}", dough, mix: now - 6 + rng.below(12), stage })
  }

  decks = List.filled_by(1 + rng.below(2), i => Deck { name: "deck{i}", temperature: 240 })
  cooler: Cooler? = if rng.below(3) > 0 { Cooler { places: 1, slowdown: 4 } } else { none }
  Plan { decks, carts: 2, cooler, batches, now }
}

// What the floor has recorded by the end of this minute, if it hasn't had to cool the batch.
fn stage_at(booking: Booking, minute: Int) -> Stage {
  if minute >= booking.load + booking.batch.dough.bake { return :done }
  if minute >= booking.load {
    return :loaded(Load { minute: booking.load, deck: booking.deck, cart: booking.cart })
  }

  if minute >= booking.mix { :mixed(booking.mix) } else { :unmixed }
}

// This follows a timeline until its first move to the cooler. README.md says that after one, or
// after more than ten mixes, the order that saved a batch may not be found again.
test "a floor that keeps to a replanned timeline is told of no more losses" (seed: u32) {
  var rng = random.new(seed)
  for _ in 0..days_per_seed {
    day = draw_rush(edit rng)
    posted = schedule.book_day(day)
    first_move = posted.bookings.filter_map(booking => booking.stay?.start).min()
    for now in Set.of(posted.bookings.flat_map(booking => [booking.mix, booking.load])) {
      if now < day.start() or (first_move is some(move) and now >= move) { continue }
      batches = day.batches.map(batch => {
        booking = posted.bookings.first_where(booking => booking.batch == batch) else return batch
        Batch { ..batch, stage: stage_at(booking, now) }
      })

      expect schedule.book_day(Plan { ..day, batches, now }).lost.size <= posted.lost.size
    }
  }
}

test "a rush is booked as trying every minute in every order books it" (seed: u32) {
  var rng = random.new(seed)
  for _ in 0..days_per_seed / 10 {
    day = draw_rush(edit rng)
    expect schedule.book_day(day) == plain_schedule.book(day)
  }
}
