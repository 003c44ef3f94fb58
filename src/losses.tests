// These tests look for good dough that's reported lost, whatever the rules for choosing say.
import random
import ./plain_schedule
import ./plan { Batch, Cooler, Deck, Dough, Load, Plan, Stage }
import ./sample_plans { Underway }
import ./schedule { Booking }

// Losses that could be avoided are rare, so each test draws many days from its seed.
const days_per_seed = 100

// A day with more dough than its one or two decks can take. About half was mixed before now.
fn draw_rush(edit rng: random.Rng) -> Plan {
  now = 30
  var batches = List<Batch>()
  for i in 0..3 + rng.below(6) {
    dough = Dough {
      name: "dough{i}",
      proof: 10 + rng.below(10),
      tolerance: 1 + rng.below(5),
      bake: 3 + rng.below(7),
      temperature: 240,
    }

    stage: Stage = if rng.below(2) == 0 { :mixed(now - 1 - rng.below(6)) } else { :unmixed }
    batches.push(Batch { name: "batch{i}", dough, mix: now - 6 + rng.below(12), stage })
  }

  decks = List.filled_by(1 + rng.below(2), i => Deck { name: "deck{i}", temperature: 240 })
  cooler: Cooler? = if rng.below(3) > 0 { Cooler { places: 1, slowdown: 4 } } else { none }
  Plan { decks, carts: 2, cooler, batches, now }
}

// What the floor has recorded by the end of this minute, if it hasn't had to cool the batch.
fn stage_at(booking: Booking, minute: Int) -> Stage {
  if minute >= booking.load + booking.batch.dough.bake { return :done }
  if minute >= booking.load {
    return :loaded(Load { minute: booking.load, deck: booking.deck, cart: booking.cart })
  }

  if minute >= booking.mix { :mixed(booking.mix) } else { :unmixed }
}

// This follows a timeline until its first move to the cooler, on days that need no last turn.
// README.md lists the cases in which the order that saved a batch may not be found again.
test "a floor that keeps to a replanned timeline is told of no more losses" (seed: u32) {
  var rng = random.new(seed)
  for _ in 0..days_per_seed {
    day = draw_rush(edit rng)
    posted = schedule.book_day(day)
    first_move = posted.bookings.filter_map(booking => booking.stay?.start).min()
    for now in Set.of(posted.bookings.flat_map(booking => [booking.mix, booking.load])) {
      if now < day.start() or (first_move is some(move) and now >= move) { continue }
      batches = day.batches.map(batch => {
        booking = posted.bookings.first_where(booking => booking.batch == batch) else return batch
        Batch { ..batch, stage: stage_at(booking, now) }
      })

      expect schedule.book_day(Plan { ..day, batches, now }).lost.size <= posted.lost.size
    }
  }
}

test "a rush is booked as trying every minute in every order books it" (seed: u32) {
  var rng = random.new(seed)
  for _ in 0..days_per_seed / 10 {
    day = draw_rush(edit rng)
    expect schedule.book_day(day) == plain_schedule.book(day)
  }
}

// Whether the `bookings` leave a suitable deck and a cart in this minute.
fn has_pair(day: Plan, bookings: [Booking], dough: Dough, minute: Int) -> Bool {
  baking = bookings.filter(other => other.load <= minute < other.load + other.batch.dough.bake)
  free_decks = List.filled_by(day.decks.size, deck => deck).count(deck => {
    day.decks[deck].temperature == dough.temperature
      and day.decks[deck].down_until <= minute
      and not baking.any(other => other.deck == deck)
  })

  free_decks > 0 and baking.size < day.carts
}

fn has_place(day: Plan, bookings: [Booking], minute: Int) -> Bool {
  bookings.count(other => other.stay is some(stay) and stay.start <= minute < other.load)
    < (day.cooler?.places else 0)
}

// Tries every load until the batch would have overproofed even in the cooler, with every move.
fn could_save(day: Plan, bookings: [Booking], batch: Batch) -> Bool {
  (:mixed(mix) | :cooled(mix, _)) = batch.stage else panic("only mixed dough is lost")
  dough = batch.dough
  slowdown = day.cooler?.slowdown else 1
  least = dough.proof * slowdown
  most = (dough.proof + dough.tolerance) * slowdown
  for load in day.start()..=mix + most {
    bake = List.filled_by(dough.bake, i => load + i)
    if not bake.all(minute => has_pair(day, bookings, dough, minute)) { continue }
    if batch.stage is :cooled(_, stay) {
      if least <= (stay.start - mix) * slowdown + load - stay.start <= most { return true }
      continue
    }

    for move in reverse day.start()..load + 1 {
      if move < load and not has_place(day, bookings, move) { break }
      if least <= (move - mix) * slowdown + load - move <= most { return true }
    }
  }

  false
}

test "no batch is lost that what the others leave free could save" (drawn: Underway) {
  for extra in 0..10 {
    day = Underway { ..drawn, seed: drawn.seed +% u32(extra) }.to_plan()
    booked = schedule.book_day(day)
    for batch in booked.lost { expect not could_save(day, booked.bookings, batch) }
  }
}
