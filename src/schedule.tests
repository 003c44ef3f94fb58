import ./day_time
import ./plan_file
import ./sample_plans { Sample }

const doughs = """
  dough rye proof 60 tolerance 10 bake 40 at 230
  dough bun proof 60 tolerance 45 bake 20 at 230
  dough pie proof 60 tolerance 0 bake 30 at 180
  """

// Books a plan that uses `doughs`, and whose lines are separated by semicolons.
fn summary(lines: Str) -> List<Text> {
  book_day(plan_file.parse("{doughs}\n{lines.replace(";", "\n")}")).map(booking => {
    times = "{day_time.format(booking.mix)}-{day_time.format(booking.load)}"
    "{booking.batch.name} {times} deck {booking.deck} cart {booking.cart}"
  })
}

const one_deck = "deck top at 230; carts 2"

test "a batch waits to the last minute of its tolerance, and is pushed back after that" {
  expect summary("{one_deck}; batch a of rye mix 4:00; batch b of rye mix 4:30")
    == ["a 04:00-05:00 deck 0 cart 0", "b 04:30-05:40 deck 0 cart 0"]
  expect summary("{one_deck}; batch a of rye mix 4:00; batch b of rye mix 4:29")
    == ["a 04:00-05:00 deck 0 cart 0", "b 04:40-05:40 deck 0 cart 0"]
}

test "the batch that can wait gives way to the one that can't" {
  expect summary("{one_deck}; batch a of bun mix 4:00; batch b of rye mix 4:00")
    == ["b 04:00-05:00 deck 0 cart 0", "a 04:00-05:40 deck 0 cart 0"]
}

test "a free deck is no use without a cart" {
  rest = "deck top at 230; deck low at 180; batch a of rye mix 4:00; batch b of pie mix 4:00"
  expect summary("carts 2; {rest}")
    == ["b 04:00-05:00 deck 1 cart 0", "a 04:00-05:00 deck 0 cart 1"]
  expect summary("carts 1; {rest}")
    == ["b 04:00-05:00 deck 1 cart 0", "a 04:30-05:30 deck 0 cart 0"]
}

// The rest of this file checks a schedule minute by minute, from the spec's words.

fn bakes_at(booking: Booking, minute: Int) -> Bool {
  booking.load <= minute < booking.load + booking.batch.dough.bake
}

// Whether a suitable deck and a cart were both left free by `others` for a bake from `load`.
fn could_load(day: Plan, others: [Booking], dough: Dough, load: Int) -> Bool {
  var decks = Set<Int>(), carts = Set<Int>()
  for minute in load..load + dough.bake {
    for other in others.filter(other => bakes_at(other, minute)) {
      decks.add(other.deck)
      carts.add(other.cart)
    }
  }

  for index, deck in day.decks {
    if deck.temperature == dough.temperature and not decks.has(index) {
      return carts.size < day.carts
    }
  }

  false
}

test "each batch is loaded, properly proofed, as soon as a deck and a cart are free" (
  sample: Sample,
) {
  day = sample.to_plan()
  bookings = book_day(day)
  expect bookings.map(booking => booking.batch).sorted_by(batch => batch.name[..])
    == day.batches.sorted_by(batch => batch.name[..])

  for i, booking in bookings {
    dough = booking.batch.dough
    expect day.decks[booking.deck].temperature == dough.temperature and booking.cart < day.carts
    expect dough.proof <= booking.load - booking.mix <= dough.proof + dough.tolerance
    for minute in booking.load..booking.load + dough.bake {
      baking = bookings.filter(other => bakes_at(other, minute))
      expect baking.count(other => other.deck == booking.deck or other.cart == booking.cart) == 1
    }

    ready = booking.batch.mix + dough.proof
    for load in ready..booking.load { expect not could_load(day, bookings[..i], dough, load) }
    expect booking.mix >= booking.batch.mix
    expect (booking.mix > booking.batch.mix) == (booking.load > ready + dough.tolerance)
  }
}
