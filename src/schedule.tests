// Slack is tested in slack.tests, and other orders and last turns in rescue.tests.
import ./booking_summary { mixed_rye, one_deck, summary }
import ./plain_schedule
import ./sample_plans { Sample, Underway }

test "a batch waits to the last minute of its tolerance, and is pushed back after that" {
  expect summary("{one_deck}; batch a of rye mix 4:00; batch b of rye mix 4:30")
    == ["a 04:00-05:00 deck 0 cart 0", "b 04:30-05:40 deck 0 cart 0"]
  expect summary("{one_deck}; batch a of rye mix 4:00; batch b of rye mix 4:29")
    == ["a 04:00-05:00 deck 0 cart 0", "b 04:40-05:40 deck 0 cart 0"]
}

test "the batch that can wait gives way to the one that can't" {
  expect summary("{one_deck}; batch a of bun mix 4:00; batch b of rye mix 4:00")
    == ["b 04:00-05:00 deck 0 cart 0", "a 04:00-05:40 deck 0 cart 0"]
}

test "batches whose tolerances run out together choose in the plan's order" {
  expect summary("{one_deck}; batch z of rye mix 4:35; batch a of bun mix 4:00")
    == ["z 04:35-05:35 deck 0 cart 0", "a 04:00-05:00 deck 0 cart 0"]
  expect summary("{one_deck}; batch z of rye mix 4:00; batch a of rye mix 4:00")
    == ["z 04:00-05:00 deck 0 cart 0", "a 04:40-05:40 deck 0 cart 0"]
}

test "a free deck is no use without a cart" {
  rest = "deck top at 230; deck low at 180; batch a of rye mix 4:00; batch b of pie mix 4:00"
  expect summary("carts 2; {rest}")
    == ["b 04:00-05:00 deck 1 cart 0", "a 04:00-05:00 deck 0 cart 1"]
  expect summary("carts 1; {rest}")
    == ["b 04:00-05:00 deck 1 cart 0", "a 04:30-05:30 deck 0 cart 0"]
}

// When d's proof ends, its deck and a's cart are idle. c can have the cart that b frees.
test "a batch isn't pushed back while a deck and a cart stand idle" {
  expect summary("""
    deck top at 230; deck low at 180; carts 2
    batch a of pie mix 4:00; batch b of rye mix 4:00
    batch c of rye mix 4:00; batch d of pie mix 4:30
    """)
    == [
      "a 04:00-05:00 deck 1 cart 0",
      "b 04:00-05:00 deck 0 cart 1",
      "c 04:40-05:40 deck 0 cart 1",
      "d 04:30-05:30 deck 1 cart 0",
    ]
}

// When d's proof ends, a's deck is idle. c can have the deck that b frees.
test "a batch doesn't wait for a deck when another at the same temperature would do" {
  expect summary("""
    deck top at 230; deck low at 230; carts 9; dough loaf proof 60 tolerance 45 bake 30 at 230
    batch a of rye mix 4:00; batch b of rye mix 4:20
    batch c of rye mix 5:00; batch d of loaf mix 4:40
    """)
    == [
      "a 04:00-05:00 deck 0 cart 0",
      "b 04:20-05:20 deck 1 cart 1",
      "c 05:00-06:00 deck 1 cart 1",
      "d 04:40-05:40 deck 0 cart 0",
    ]
}

test "a deck that's down takes no load until it's back" {
  rest = "carts 2; now 4:00; batch a of rye mix 4:00; batch b of rye mix 4:00"
  expect summary("deck top at 230; down top until 5:10; {rest}")
    == ["a 04:00-05:10 deck 0 cart 0", "b 04:50-05:50 deck 0 cart 0"]
  expect summary("deck top at 230; deck low at 230; down top until 5:01; {rest}")
    == ["a 04:00-05:00 deck 1 cart 0", "b 04:00-05:01 deck 0 cart 1"]
  expect summary("deck top at 230; deck low at 230; down top until 3:00; {rest}")
    == ["a 04:00-05:00 deck 0 cart 0", "b 04:00-05:00 deck 1 cart 1"]
}

test "a deck that's down with a batch in it is only one deck short" {
  expect summary("""
    deck top at 230; deck low at 230; carts 2; dough quick proof 5 tolerance 0 bake 9 at 230
    now 5:00; down top until 6:00; loaded a at 5:00 on top with cart 1
    batch a of rye mix 4:00; batch b of quick mix 5:00
    """)
    == ["b 05:00-05:05 deck 1 cart 1", "a 04:00-05:00 deck 0 cart 0"]
}

test "a mixed batch proofs from its recorded time, and is lost once its tolerance has run out" {
  expect summary("{mixed_rye}; now 4:00") == ["a 04:00-05:00 deck 0 cart 0"]
  expect summary("{mixed_rye}; now 5:10") == ["a 04:00-05:10 deck 0 cart 0"]
  expect summary("{mixed_rye}; now 5:11; cooler holds 1 slows 4") == ["a lost"]
}

test "a mixed batch can be cooled from now on, but not from a minute that has passed" {
  rest = "{mixed_rye}; cooler holds 1 slows 4; down top until 5:40"
  expect summary("{rest}; now 5:00") == ["a 04:00-05:40 deck 0 cart 0 cooled from 05:00"]
  expect summary("{rest}; now 5:01") == ["a lost"]
}

test "a lost batch leaves its chance to the next" {
  expect summary("{mixed_rye}; down top until 5:30; now 4:30; batch b of rye mix 4:30")
    == ["a lost", "b 04:30-05:30 deck 0 cart 0"]
}

const cooled_rye = "{mixed_rye}; cooler holds 1 slows 4"

test "a cooled batch is loaded once its slower proof has reached the minimum" {
  expect summary("{cooled_rye}; cooled a at 4:50; now 4:50")
    == ["a 04:00-05:30 deck 0 cart 0 cooled from 04:50"]
  expect summary("{cooled_rye}; cooled a at 4:50; now 6:10")
    == ["a 04:00-06:10 deck 0 cart 0 cooled from 04:50"]
  expect summary("{cooled_rye}; cooled a at 4:50; now 6:11") == ["a lost"]
  expect summary("{cooled_rye}; cooled a at 5:11; now 5:11") == ["a lost"]
}

test "a cooled batch's place is taken until it has chosen, and then until its load" {
  rest = """
    {one_deck}; deck low at 180; cooler holds 1 slows 4; down top until 5:40; now 4:00
    batch b of rye mix 4:00; mixed a at 3:00
    """

  // b would need the cooler from 05:00, and a leaves it at 04:00.
  expect summary("{rest}; batch a of pie mix 4:11; cooled a at 4:00")[0]
    == "b 04:40-05:40 deck 0 cart 0"
  expect summary("{rest}; batch a of pie mix 4:09; cooled a at 4:00")[1]
    == "b 04:00-05:40 deck 0 cart 0 cooled from 05:00"

  // A lost batch frees its place, but one that has long to go keeps it.
  expect summary("{rest}; batch a of pie mix 4:09; cooled a at 3:58; down low until 4:07")
    == ["a lost", "b 04:00-05:40 deck 0 cart 0 cooled from 05:00"]
  expect summary("{rest.replace("3:00", "3:44")}; batch a of pie mix 4:09; cooled a at 3:44")[1]
    == "b 04:40-05:40 deck 0 cart 0"
}

const three_ryes = "batch a of rye mix 4:00; batch b of rye mix 4:00; batch c of rye mix 4:00"

test "the cooler is used before a mix is pushed back, as far as it has room" {
  expect summary("{one_deck}; cooler holds 2 slows 4; {three_ryes}")[1..] == [
    "b 04:00-05:40 deck 0 cart 0 cooled from 05:00",
    "c 04:00-06:20 deck 0 cart 0 cooled from 04:46",
  ]
  expect summary("{one_deck}; cooler holds 1 slows 4; {three_ryes}")[1..]
    == ["b 04:00-05:40 deck 0 cart 0 cooled from 05:00", "c 05:20-06:20 deck 0 cart 0"]
}

test "a batch that would overproof even in the cooler is pushed back" {
  expect summary("{one_deck}; cooler holds 9 slows 2; {three_ryes}; batch d of rye mix 4:00")[2..]
    == ["c 04:00-06:20 deck 0 cart 0 cooled from 04:00", "d 06:00-07:00 deck 0 cart 0"]
}

// If the cooler's places were numbered, b and then e would have the first, and c the second. Then
// neither would be free for all of f's stay, though c has left before e comes in.
test "the cooler takes a batch if it has room in every minute, whoever comes and goes" {
  expect summary("""
    deck top at 180; carts 1; cooler holds 2 slows 4
    dough slow proof 90 tolerance 10 bake 30 at 180
    dough exact proof 90 tolerance 0 bake 20 at 180
    dough quick proof 30 tolerance 0 bake 20 at 180
    batch a of exact mix 4:20; batch b of slow mix 4:10; batch d of quick mix 5:30
    batch c of exact mix 4:30; batch e of slow mix 5:30; batch f of slow mix 5:30
    """)
    == [
      "a 04:20-05:50 deck 0 cart 0",
      "b 04:10-06:10 deck 0 cart 0 cooled from 05:43",
      "d 06:10-06:40 deck 0 cart 0",
      "c 04:30-07:00 deck 0 cart 0 cooled from 05:40",
      "e 05:30-07:20 deck 0 cart 0 cooled from 07:06",
      "f 05:30-07:50 deck 0 cart 0 cooled from 06:56",
    ]
}

test "any day is booked as trying every minute books it" (sample: Sample) {
  day = sample.to_plan()
  expect book_day(day) == plain_schedule.book(day)
}

test "any day that's under way is booked as trying every minute books it" (sample: Underway) {
  day = sample.to_plan()
  expect book_day(day) == plain_schedule.book(day)
}

// The rest of this file checks a schedule minute by minute, from the spec's words.

fn bakes_at(booking: Booking, minute: Int) -> Bool {
  booking.load <= minute < booking.load + booking.batch.dough.bake
}

// Whether `others` left a suitable deck and a cart to spare in every minute of a bake from `load`.
fn could_load(day: Plan, others: [Booking], dough: Dough, load: Int) -> Bool {
  decks = day.decks.count(deck => deck.temperature == dough.temperature)
  for minute in load..load + dough.bake {
    baking = others.filter(other => bakes_at(other, minute))
    alike = baking.count(other => other.batch.dough.temperature == dough.temperature)
    if baking.size >= day.carts or alike >= decks { return false }
  }

  true
}

fn cools_at(booking: Booking, minute: Int) -> Bool {
  booking.stay is some(stay) and stay.start <= minute < booking.load
}

// Whether the proof is right at `load`, for a batch that's in the cooler from `cooled_from`.
fn is_proofed(day: Plan, dough: Dough, mix: Int, cooled_from: Int, load: Int) -> Bool {
  parts_per_minute = day.cooler?.slowdown else 1
  var parts = 0
  for minute in mix..load {
    parts += if minute < cooled_from { parts_per_minute } else { 1 }
  }

  dough.proof * parts_per_minute <= parts <= (dough.proof + dough.tolerance) * parts_per_minute
}

// Whether `others` left enough room in the cooler to keep the batch until its load.
fn could_cool(day: Plan, others: [Booking], booking: Booking) -> Bool {
  cooler = day.cooler else return false
  for start in reverse booking.batch.mix..booking.load {
    if others.count(other => cools_at(other, start)) >= cooler.places { return false }
    if is_proofed(day, booking.batch.dough, booking.batch.mix, start, booking.load) { return true }
  }

  false
}

test "each batch is loaded, properly proofed, as soon as a deck and a cart are free" (
  sample: Sample,
) {
  // Who is cooled is settled before any slack is given.
  day = Sample { ..sample, slack: 0 }.to_plan()
  bookings = book_day(day).bookings
  expect bookings.map(booking => booking.batch).sorted_by(batch => batch.name[..])
    == day.batches.sorted_by(batch => batch.name[..])

  for i, booking in bookings {
    dough = booking.batch.dough
    expect day.decks[booking.deck].temperature == dough.temperature and booking.cart < day.carts
    cooled_from = booking.stay?.start else booking.load
    expect cooled_from >= booking.mix
    expect is_proofed(day, dough, booking.mix, cooled_from, booking.load)
    for minute in cooled_from..booking.load {
      expect bookings.count(other => cools_at(other, minute)) <= (day.cooler?.places else 0)
    }

    for minute in booking.load..booking.load + dough.bake {
      baking = bookings.filter(other => bakes_at(other, minute))
      expect baking.count(other => other.deck == booking.deck or other.cart == booking.cart) == 1
    }

    ready = booking.batch.mix + dough.proof
    for load in ready..booking.load { expect not could_load(day, bookings[..i], dough, load) }
    expect booking.mix >= booking.batch.mix
    is_late = booking.load > ready + dough.tolerance
    fits_cooler = could_cool(day, bookings[..i], booking)
    expect (booking.stay is not none) == (is_late and fits_cooler)
    expect (booking.mix > booking.batch.mix) == (is_late and not fits_cooler)
  }
}
