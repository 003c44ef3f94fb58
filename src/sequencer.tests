import runtime
import sim
import ./equipment { Kind }
import ./plan_file
import ./sample_plans { Sample, Underway }
import ./timeline

// Stands in for the stations. Unlike a real one, each keeps every batch that it's given, so a
// second batch would show up here.
shared type Floor { kinds: List<Kind>, batches: List<List<Int>> }

Floor is Stations {
  fn kind(self, key: Int) -> Kind { @kinds[key] }
  fn holder(self, key: Int) -> Int? { @batches[key].first() }
  fn hold(edit self, key: Int, batch: Int) { @batches[key].push(batch) }
  fn vacate(edit self, key: Int) { @batches[key].remove(0) }
}

fn floor_of(day: Plan) -> Floor {
  kinds = day.decks.map(deck => Kind.deck(deck.temperature)) + List.filled(day.carts, Kind.cart)
  Floor { kinds, batches: List.filled(kinds.size, []) }
}

fn follows_rules(kinds: [Kind], batches: [List<Int>], bookings: [Booking]) -> Bool {
  var on_decks = List<Int>(), on_carts = List<Int>()
  for key, held in batches {
    if held.size > 1 { return false }
    batch = held.first() else continue
    match kinds[key] {
      :cart => on_carts.push(batch)
      :deck(setting) if setting == bookings[batch].batch.dough.temperature => on_decks.push(batch)
      :deck(_) => return false
    }
  }

  on_decks.sorted() == on_carts.sorted()
}

// Returns the name of the deck and the number of the cart that have the batch now.
fn held_by(day: Plan, batch: Int) -> (Text, Int) {
  floor = Stations.batches
  deck = floor[..day.decks.size].find([batch]) else panic("a loaded batch has a deck")
  cart = floor[day.decks.size..].find([batch]) else panic("a loaded batch has a cart")
  (day.decks[deck].name, cart + 1)
}

// Runs the day in many orders of its tasks, and checks the rules at every step.
fn check_day(day: Plan) {
  booked = schedule.book_day(day)
  bookings = booked.bookings
  sheet = timeline.new(day, booked)
  var events = List<Event>(), loaded_on = Map<Int, (Text, Int)>()
  for batch, booking in bookings {
    if booking.batch.stage is :loaded(load) {
      loaded_on[batch] = (day.decks[load.deck].name, load.cart + 1)
    }
  }

  Stations.reset(day)
  always(
    () => follows_rules(Stations.kinds, Stations.batches, bookings),
    () => {
      simulate(only: [], () => run_day(day, booked, 0s, latest => {
        for event in latest.filter(event => event.step is :done) {
          expect Stations.batches.all(held => not held.has(event.batch))
        }

        // A batch that was in the oven already has what was recorded, for as long as it bakes.
        for batch, booking in bookings {
          if booking.batch.stage is :loaded(load)
              and latest.any(event => event.minute < load.minute + booking.batch.dough.bake) {
            expect held_by(day, batch) == loaded_on[batch]
          }
        }

        // The printed lines have to name what the batch really holds, or has just let go of.
        for event in latest {
          line = sheet.lines([event])
          if event.step is :loaded(_) {
            (deck, cart) = held_by(day, event.batch)
            heat = bookings[event.batch].batch.dough.temperature
            expect line.contains(" load deck {deck} ({heat}°) with cart {cart}")
            expect day.decks.all(other => other.name != deck or other.down_until <= event.minute)
            loaded_on[event.batch] = (deck, cart)
          } else if event.step is :unloaded {
            (deck, cart) = loaded_on[event.batch]
            expect line.ends_with(" unload deck {deck}, release cart {cart}\n")
          }
        }

        events.extend(latest)
      }))
    },
  )

  // So the timeline is the same in every order.
  expect events.map(event => event.minute).is_sorted()
  expect events.all(event => event.minute >= (day.now else 0))
  for batch, booking in bookings {
    own = events.filter(event => event.batch == batch)
    expect own.map(event => (event.minute, event.step)) == expected_steps(booking, day.now else 0)
  }
}

fn expected_steps(booking: Booking, now: Int) -> List<(Int, Step)> {
  stage = booking.batch.stage
  unload = max(booking.load + booking.batch.dough.bake, now)
  if stage is :loaded(_) { return [(unload, :unloaded), (unload, :done)] }

  var steps = List<(Int, Step)>(), progress = Progress { warm: booking.load - booking.mix }
  if stage is :unmixed {
    due = max(booking.batch.mix, now)
    if booking.mix != due { steps.push((due, :pushed_back)) }
    steps.push((booking.mix, :mixed))
  }

  if booking.stay is some(stay) {
    if stage is not :cooled(_, _) { steps.push((stay.start, :cooled)) }
    warm = stay.start - booking.mix
    progress = Progress { warm, cooled: booking.load - stay.start, slowdown: stay.slowdown }
  }

  steps + [(booking.load, :loaded(progress)), (unload, :unloaded), (unload, :done)]
}

with Stations = Floor { kinds: [], batches: [] }

fn Floor.reset(edit self, day: Plan) { self = floor_of(day) }

// Decks and carts change hands several times in one minute, and not in the same pairs.
const rush = plan_file.parse("""
  deck top at 230
  deck middle at 230
  deck low at 180
  carts 2
  cooler holds 1 slows 4
  dough rye proof 60 tolerance 10 bake 30 at 230
  dough pie proof 60 tolerance 0 bake 30 at 180
  batch a of rye mix 04:00
  batch b of rye mix 04:00
  batch c of rye mix 04:00
  batch d of pie mix 04:00
  batch e of pie mix 04:00
  batch f of rye mix 04:30
  """)

test "in a rush, no deck or cart ever has two batches, whichever task runs first" {
  check_day(rush)
}

test "on any day, no deck or cart ever has two batches" (sample: Sample) {
  check_day(sample.to_plan())
}

test "on any day that's under way, no deck or cart ever has two batches" (sample: Underway) {
  check_day(sample.to_plan())
}

test "no deck or cart has two batches when overdue bakes hand theirs over just now" {
  check_day(plan_file.parse("""
    deck top at 230
    deck low at 230
    carts 2
    dough rye proof 60 tolerance 10 bake 30 at 230
    batch a of rye mix 04:00
    batch b of rye mix 04:00
    batch c of rye mix 04:30
    batch d of rye mix 04:30
    now 05:00
    mixed a at 04:00
    mixed b at 04:00
    loaded c at 04:00 on top with cart 2
    loaded d at 04:30 on low with cart 1
    """))
}

data Deaf {}

test "a day that's cut short leaves nothing claimed" {
  Stations.reset(rush)
  expect run_day(rush, schedule.book_day(rush), 0s, latest => {
    if latest.any(event => event.step is :loaded(_)) { fail Deaf {} }
  }) fails Deaf {}

  expect Stations.hold.calls.size == 4 and Stations.batches.all(held => held.is_empty())
}

// Runs bookings that the scheduler would never make. Returns the panic that stops the day, if any.
fn outcome(bookings: [Booking]) -> Text {
  sim.allow_panics(1)
  Stations.reset(rush)
  tasks.isolated(
    () => run_day(rush, Schedule { bookings }, 0s, _ => {})
  ) catch tasks.StopReport(_) {
    return runtime.last_stop()?.message else "stopped"
  }

  "finished"
}

// A rye, which needs 60 to 70 minutes and is mixed at minute 240, for the top deck and cart 1.
fn rye_loaded_after(minutes: Int) -> Booking {
  Booking { batch: rush.batches[0], mix: 240, stay: none, load: 240 + minutes, deck: 0, cart: 0 }
}

fn cooled_rye(warm: Int, cooled: Int) -> Booking {
  stay = plan.Stay { start: 240 + warm, slowdown: 4 }
  Booking { ..rye_loaded_after(warm + cooled), stay }
}

test "the day stops rather than load a batch outside its tolerance" {
  for booking in [
    rye_loaded_after(60),
    rye_loaded_after(70),
    cooled_rye(59, 4),
    cooled_rye(69, 4),
  ] {
    expect outcome([booking]) == "finished"
  }

  wrong = each(rye_loaded_after(59), rye_loaded_after(71), cooled_rye(59, 3), cooled_rye(69, 5))
  expect outcome([wrong]).contains("within its tolerance")
}

test "the day stops rather than load a batch on a deck or a cart that it can't have" {
  first = rye_loaded_after(60)
  second = Booking { ..rye_loaded_after(70), deck: 1, cart: 1 }
  expect outcome([first, second]) == "finished"

  // These are the first batch's deck, its cart, and a deck at another temperature.
  (deck, cart) = each((0, 1), (1, 0), (2, 1))
  expect outcome([first, Booking { ..second, deck, cart }]).contains("always free")
}

test "the day stops rather than load a batch whose recorded minutes put it outside its tolerance" {
  booking = cooled_rye(69, 4)
  stay = plan.Stay { start: 310, slowdown: 4 }
  stage = each(plan.Stage.mixed(239), plan.Stage.cooled(240, stay))
  wrong = Booking { ..booking, batch: plan.Batch { ..booking.batch, stage } }
  expect outcome([wrong]).contains("within its tolerance")
}
