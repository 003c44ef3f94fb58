// Runs the day, with a task for each batch.
import tasks
import ./equipment { Hold, Stations }
import ./journal { Event, Journal, Step }
import ./pace
import ./plan { Plan }
import ./proofing { Progress }
import ./schedule { Booking }
import ./shift_clock { ShiftClock }

// Passes `announce` the events of each minute in which something happens, in order. A minute at the
// bakery lasts `minute_length` in real time. The caller provides Stations, from
// `equipment.stations(day)`.
pub fn run_day<E>(
  day: Plan,
  bookings: [Booking],
  minute_length: Duration,
  announce: fn([Event]) fails E,
) {
  // An event only has its batch's number, so the timeline relies on this to find its booking.
  claim before run_batch(plan, batch, booking) { plan == day and bookings.get(batch) == booking }
  claim if succeeds {
    every batch in 0..bookings.size { run_batch(batch: batch).calls.size == 1 }
  }

  first_mix = bookings.map(booking => booking.batch.mix).min() else return
  real_time = pace.start(minute_length, first_mix)
  with ShiftClock = shift_clock.new(first_mix, bookings.size), Journal = journal.new() {
    _ = tasks.all(
      () => shift_clock.run(next_minute => {
        announce(Journal.take_all())
        real_time.wait_for(next_minute)
      }),
      () => tasks.each_index(bookings.size, batch => {
        run_batch(day, batch, bookings[batch])
        ShiftClock.leave(batch)
      }),
    )
    announce(Journal.take_all())
  }
}

fn run_batch(day: Plan, batch: Size, booking: Booking) {
  // It asks for what it was booked with, and does everything in its own name.
  claim before equipment.claim_pair(who, temperature, wanted) {
    who == batch
      and temperature == booking.batch.dough.temperature
      and wanted.deck == booking.deck
      and wanted.cart == day.decks.size + booking.cart
  }

  claim before Journal.record(event) { event.batch == batch }

  // It has its deck and its cart by the time that it reports the load.
  claim before Journal.record(event) {
    if event.step is :loaded(_) {
      has_booked_pair(day, batch, booking) and Hold.release never called
    }
  }

  // Both are released before it's reported unloaded or done, and it claims nothing after that.
  claim before Journal.record(event) {
    if event.step is :unloaded | :done { Hold.release returned _ and has_freed_pair(day, booking) }
  }

  claim before equipment.claim_pair(_, _, _) { not equipment.claim_pair returned some(_) }

  dough = booking.batch.dough
  if booking.is_pushed_back() {
    shift_clock.wait_until(batch, booking.batch.mix)
    record(batch, :pushed_back)
  }

  shift_clock.wait_until(batch, booking.mix)
  record(batch, :mixed)
  progress = time_proof(batch, booking)
  if not progress.can_load(dough) { panic("a batch is always booked within its tolerance") }

  hold = claim_booked(day, batch, booking)
  record(batch, :loaded(progress))
  shift_clock.wait_until(batch, ShiftClock.now() + dough.bake)
  hold.release()
  record(batch, :unloaded)
  record(batch, :done)
}

spec fn has_booked_pair(day: Plan, batch: Int, booking: Booking) -> Bool {
  Stations.hold(booking.deck, batch) returned _
    and Stations.hold(day.decks.size + booking.cart, batch) returned _
}

spec fn has_freed_pair(day: Plan, booking: Booking) -> Bool {
  Stations.vacate(booking.deck) returned _
    and Stations.vacate(day.decks.size + booking.cart) returned _
}

// Waits from the mix to the load, and returns how far the proof has run by the clock.
fn time_proof(batch: Size, booking: Booking) -> Progress {
  stay = booking.stay else return Progress { warm: minutes_waited(batch, booking.load) }
  warm = minutes_waited(batch, stay.start)
  record(batch, :cooled)
  Progress { warm, cooled: minutes_waited(batch, booking.load), slowdown: stay.slowdown }
}

fn minutes_waited(batch: Size, until: Int) -> Int {
  start = ShiftClock.now()
  shift_clock.wait_until(batch, until)
  ShiftClock.now() - start
}

fn claim_booked(day: Plan, batch: Size, booking: Booking) -> Hold {
  wanted = equipment.pair(day, booking.deck, booking.cart)
  temperature = booking.batch.dough.temperature
  if equipment.claim_pair(batch, temperature, wanted) is some(hold) { return hold }

  // A batch that's unloaded in this same minute still has one of the two. Let it finish, and hold
  // neither meanwhile.
  shift_clock.wait_until(batch, ShiftClock.now())
  equipment.claim_pair(batch, temperature, wanted)
    else panic("a deck and a cart are always free by the minute that they're booked for")
}

fn record(batch: Size, step: Step) {
  Journal.record(Event { minute: ShiftClock.now(), batch, step })
}
