// Runs the day, with a task for each batch.
import tasks
import ./equipment { Hold, Stations }
import ./journal { Event, Journal, Step }
import ./pace
import ./plan { Plan }
import ./proofing { Progress }
import ./schedule { Booking }
import ./shift_clock { ShiftClock }

// Passes `announce` the events of each minute in which something happens, in order. A minute at the
// bakery lasts `minute_length` in real time. The caller provides Stations, from
// `equipment.stations(day)`.
pub fn run_day<E>(
  day: Plan,
  bookings: [Booking],
  minute_length: Duration,
  announce: fn([Event]) fails E,
) {
  first_mix = bookings.map(booking => booking.batch.mix).min() else return
  real_time = pace.start(minute_length, first_mix)
  with ShiftClock = shift_clock.new(first_mix, bookings.size), Journal = journal.new() {
    _ = tasks.all(
      () => shift_clock.run(next_minute => {
        announce(Journal.take_all())
        real_time.wait_for(next_minute)
      }),
      () => tasks.each_index(bookings.size, batch => {
        run_batch(day, batch, bookings[batch])
        ShiftClock.leave(batch)
      }),
    )
    announce(Journal.take_all())
  }
}

fn run_batch(day: Plan, batch: Size, booking: Booking) {
  // The cart is released before the batch is reported done.
  claim before record(_, step) {
    if step is :done { Hold.release returned _ }
  }

  dough = booking.batch.dough
  if booking.is_pushed_back() {
    shift_clock.wait_until(batch, booking.batch.mix)
    record(batch, :pushed_back)
  }

  shift_clock.wait_until(batch, booking.mix)
  record(batch, :mixed)
  progress = time_proof(batch, booking)
  if not progress.can_load(dough) { panic("a batch is always booked within its tolerance") }

  hold = claim_booked(day, batch, booking)
  record(batch, :loaded(progress))
  shift_clock.wait_until(batch, ShiftClock.now() + dough.bake)
  hold.release()
  record(batch, :unloaded)
  record(batch, :done)
}

// Waits from the mix to the load, and returns how far the proof has run by the clock.
fn time_proof(batch: Size, booking: Booking) -> Progress {
  stay = booking.stay else return Progress { warm: minutes_waited(batch, booking.load) }
  warm = minutes_waited(batch, stay.start)
  record(batch, :cooled)
  Progress { warm, cooled: minutes_waited(batch, booking.load), slowdown: stay.slowdown }
}

fn minutes_waited(batch: Size, until: Int) -> Int {
  start = ShiftClock.now()
  shift_clock.wait_until(batch, until)
  ShiftClock.now() - start
}

fn claim_booked(day: Plan, batch: Size, booking: Booking) -> Hold {
  wanted = equipment.pair(day, booking.deck, booking.cart)
  temperature = booking.batch.dough.temperature
  if equipment.claim_pair(batch, temperature, wanted) is some(hold) { return hold }

  // A batch that's unloaded in this same minute still has one of the two. Let it finish, and hold
  // neither meanwhile.
  shift_clock.wait_until(batch, ShiftClock.now())
  equipment.claim_pair(batch, temperature, wanted)
    else panic("a deck and a cart are always free by the minute that they're booked for")
}

fn record(batch: Size, step: Step) {
  Journal.record(Event { minute: ShiftClock.now(), batch, step })
}
