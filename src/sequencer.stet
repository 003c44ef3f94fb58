// Runs the day, with a task for each batch.
part sequencer_rules

import tasks
import ./equipment { Hold, Stations }
import ./journal { Event, Journal, Step }
import ./pace
import ./plan { Plan }
import ./proofing { Progress }
import ./schedule { Booking, Schedule }
import ./shift_clock { ShiftClock }

// Passes `announce` the events of each minute in which something happens, in order. A minute at the
// bakery lasts `minute_length` in real time. The caller provides Stations, from
// `equipment.stations(day)`.
pub fn run_day<E>(
  day: Plan,
  booked: Schedule,
  minute_length: Duration,
  announce: fn([Event]) fails E,
) {
  // An event only has its batch's number, so the timeline relies on this to find its booking.
  claim before run_batch(plan, batch, booking) {
    plan == day and booked.bookings.get(batch) == booking and booking.batch.stage is not :loaded(_)
  }

  claim before resume_bake(plan, batch, booking) {
    plan == day and booked.bookings.get(batch) == booking and booking.batch.stage is :loaded(_)
  }

  claim if succeeds {
    every batch in 0..booked.bookings.size {
      run_batch(batch: batch).calls.size + resume_bake(batch: batch).calls.size == 1
    }
  }

  bookings = booked.bookings
  first_mix = bookings.map(booking => booking.batch.mix).min() else return

  // A day that hasn't begun runs from its first step, which is when the first mix is due.
  first_minute = day.now else first_mix
  real_time = pace.start(minute_length, first_minute)
  with ShiftClock = shift_clock.new(first_minute, bookings.size), Journal = journal.new() {
    _ = tasks.all(
      () => shift_clock.run(next_minute => {
        announce(Journal.take_all())
        real_time.wait_for(next_minute)
      }),
      () => tasks.each_index(bookings.size, batch => {
        booking = bookings[batch]
        if booking.batch.stage is :loaded(_) {
          resume_bake(day, batch, booking)
        } else {
          run_batch(day, batch, booking)
        }

        ShiftClock.leave(batch)
      }),
    )
    announce(Journal.take_all())
  }
}

// The task of a batch that's yet to be loaded. Its steps come after its claims.
fn run_batch(day: Plan, batch: Size, booking: Booking) {
  // It asks for what it was booked with, and does everything in its own name.
  claim before equipment.claim_pair(who, temperature, wanted) {
    who == batch and asks_as_booked(day, booking, temperature, wanted)
  }

  claim before Journal.record(event) { event.batch == batch }

  // It has its deck and its cart by the time that it reports the load.
  claim before Journal.record(event) {
    if event.step is :loaded(_) {
      has_booked_pair(day, batch, booking)
        and Hold.release never called
        and Stations.vacate never called
    }
  }

  // Both are released before it's reported unloaded or done, and it claims nothing after that.
  claim before Journal.record(event) {
    if event.step is :unloaded | :done { Hold.release returned _ and has_freed_pair(day, booking) }
  }

  claim before equipment.claim_pair(_, _, _) { not equipment.claim_pair returned some(_) }

  // By the minutes that it or the floor reports, its proof is within its tolerance, whatever it
  // was booked for.
  claim before Journal.record(load) {
    if load.step is :loaded(progress) {
      matches_journal(booking, progress, load.minute)
        and proofing.is_within_tolerance(
          booking.batch.dough, progress.warm, progress.cooled, progress.slowdown,
        )
    }
  }

  // It takes no step before it has waited for that step's minute.
  claim before Journal.record(event) { has_waited_for(event.step, day, batch, booking) }
  claim before Hold.release(_) { has_waited_for(:unloaded, day, batch, booking) }

  // No step is left out or taken twice, and none that the floor has recorded is taken again.
  claim if succeeds {
    has_each_step(Journal.record.calls.map(call => call.args.event.step), day, booking)
  }

  dough = booking.batch.dough
  mixed_at = mix_if_unmixed(batch, booking, day.start())
  cooled_at = cool_if_booked(batch, booking)
  shift_clock.wait_until(batch, booking.load)
  hold = claim_booked(day, batch, booking)

  // The dough goes on proofing until it's in the oven, so this comes after the last wait.
  loaded_at = ShiftClock.now()
  progress = time_proof(booking, mixed_at, cooled_at, loaded_at)
  if not progress.can_load(dough) { panic("a batch is always booked within its tolerance") }
  Journal.record(Event { minute: loaded_at, batch, step: :loaded(progress) })

  finish_bake(batch, hold, loaded_at + dough.bake)
}

// Returns the minute at which the batch was mixed.
fn mix_if_unmixed(batch: Size, booking: Booking, now: Int) -> Int {
  if booking.batch.proofing_since() is some(minute) { return minute }
  if booking.is_pushed_back(now) {
    shift_clock.wait_until(batch, schedule.mix_due(booking.batch, now))
    record(batch, :pushed_back)
  }

  shift_clock.wait_until(batch, booking.mix)
  record(batch, :mixed)
}

// Returns the minute at which the batch went into the cooler, if it did.
fn cool_if_booked(batch: Size, booking: Booking) -> Int? {
  stay = try booking.stay
  if booking.batch.stage is :cooled(_, recorded) { return recorded.start }
  shift_clock.wait_until(batch, stay.start)
  record(batch, :cooled)
}

fn claim_booked(day: Plan, batch: Size, booking: Booking) -> Hold {
  wanted = equipment.pair(day, booking.deck, booking.cart)
  temperature = booking.batch.dough.temperature
  if equipment.claim_pair(batch, temperature, wanted) is some(hold) { return hold }

  // A batch that's unloaded in this same minute still has one of the two. Let it finish, and hold
  // neither meanwhile.
  shift_clock.wait_until(batch, ShiftClock.now())
  equipment.claim_pair(batch, temperature, wanted)
    else panic("a deck and a cart are always free by the minute that they're booked for")
}

fn time_proof(booking: Booking, mixed_at: Int, cooled_at: Int?, loaded_at: Int) -> Progress {
  warm_until = cooled_at else loaded_at
  slowdown = booking.stay?.slowdown else 1
  Progress { warm: warm_until - mixed_at, cooled: loaded_at - warm_until, slowdown }
}

fn finish_bake(batch: Size, take hold: Hold, end: Int) {
  shift_clock.wait_until(batch, end)
  hold.release()
  record(batch, :unloaded)
  record(batch, :done)
}

// Returns the minute that it was recorded for.
fn record(batch: Size, step: Step) -> ignorable Int {
  minute = ShiftClock.now()
  Journal.record(Event { minute, batch, step })
  minute
}

// The task of a batch that's already in the oven. The others all wait on the clock before they
// claim anything, so it gets its deck and cart first.
fn resume_bake(day: Plan, batch: Size, booking: Booking) {
  claim before equipment.claim_pair(who, temperature, wanted) {
    who == batch and asks_as_booked(day, booking, temperature, wanted)
  }

  claim before equipment.claim_pair(_, _, _) { not equipment.claim_pair returned some(_) }

  // It keeps its deck and cart until its bake has ended, and frees them before it reports anything.
  claim before Hold.release(_) {
    has_booked_pair(day, batch, booking)
      and has_waited_until(batch, max(booking.load + booking.batch.dough.bake, day.now else 0))
  }

  claim before Journal.record(event) {
    event.batch == batch and Hold.release returned _ and has_freed_pair(day, booking)
  }

  claim if succeeds {
    Journal.record.calls.map(call => call.args.event.step) == [:unloaded, :done]
  }

  finish_bake(batch, claim_booked(day, batch, booking), booking.unload(day.start()))
}
