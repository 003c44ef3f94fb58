// The terms in which a task's claims are written. These speak only of its booking and of the calls
// that it has made.
part of sequencer

spec fn asks_as_booked(
  day: Plan,
  booking: Booking,
  temperature: Int,
  wanted: equipment.Pair,
) -> Bool {
  temperature == booking.batch.dough.temperature
    and wanted.deck == booking.deck
    and wanted.cart == day.decks.size + booking.cart
}

spec fn has_booked_pair(day: Plan, batch: Int, booking: Booking) -> Bool {
  Stations.hold(booking.deck, batch) returned _
    and Stations.hold(day.decks.size + booking.cart, batch) returned _
}

spec fn has_freed_pair(day: Plan, booking: Booking) -> Bool {
  Stations.vacate(booking.deck) returned _
    and Stations.vacate(day.decks.size + booking.cart) returned _
}

// `progress` has the minutes from the reported mix to any move to the cooler, and on to the load.
spec fn matches_journal(booking: Booking, progress: Progress, loaded_at: Int) -> Bool {
  cooled_at = loaded_at - progress.cooled
  was_mixed_at(booking, cooled_at - progress.warm) and match booking.stay {
    none => progress.cooled == 0
    some(stay) => was_cooled_at(booking, cooled_at) and progress.slowdown == stay.slowdown
  }
}

spec fn was_mixed_at(booking: Booking, minute: Int) -> Bool {
  if booking.batch.stage is :mixed(mix) | :cooled(mix, _) {
    minute == mix
  } else {
    was_recorded(:mixed, minute)
  }
}

spec fn was_cooled_at(booking: Booking, minute: Int) -> Bool {
  if booking.batch.stage is :cooled(_, stay) {
    minute == stay.start
  } else {
    was_recorded(:cooled, minute)
  }
}

spec fn was_recorded(step: Step, minute: Int) -> Bool {
  any Journal.record(event) returned _ { event.step == step and event.minute == minute }
}

spec fn has_waited_for(step: Step, day: Plan, batch: Int, booking: Booking) -> Bool {
  match step {
    :pushed_back => has_waited_until(batch, max(booking.batch.mix, day.now else 0))
    :mixed => has_waited_until(batch, booking.mix)
    :cooled => booking.stay is some(stay) and has_waited_until(batch, stay.start)
    :loaded(_) => has_waited_until(batch, booking.load)
    :unloaded | :done => any Journal.record(load) returned _ {
      load.step is :loaded(_) and has_waited_until(batch, load.minute + booking.batch.dough.bake)
    }
  }
}

spec fn has_waited_until(batch: Int, minute: Int) -> Bool {
  any shift_clock.wait_until(task, due) returned _ { task == batch and due == minute }
}

spec fn has_each_step(steps: [Step], day: Plan, booking: Booking) -> Bool {
  stage = booking.batch.stage
  is_pushed_back = stage is :unmixed and booking.mix > max(booking.batch.mix, day.now else 0)
  steps.count_of(:pushed_back) == Int(is_pushed_back)
    and steps.count_of(:mixed) == Int(stage is not :mixed(_) | :cooled(_, _))
    and steps.count_of(:cooled) == Int(booking.stay is not none and stage is not :cooled(_, _))
    and steps.count(step => step is :loaded(_)) == 1
    and steps.count_of(:unloaded) == 1
    and steps.count_of(:done) == 1
}
