// The lemmas behind the last turn. They come down to this: the more that the others take, the less
// fits among them.
part of schedule

// In no minute do `fewer` take more carts, decks or places in the cooler than `more` do.
spec fn takes_no_more(fewer: [Timing], more: [Timing]) -> Bool {
  (every minute: Int { count_baking(fewer, minute) <= count_baking(more, minute) })
    and (every minute: Int { count_cooling(fewer, minute) <= count_cooling(more, minute) })
    and every temperature: Int, minute: Int {
      count_baking_at(fewer, temperature, minute) <= count_baking_at(more, temperature, minute)
    }
}

proof fn lost_take_nothing(timings: [Timing]) {
  spec saved = timings.filter(timing => not timing.is_lost)
  claim takes_no_more(saved, timings) and takes_no_more(timings, saved)
}

proof fn prefix_takes_less(timings: [Timing], size: Int) {
  require 0 <= size <= timings.size
  claim takes_no_more(timings[..size], timings)
}

proof fn stays_beyond_saving(day: Plan, fewer: [Timing], more: [Timing], batch: Batch) {
  require takes_no_more(fewer, more) and is_beyond_saving(day, fewer, batch)
  claim is_beyond_saving(day, more, batch)
}

proof fn fitting_loads_have_room(day: Plan, others: [Timing], batch: Batch) {
  require batch.stage is :mixed(_) | :cooled(_, _)
  claim every timing: Timing {
    if timing.batch == batch and fits_among(day, others, timing) {
      is_ready(day, batch, timing.load) and has_room_to_bake(day, others, batch.dough, timing.load)
    }
  }
}

proof fn cooled_stays_lost(day: Plan, earlier: [Timing], lost: Timing) {
  require lost.is_lost and lost.batch.stage is :cooled(_, _) and is_best_choice(day, earlier, lost)
  claim is_beyond_saving(day, earlier, lost.batch)

  fitting_loads_have_room(day, earlier, lost.batch)
}

proof fn adding_a_turn(day: Plan, timings: [Timing], next: Timing) {
  require keeps_all_limits(day, timings) and follows_record(day, next)
  require every timing in timings + [next] {
    if timing.is_lost { is_beyond_saving(day, timings, timing.batch) }
  }

  require next.is_lost or (fits_among(day, timings, next) and next.batch.stage is :mixed(_))
  claim keeps_all_limits(day, timings + [next]) and takes_no_more(timings, timings + [next])
  claim every timing in timings + [next] {
    if timing.is_lost { is_beyond_saving(day, timings + [next], timing.batch) }
  }
}
