// Gives each lost batch one more turn, once the others have all chosen. It may have been lost for a
// place in the cooler that turned out to be free, or because only a later load suits it.
part of schedule

// The batches that `tried` saved keep their times and their order, and the rest come after them.
fn give_last_turns(day: Plan, tried: [Timing]) -> List<Timing> {
  proved require is_what_is_left(day, tried.map(timing => timing.batch))
    and chooses_best_within_limits(day, tried)
  claim is_what_is_left(day, result.map(timing => timing.batch)) and keeps_all_limits(day, result)
  claim has_had_last_turns(day, tried, result) and losses(result) <= losses(tried)
  claim every timing in result {
    if timing.is_lost { is_beyond_saving(day, result, timing.batch) }
  }

  saved = tried.filter(timing => not timing.is_lost)
  lost = tried.filter(timing => timing.is_lost)
  proof lost_take_nothing(tried)
  prove is_permutation(saved + lost, tried)
  prove is_what_is_left(day, (saved + lost).map(timing => timing.batch))
  if lost.is_empty() { return saved }

  prove every i, timing in tried {
    if timing.is_lost and timing.batch.is_in_cooler() { is_beyond_saving(day, saved, timing.batch) }
  } by {
    prefix_takes_less(tried, i)
    cooled_stays_lost(day, tried[..i], timing)
    stays_beyond_saving(day, tried[..i], saved, timing.batch)
  }

  var diary = diary_of(day, saved), timings = copy saved
  for turn, lost_timing in lost {
    invariant timings.map(timing => timing.batch)
      == (saved + lost[..turn]).map(timing => timing.batch)
    invariant timings[..saved.size] == saved and takes_no_more(saved, timings)
    invariant diary.counts(day, timings) and diary.open_places == cooler_capacity(day)
    invariant keeps_all_limits(day, timings) and losses(timings) <= turn
    invariant every i in saved.size..timings.size {
      timings[i].is_lost or is_soonest_fit(day, timings[..i], timings[i])
    }

    invariant every timing in timings {
      if timing.is_lost { is_beyond_saving(day, timings, timing.batch) }
    }

    batch = lost_timing.batch
    timing = diary.find_last_turn(day, batch, proof_only(timings)) else lost_timing
    prove if batch.is_in_cooler() { is_beyond_saving(day, timings, batch) } by {
      stays_beyond_saving(day, saved, timings, batch)
    }

    proof adding_a_turn(day, timings, timing)
    diary.enter(proof_only(day), timing, proof_only(timings))
    timings.push(timing)
  }

  timings
}

// Finds the soonest load that a lost batch can reach within its tolerance.
fn Diary.find_last_turn(self, day: Plan, batch: Batch, others: ProofOnly<List<Timing>>) -> Timing? {
  proved require @counts(day, others) and @open_places == cooler_capacity(day)
  proved require day.batches.has(batch)
  claim if result is some(timing) {
    timing.batch == batch and is_soonest_fit(day, others, timing)
  }

  claim if result is none and batch.stage is :mixed(_) { is_beyond_saving(day, others, batch) }

  // A batch that's in the cooler would have overproofed by its first chance, and has no sooner one.
  :mixed(mix) = batch.stage else return none
  dough = batch.dough
  var load = @first_chance(day, dough, ready_at(day, batch), others)
  proof fitting_loads_have_room(day, others, batch)

  // With no tolerance, a stay only suits some loads. This stops at the first of them that has a
  // deck and a cart, or once the batch would have overproofed even if it had always been cooled.
  if day.cooler is some(Cooler { slowdown, .. }) {
    longest_wait = (dough.proof + dough.tolerance) * slowdown
    while load - mix <= longest_wait {
      invariant fits_no_sooner(day, others, batch, load)
      decreases longest_wait + 1 + mix - load

      next = mix + proofing.next_reachable(dough, load - mix, slowdown)
      if next == load { break }
      load = @first_chance(day, dough, next, others)
    }
  }

  // If no stay gets it to this load, none gets it to a later one, since that would begin no later.
  @keep(day, batch, mix, load)
}
