// Gives each lost batch one more turn, once the others have all chosen. It may have been lost for a
// place in the cooler that turned out to be free, or because only a later load suits it.
part of schedule

// The batches that `tried` saved keep their times and their order, and the rest come after them.
fn give_last_turns(day: Plan, tried: [Timing]) -> List<Timing> {
  proved require is_what_is_left(day, tried.map(timing => timing.batch)) and is_sound(day, tried)
  claim is_what_is_left(day, result.map(timing => timing.batch)) and is_workable(day, result)
  claim has_had_last_turns(day, tried, result) and losses(result) <= losses(tried)
  claim every timing in result {
    if timing.is_lost { is_beyond_saving(day, result, timing.batch) }
  }

  var timings = tried.filter(timing => not timing.is_lost)
  if timings.size == tried.size { return timings }

  var diary = diary_of(day, timings)
  for lost in tried.filter(timing => timing.is_lost) {
    timing = diary.find_last_turn(day, lost.batch, proof_only(timings)) else lost
    diary.enter(proof_only(day), timing, proof_only(timings))
    timings.push(timing)
  }

  timings
}

// Every batch has chosen, so no place in the cooler is held back.
fn diary_of(day: Plan, timings: [Timing]) -> Diary {
  claim result.counts(day, timings) and result.cooler_places == cooler_places(day)

  var diary = Diary(day, day.cooler?.places else 0)
  for done, timing in timings {
    invariant diary.counts(day, timings[..done]) and diary.cooler_places == cooler_places(day)

    diary.enter(proof_only(day), timing, proof_only(timings[..done]))
  }

  diary
}

// Finds the soonest load that a lost batch can reach within its tolerance.
fn Diary.find_last_turn(self, day: Plan, batch: Batch, others: ProofOnly<List<Timing>>) -> Timing? {
  proved require @counts(day, others) and @cooler_places == cooler_places(day)
  proved require day.batches.has(batch)
  claim if result is some(timing) {
    timing.batch == batch and is_soonest_fit(day, others, timing)
  }

  // A batch that's in the cooler would have overproofed by its first chance, and has no sooner one.
  :mixed(mix) = batch.stage else return none
  slowdown = try day.cooler?.slowdown
  last = mix + (batch.dough.proof + batch.dough.tolerance) * slowdown
  var earliest = ready_at(day, batch)
  while earliest <= last {
    load = @first_chance(day, batch.dough, earliest)
    earliest = mix + proofing.next_reachable(batch.dough, load - mix, slowdown)

    // If there's no stay for this load, there's none for a later one, which would begin no later.
    if earliest == load { return @keep(day, batch, mix, load) }
  }

  none
}
