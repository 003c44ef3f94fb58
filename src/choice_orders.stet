// Lets the batches choose their times in one order after another, and keeps the best try.
part of schedule

// How many orders may be tried after the second.
const max_extra_tries = 10

// An order in which the batches choose. In the usual one, the batch whose tolerance would run out
// first goes first. A rescue puts the mixed dough ahead of the rest, apart from any that was mixed
// at one of `recent`, which stays where it was before its mix was recorded.
type ChoiceOrder = usual | rescue(recent: List<Size>)

// Tries the orders until one loses no batch. The earliest try that loses fewest is kept.
fn choose_times(day: Plan) -> List<Timing> {
  claim is_what_is_left(day, result.map(timing => timing.batch))
  claim chooses_best_within_limits(day, result)
  claim losses(result) <= min(losses(try_order(day, :usual)), losses(try_order(day, :rescue([]))))

  spec all_orders = orders_to_try(day)
  claim any kept in 0..all_orders.size {
    result == try_order(day, all_orders[kept]) and every other in 0..all_orders.size {
      losses(result) + Int(other < kept) <= losses(try_order(day, all_orders[other]))
    }
  }

  orders = orders_to_try(day)
  var best = try_order(day, orders[0])
  spec var chosen = 0
  for next in 1..orders.size {
    invariant 0 <= chosen < next and best == try_order(day, orders[chosen])
    invariant every other in 0..next {
      losses(best) + Int(other < chosen) <= losses(try_order(day, orders[other]))
    }

    if count_lost(best) == 0 { break }
    timings = try_order(day, orders[next])
    if count_lost(timings) < count_lost(best) {
      best = timings
      spec chosen = next
    }
  }

  best
}

fn count_lost(timings: [Timing]) -> Int { timings.count(timing => timing.is_lost) }

// The usual order, then a rescue of all the mixed dough, and then rescues that each leave out the
// batches of one more mix time.
fn orders_to_try(day: Plan) -> List<ChoiceOrder> {
  spec mixes = latest_mixes(day)
  claim result.size == 2 + mixes.size and result[0] == :usual
  claim every i in 1..result.size { result[i] == :rescue(mixes[..i - 1]) }

  latest = latest_mixes(day)
  var orders: List<ChoiceOrder> = [:usual]
  for count in 0..latest.size + 1 { orders.push(:rescue(copy latest[..count])) }
  orders
}

// The times at which the mixed and cooled batches were mixed, latest first, one for each extra try.
fn latest_mixes(day: Plan) -> List<Size> {
  claim are_latest_mixes(day, result)

  var mixes = day.batches.filter_map(batch => batch.proofing_since()).sorted()
  prove every mix in mixes {
    any batch in day.batches { recorded_mix(batch) == mix }
  }

  mixes.dedup()
  latest = mixes.last_items(max_extra_tries).reversed()
  prove every i, mix in mixes {
    age = mixes.size - 1 - i
    if age < max_extra_tries { latest[age] == mix } else { mix < latest[max_extra_tries - 1] }
  }

  latest
}

fn try_order(day: Plan, order: ChoiceOrder) -> List<Timing> {
  claim every j in 0..result.size {
    every i in 0..j { may_choose_before(result[i].batch, result[j].batch, order) }
  }

  match order {
    :usual => take_turns(day, usual_order(day))
    :rescue(recent) => take_turns(day, rescue_order(day, recent))
  }
}

fn usual_order(day: Plan) -> List<Batch> {
  claim is_what_is_left(day, result)
  claim every j in 0..result.size {
    every i in 0..j { deadline(result[i]) <= deadline(result[j]) }
  }

  day.batches.filter(batch => batch.stage is not :done).sorted_by(last_load)
}

// The last minute at which a batch can be loaded, if it's mixed on time and left to proof.
fn last_load(batch: Batch) -> Int { batch.mix + batch.dough.proof + batch.dough.tolerance }

fn rescue_order(day: Plan, recent: [Size]) -> List<Batch> {
  claim is_what_is_left(day, result)
  claim every j in 0..result.size {
    every i in 0..j { may_be_rescued_before(result[i], result[j], recent) }
  }

  day.batches
    .filter(batch => batch.stage is not :done)
    .sorted_by(batch => rescue_rank(batch, recent))
}

fn rescue_rank(batch: Batch, recent: [Size]) -> (Int, Int) {
  if batch.proofing_since() is some(mix) and not recent.has(mix) {
    (0, mix + batch.dough.proof + batch.dough.tolerance)
  } else {
    (1, last_load(batch))
  }
}

// Each batch in `queue` makes the best of what's left by those before it.
fn take_turns(day: Plan, queue: [Batch]) -> List<Timing> {
  proved require is_what_is_left(day, queue)
  claim result.map(timing => timing.batch) == queue
  claim chooses_best_within_limits(day, result)

  // However the cooler is reckoned, it never gets a batch into the oven sooner.
  claim every timing in result {
    if is_to_load(timing) { timing.load >= timing.mix + timing.batch.dough.proof }
  }

  var diary = Diary(day), timings = List<Timing>()
  diary.hold_back_places(day)
  for turn, batch in queue {
    invariant timings.map(timing => timing.batch) == queue[..turn]
    invariant diary.counts(day, timings) and diary.open_places == open_places(day, timings)
    invariant every timing in timings { follows_record(day, timing) }
    invariant every timing in timings {
      if is_to_load(timing) { is_properly_proofed(day, timing) }
    }

    invariant is_never_overbooked(day, timings)
    invariant every minute: Int { count_cooling(timings, minute) <= open_places(day, timings) }
    invariant every i, timing in timings { is_best_choice(day, timings[..i], timing) }

    // The diary has counted this batch from the start. It only takes a turn to keep its place in
    // the timeline.
    if batch.stage is :loaded(load) {
      timings.push(Timing { batch, mix: batch.mix, stay: none, load: load.minute })
      continue
    }

    timing = diary.find_timing(day, batch, proof_only(timings))
    diary.enter(proof_only(day), timing, proof_only(timings))
    diary.reopen_place_of(batch)
    timings.push(timing)
  }

  timings
}
