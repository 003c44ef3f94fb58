// What the scheduler claims of a schedule. These speak only of the plan and the schedule, and share
// no helper with the code that they judge.
part of schedule

// ---- One batch's times ----

spec fn now_of(day: Plan) -> Int { day.now else 0 }

// The timeline calls for this batch to be loaded.
spec fn is_to_load(timing: Timing) -> Bool {
  not timing.is_lost and timing.batch.stage is not :loaded(_)
}

spec fn timing_of(booking: Booking) -> Timing {
  Timing { batch: booking.batch, mix: booking.mix, stay: booking.stay, load: booking.load }
}

// What's recorded stands. Nothing is called for before now, and no mix earlier than was asked.
spec fn follows_record(day: Plan, timing: Timing) -> Bool {
  now = now_of(day)
  match timing.batch.stage {
    :unmixed => not timing.is_lost and timing.load > timing.mix >= max(timing.batch.mix, now)
    :mixed(mix) => timing.mix == mix and timing.load >= now and (timing.stay?.start else now) >= now
    :cooled(mix, stay) => timing.mix == mix and timing.stay == stay and timing.load >= now
    :loaded(load) => not timing.is_lost and timing.load == load.minute and timing.stay is none
    :done => false
  }
}

// The batch is neither underproofed nor overproofed at its load.
spec fn is_properly_proofed(day: Plan, timing: Timing) -> Bool {
  dough = timing.batch.dough
  match timing.stay {
    none => dough.proof <= timing.load - timing.mix <= dough.proof + dough.tolerance
    some(stay) => timing.mix <= stay.start <= timing.load
      and day.cooler?.slowdown == stay.slowdown
      and would_proof(timing, timing.mix, stay.start, stay.slowdown)
  }
}

// Mixed at `mix`, and in the cooler from `start` until its load, it would be properly proofed.
spec fn would_proof(timing: Timing, mix: Int, start: Int, slowdown: Int) -> Bool {
  proofing.is_within_tolerance(timing.batch.dough, start - mix, timing.load - start, slowdown)
}

// ---- Room in the cooler ----

spec fn cooler_capacity(day: Plan) -> Int { day.cooler?.places else 0 }

// The places in the cooler, less those of the batches that are in it and have yet to choose.
spec fn open_places(day: Plan, earlier: [Timing]) -> Int {
  cooler_capacity(day)
    - day.batches.count(batch => batch.stage is :cooled(_, _))
    + earlier.count(timing => timing.batch.stage is :cooled(_, _))
}

spec fn is_cooling(timing: Timing, minute: Int) -> Bool {
  not timing.is_lost and timing.stay is some(stay) and stay.start <= minute < timing.load
}

spec fn count_cooling(timings: [Timing], minute: Int) -> Int {
  timings.count(timing => is_cooling(timing, minute))
}

spec fn is_staying(booking: Booking, minute: Int) -> Bool { is_cooling(timing_of(booking), minute) }

spec fn count_stays(bookings: [Booking], minute: Int) -> Int {
  bookings.count(booking => is_staying(booking, minute))
}

// ---- Room in the oven ----

spec fn is_baking(timing: Timing, minute: Int) -> Bool {
  is_to_load(timing) and timing.load <= minute < timing.load + timing.batch.dough.bake
}

spec fn count_baking(timings: [Timing], minute: Int) -> Int {
  timings.count(timing => is_baking(timing, minute))
}

spec fn count_baking_at(timings: [Timing], temperature: Int, minute: Int) -> Int {
  timings.count(timing => {
    timing.batch.dough.temperature == temperature and is_baking(timing, minute)
  })
}

// The batch is recorded as loaded on this deck, and its bake hasn't ended.
spec fn has_deck(batch: Batch, deck: Int, minute: Int) -> Bool {
  batch.stage is :loaded(load) and load.deck == deck and minute < load.minute + batch.dough.bake
}

spec fn has_cart(batch: Batch, cart: Int, minute: Int) -> Bool {
  batch.stage is :loaded(load) and load.cart == cart and minute < load.minute + batch.dough.bake
}

// The deck is down, or still has a recorded bake in it.
spec fn is_deck_out(day: Plan, deck: Int, minute: Int) -> Bool {
  (0 <= deck < day.decks.size and minute < day.decks[deck].down_until)
    or any batch in day.batches { has_deck(batch, deck, minute) }
}

spec fn is_cart_out(day: Plan, cart: Int, minute: Int) -> Bool {
  any batch in day.batches { has_cart(batch, cart, minute) }
}

spec fn count_decks_at(day: Plan, temperature: Int) -> Int {
  day.decks.count(deck => deck.temperature == temperature)
}

spec fn count_decks_out(day: Plan, temperature: Int, minute: Int) -> Int {
  range_list(0, day.decks.size).count(deck => {
    day.decks.get(deck)?.temperature == temperature
      and minute >= 0
      and is_deck_out(day, deck, minute)
  })
}

spec fn count_carts_out(day: Plan, minute: Int) -> Int {
  range_list(0, day.carts).count(cart => minute >= 0 and is_cart_out(day, cart, minute))
}

// The decks that are out, and those that `timings` need.
spec fn decks_taken(day: Plan, timings: [Timing], temperature: Int, minute: Int) -> Int {
  count_decks_out(day, temperature, minute) + count_baking_at(timings, temperature, minute)
}

spec fn carts_taken(day: Plan, timings: [Timing], minute: Int) -> Int {
  count_carts_out(day, minute) + count_baking(timings, minute)
}

// After the `earlier` batches, no cart is left in this minute, or no deck at this temperature.
spec fn is_full(day: Plan, earlier: [Timing], temperature: Int, minute: Int) -> Bool {
  carts_taken(day, earlier, minute) >= day.carts
    or decks_taken(day, earlier, temperature, minute) >= count_decks_at(day, temperature)
}

spec fn has_room_to_bake(day: Plan, earlier: [Timing], dough: Dough, load: Int) -> Bool {
  every minute in load..load + dough.bake { not is_full(day, earlier, dough.temperature, minute) }
}

// No minute needs more carts, or more decks at one temperature, than the bakery has.
spec fn is_never_overbooked(day: Plan, timings: [Timing]) -> Bool {
  (every minute: Int { carts_taken(day, timings, minute) <= day.carts })
    and every temperature: Int, minute: Int {
      decks_taken(day, timings, temperature, minute) <= count_decks_at(day, temperature)
    }
}

// ---- What every schedule keeps to ----

// It has each of the plan's batches once, apart from those that are done.
spec fn is_what_is_left(day: Plan, batches: [Batch]) -> Bool {
  is_permutation(batches, day.batches.filter(batch => batch.stage is not :done))
}

// What's recorded of this batch stands, and any load that's called for is properly proofed.
spec fn keeps_record_and_proof(day: Plan, booking: Booking) -> Bool {
  timing = timing_of(booking)
  follows_record(day, timing) and if is_to_load(timing) { is_properly_proofed(day, timing) }
}

// That holds for every batch, and the cooler is never overfull. This is all that slack could spoil.
spec fn keeps_records_proofs_and_cooler(day: Plan, bookings: [Booking]) -> Bool {
  (every booking in bookings { keeps_record_and_proof(day, booking) })
    and every minute: Int { count_stays(bookings, minute) <= cooler_capacity(day) }
}

// The same holds of these timings, and there are enough decks and carts for them too.
spec fn keeps_all_limits(day: Plan, timings: [Timing]) -> Bool {
  (every timing in timings { follows_record(day, timing) })
    and (every timing in timings {
      if is_to_load(timing) { is_properly_proofed(day, timing) }
    })
    and is_never_overbooked(day, timings)
    and every minute: Int { count_cooling(timings, minute) <= cooler_capacity(day) }
}

// ---- What a batch chooses on its turn ----

// By this minute its proof can have reached its minimum, if it's mixed as soon as it may be.
spec fn is_ready(day: Plan, batch: Batch, minute: Int) -> Bool {
  proof = batch.dough.proof
  minute >= now_of(day) and match batch.stage {
    :unmixed => minute - max(batch.mix, now_of(day)) >= proof
    :mixed(mix) => minute - mix >= proof
    :cooled(mix, stay) =>
      (stay.start - mix) * stay.slowdown + minute - stay.start >= proof * stay.slowdown
    :loaded(_) | :done => false
  }
}

// The batch is ready at `load`, and its bake has room. Any sooner bake would run into a minute
// that's full, whichever decks and carts the others had.
spec fn is_first_chance(day: Plan, earlier: [Timing], batch: Batch, load: Int) -> Bool {
  dough = batch.dough
  is_ready(day, batch, load)
    and (every minute: Int {
      if load <= minute < load + dough.bake { not is_full(day, earlier, dough.temperature, minute) }
    })
    and every sooner in now_of(day)..load {
      if is_ready(day, batch, sooner) {
        any minute in sooner..sooner + dough.bake {
          is_full(day, earlier, dough.temperature, minute)
        }
      }
    }
}

spec fn can_wait(timing: Timing, mix: Int) -> Bool {
  timing.load <= mix + timing.batch.dough.proof + timing.batch.dough.tolerance
}

// Mixed at `mix`, it would overproof before its load, and no stay from now on that there's room for
// would prevent that.
spec fn cannot_be_kept(day: Plan, earlier: [Timing], timing: Timing, mix: Int) -> Bool {
  not can_wait(timing, mix)
    and if day.cooler is some(cooler) {
      every start in max(mix, now_of(day))..timing.load {
        if would_proof(timing, mix, start, cooler.slowdown) {
          any minute in start..timing.load {
            count_cooling(earlier, minute) >= open_places(day, earlier)
          }
        }
      }
    }
}

// It's mixed at `mix`. It's only cooled if it can't wait, and then no longer than it needs.
spec fn is_kept(timing: Timing, mix: Int) -> Bool {
  not timing.is_lost
    and timing.mix == mix
    and if timing.stay is some(stay) {
      not can_wait(timing, mix) and every later in stay.start + 1..timing.load {
        not would_proof(timing, mix, later, stay.slowdown)
      }
    }
}

spec fn is_just_in_time(timing: Timing) -> Bool {
  timing.stay is none and timing.mix + timing.batch.dough.proof == timing.load
}

// A mix is only moved, and a batch is only lost, if nothing else gets it to its load.
spec fn is_least_disturbed(day: Plan, earlier: [Timing], timing: Timing) -> Bool {
  asked = timing.batch.mix
  match timing.batch.stage {
    :unmixed if asked < now_of(day) => is_just_in_time(timing)
    :unmixed => is_kept(timing, asked)
      or (is_just_in_time(timing) and cannot_be_kept(day, earlier, timing, asked))
    :mixed(mix) =>
      is_kept(timing, mix) or (timing.is_lost and cannot_be_kept(day, earlier, timing, mix))
    :cooled(mix, stay) => timing.is_lost != would_proof(timing, mix, stay.start, stay.slowdown)
    :loaded(_) | :done => false
  }
}

// The batch makes the best of what's left by the `earlier` ones.
spec fn is_best_choice(day: Plan, earlier: [Timing], timing: Timing) -> Bool {
  timing.batch.stage is :loaded(_)
    or (is_first_chance(day, earlier, timing.batch, timing.load)
      and is_least_disturbed(day, earlier, timing))
}

// All the limits are kept, and each batch made its best choice in its turn. This holds of every
// try, but not after the last turns, which take later loads.
spec fn chooses_best_within_limits(day: Plan, timings: [Timing]) -> Bool {
  keeps_all_limits(day, timings)
    and every i, timing in timings { is_best_choice(day, timings[..i], timing) }
}

// ---- The orders of choice ----

spec fn losses(timings: [Timing]) -> Int { timings.count(timing => timing.is_lost) }

spec fn deadline(batch: Batch) -> Int { batch.mix + batch.dough.proof + batch.dough.tolerance }

spec fn recorded_mix(batch: Batch) -> Size? {
  if batch.stage is :mixed(mix) | :cooled(mix, _) { mix } else { none }
}

// They're the ten latest of the mixed and cooled batches' different mix times, or all if there are
// fewer, with the latest first.
spec fn are_latest_mixes(day: Plan, mixes: [Size]) -> Bool {
  mixes.size <= 10
    and (every j in 0..mixes.size {
      every i in 0..j { mixes[i] > mixes[j] }
    })
    and (every mix in mixes {
      any batch in day.batches { recorded_mix(batch) == mix }
    })
    and every batch in day.batches {
      if recorded_mix(batch) is some(mix) {
        mixes.has(mix) or (mixes.size == 10 and mix < mixes[9])
      }
    }
}

// A batch that was mixed at one of `recent` has none, like one that's unmixed.
spec fn recorded_deadline(batch: Batch, recent: [Size]) -> Int? {
  if recorded_mix(batch) is some(mix) and not recent.has(mix) {
    mix + batch.dough.proof + batch.dough.tolerance
  } else {
    none
  }
}

// On a try after the first, `a` may choose before `b`.
spec fn may_be_rescued_before(a: Batch, b: Batch, recent: [Size]) -> Bool {
  match (recorded_deadline(a, recent), recorded_deadline(b, recent)) {
    (some(first), some(second)) => first <= second
    (some(_), none) => true
    (none, some(_)) => false
    (none, none) => deadline(a) <= deadline(b)
  }
}

spec fn may_choose_before(a: Batch, b: Batch, order: ChoiceOrder) -> Bool {
  match order {
    :usual => deadline(a) <= deadline(b)
    :rescue(recent) => may_be_rescued_before(a, b, recent)
  }
}

// ---- Last turns ----

// These times get the batch to its load properly proofed, with only the decks, carts and room in
// the cooler that the `others` have left. A batch that's in the cooler already needs no more room.
spec fn fits_among(day: Plan, others: [Timing], timing: Timing) -> Bool {
  is_to_load(timing)
    and follows_record(day, timing)
    and is_properly_proofed(day, timing)
    and (every minute: Int {
      if is_baking(timing, minute) {
        not is_full(day, others, timing.batch.dough.temperature, minute)
      }
    })
    and every minute: Int {
      if is_cooling(timing, minute) and timing.batch.stage is not :cooled(_, _) {
        count_cooling(others, minute) < cooler_capacity(day)
      }
    }
}

spec fn is_beyond_saving(day: Plan, others: [Timing], batch: Batch) -> Bool {
  every timing: Timing {
    if timing.batch == batch { not fits_among(day, others, timing) }
  }
}

spec fn fits_no_sooner(day: Plan, others: [Timing], batch: Batch, load: Int) -> Bool {
  every timing: Timing {
    if timing.batch == batch and fits_among(day, others, timing) { timing.load >= load }
  }
}

// No sooner load fits among the `others`, and any stay is no longer than it needs to be.
spec fn is_soonest_fit(day: Plan, others: [Timing], timing: Timing) -> Bool {
  fits_among(day, others, timing)
    and fits_no_sooner(day, others, timing.batch, timing.load)
    and is_kept(timing, timing.mix)
}

// Those that `tried` saved come first, as they were. Those that it lost follow in their order, and
// each that's now saved has the soonest load that all those before it have left.
spec fn has_had_last_turns(day: Plan, tried: [Timing], timings: [Timing]) -> Bool {
  saved = tried.filter(timing => not timing.is_lost)
  lost = tried.filter(timing => timing.is_lost)
  timings.map(timing => timing.batch) == (saved + lost).map(timing => timing.batch)
    and timings[..saved.size] == saved
    and every i in saved.size..timings.size {
      timings[i].is_lost or is_soonest_fit(day, timings[..i], timings[i])
    }
}

// ---- Which deck and cart a batch gets ----

// The bakery has this deck, it's set to the dough's temperature, and it's not out at the load.
spec fn can_take(day: Plan, deck: Int, timing: Timing) -> Bool {
  0 <= deck < day.decks.size
    and day.decks[deck].temperature == timing.batch.dough.temperature
    and not is_deck_out(day, deck, timing.load)
}

// A batch that's in the oven has what's recorded, and any other gets what it can use.
spec fn fits_bakery(day: Plan, booking: Booking) -> Bool {
  if booking.batch.stage is :loaded(load) {
    booking.deck == load.deck and booking.cart == load.cart
  } else {
    can_take(day, booking.deck, timing_of(booking))
      and booking.cart < day.carts
      and not is_cart_out(day, booking.cart, booking.load)
  }
}

spec fn bake_together(a: Timing, b: Timing) -> Bool {
  is_to_load(a)
    and is_to_load(b)
    and a.load < b.load + b.batch.dough.bake
    and b.load < a.load + a.batch.dough.bake
}

// The two are never sent to the same deck or the same cart at one time. `fits_bakery` keeps them
// away from the batches that are in the oven already.
spec fn never_meet(a: Booking, b: Booking) -> Bool {
  not bake_together(timing_of(a), timing_of(b)) or (a.deck != b.deck and a.cart != b.cart)
}

// At its load, every suitable deck before its own and every lower cart is out, or has another
// batch.
spec fn has_first_free_pair(day: Plan, bookings: [Booking], booking: Booking) -> Bool {
  (every deck in 0..booking.deck {
    if can_take(day, deck, timing_of(booking)) {
      any other in bookings {
        other.deck == deck and is_baking(timing_of(other), booking.load)
      }
    }
  })
    and every cart in 0..booking.cart {
      if not is_cart_out(day, cart, booking.load) {
        any other in bookings {
          other.cart == cart and is_baking(timing_of(other), booking.load)
        }
      }
    }
}

spec fn is_well_equipped(day: Plan, bookings: [Booking]) -> Bool {
  (every booking in bookings { fits_bakery(day, booking) })
    and (every j in 0..bookings.size {
      every i in 0..j { never_meet(bookings[i], bookings[j]) }
    })
    and every booking in bookings {
      booking.batch.stage is :loaded(_) or has_first_free_pair(day, bookings, booking)
    }
}

// ---- Slack ----

spec fn slack_of(day: Plan) -> Int { day.cooler?.slack else 0 }

// The minute of the batch's "move to the cooler" line, if it has one.
spec fn called_move(booking: Booking) -> Int? {
  if booking.batch.stage is :cooled(_, _) { none } else { booking.stay?.start }
}

// Nothing has changed, but that a move that's called for may be sooner by up to the slack.
spec fn is_only_sooner(day: Plan, settled: Booking, eased: Booking) -> Bool {
  match called_move(settled) {
    none => eased == settled
    some(latest) => eased == Booking { ..settled, stay: eased.stay }
      and eased.stay is some(stay)
      and latest - slack_of(day) <= stay.start <= latest
  }
}

// A move at `start` would take more than the slack, be before the mix or now, or spoil the proof.
spec fn is_ruled_out(day: Plan, settled: Booking, start: Int) -> Bool {
  settled.stay is some(stay)
    and (start < stay.start - slack_of(day)
      or start < max(settled.mix, now_of(day))
      or not would_proof(timing_of(settled), settled.mix, start, stay.slowdown))
}

// Its move couldn't be a minute sooner. The `earlier` batches have had their slack, and the `rest`,
// of which it's the first, are as they were settled.
spec fn has_all_it_can(day: Plan, earlier: [Booking], rest: [Booking], eased: Booking) -> Bool {
  if called_move(eased) is some(start) {
    rest.first() is some(settled)
      and (is_ruled_out(day, settled, start - 1)
        or count_stays(earlier, start - 1) + count_stays(rest, start - 1) >= cooler_capacity(day))
  }
}

// In the order that they chose, each batch gets as much of the slack as it can have.
spec fn has_slack(day: Plan, settled: [Booking], eased: [Booking]) -> Bool {
  eased.size == settled.size and every i, booking in eased {
    is_only_sooner(day, settled[i], booking)
      and has_all_it_can(day, eased[..i], settled[i..], booking)
  }
}
