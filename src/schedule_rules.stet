// What `choose_times` and `book_day` claim of a schedule. These speak only of the plan and the
// schedule, and share no helper with the code that they judge.
part of schedule

// The batch is mixed no earlier than was asked, and is neither underproofed nor overproofed.
spec fn is_well_timed(day: Plan, timing: Timing) -> Bool {
  dough = timing.batch.dough
  timing.mix >= timing.batch.mix and match timing.stay {
    none => dough.proof <= timing.load - timing.mix <= dough.proof + dough.tolerance
    some(stay) => timing.mix <= stay.start < timing.load
      and day.cooler?.slowdown == stay.slowdown
      and proofing.is_within_tolerance(
        dough,
        stay.start - timing.mix,
        timing.load - stay.start,
        stay.slowdown,
      )
  }
}

spec fn is_cooling(timing: Timing, minute: Int) -> Bool {
  timing.stay is some(stay) and stay.start <= minute < timing.load
}

spec fn count_cooling(timings: [Timing], minute: Int) -> Int {
  timings.count(timing => is_cooling(timing, minute))
}

spec fn cooler_places(day: Plan) -> Int { day.cooler?.places else 0 }

spec fn deadline(batch: Batch) -> Int { batch.mix + batch.dough.proof + batch.dough.tolerance }

spec fn is_baking(timing: Timing, minute: Int) -> Bool {
  timing.load <= minute < timing.load + timing.batch.dough.bake
}

spec fn count_baking(timings: [Timing], minute: Int) -> Int {
  timings.count(timing => is_baking(timing, minute))
}

spec fn count_baking_at(timings: [Timing], temperature: Int, minute: Int) -> Int {
  timings.count(timing => {
    timing.batch.dough.temperature == temperature and is_baking(timing, minute)
  })
}

spec fn count_decks_at(day: Plan, temperature: Int) -> Int {
  day.decks.count(deck => deck.temperature == temperature)
}

// The `earlier` batches need all the carts in this minute, or all the decks at this temperature.
spec fn is_full(day: Plan, earlier: [Timing], temperature: Int, minute: Int) -> Bool {
  count_baking(earlier, minute) >= day.carts
    or count_baking_at(earlier, temperature, minute) >= count_decks_at(day, temperature)
}

// No minute needs more carts, decks at one temperature or room in the cooler than the bakery has.
spec fn is_never_overbooked(day: Plan, timings: [Timing]) -> Bool {
  (every minute: Int { count_baking(timings, minute) <= day.carts })
    and (every minute: Int { count_cooling(timings, minute) <= cooler_places(day) })
    and every temperature: Int, minute: Int {
      count_baking_at(timings, temperature, minute) <= count_decks_at(day, temperature)
    }
}

// Any sooner bake would run into a minute that's full, whichever decks and carts the others had.
spec fn waits_only_for_room(day: Plan, earlier: [Timing], timing: Timing) -> Bool {
  Batch { dough, mix, .. } = timing.batch
  every sooner in mix + dough.proof..timing.load {
    any minute in sooner..sooner + dough.bake { is_full(day, earlier, dough.temperature, minute) }
  }
}

// Mixed on time, and in the cooler from `start` until its load, it would be properly proofed.
spec fn would_proof(timing: Timing, start: Int, slowdown: Int) -> Bool {
  Batch { dough, mix, .. } = timing.batch
  proofing.is_within_tolerance(dough, start - mix, timing.load - start, slowdown)
}

// No stay that the `earlier` batches left room for would keep it until its load.
spec fn cooler_cannot_help(day: Plan, earlier: [Timing], timing: Timing) -> Bool {
  if day.cooler is some(cooler) {
    every start in timing.batch.mix..timing.load {
      if would_proof(timing, start, cooler.slowdown) {
        any minute in start..timing.load { count_cooling(earlier, minute) >= cooler.places }
      }
    }
  }
}

// It's only cooled if it can't wait, and then no longer than it needs. It's only pushed back if the
// cooler can't help either, and then its proof ends just at its load.
spec fn is_least_disturbed(day: Plan, earlier: [Timing], timing: Timing) -> Bool {
  Batch { dough, mix, .. } = timing.batch
  can_wait = timing.load <= deadline(timing.batch)
  match timing.stay {
    some(stay) => not can_wait
      and timing.mix == mix
      and every later in stay.start + 1..timing.load {
        not would_proof(timing, later, stay.slowdown)
      }
    none => timing.mix == mix
      or (not can_wait
        and cooler_cannot_help(day, earlier, timing)
        and timing.mix + dough.proof == timing.load)
  }
}

spec fn timing_of(booking: Booking) -> Timing {
  Timing { batch: booking.batch, mix: booking.mix, stay: booking.stay, load: booking.load }
}

// The bakery has what's booked, and the deck is set to the dough's temperature.
spec fn fits_bakery(day: Plan, booking: Booking) -> Bool {
  booking.deck < day.decks.size
    and day.decks[booking.deck].temperature == booking.batch.dough.temperature
    and booking.cart < day.carts
}

// The two never have the same deck or the same cart at one time.
spec fn never_meet(a: Booking, b: Booking) -> Bool {
  bake_apart = a.load + a.batch.dough.bake <= b.load or b.load + b.batch.dough.bake <= a.load
  bake_apart or (a.deck != b.deck and a.cart != b.cart)
}

// At its load, other batches have every suitable deck before its own, and every lower cart.
spec fn has_first_free_pair(day: Plan, bookings: [Booking], booking: Booking) -> Bool {
  (every index, deck in day.decks {
    if index < booking.deck and deck.temperature == booking.batch.dough.temperature {
      any other in bookings {
        other.deck == index and is_baking(timing_of(other), booking.load)
      }
    }
  })
    and every cart in 0..booking.cart {
      any other in bookings {
        other.cart == cart and is_baking(timing_of(other), booking.load)
      }
    }
}
