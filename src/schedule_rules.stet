// What `book_day` claims of a schedule. These speak only of the plan and the bookings, and share no
// helper with the code that they judge.
part of schedule

// The batch is mixed no earlier than was asked, and is neither underproofed nor overproofed.
spec fn is_well_timed(booking: Booking) -> Bool {
  dough = booking.batch.dough
  booking.mix >= booking.batch.mix and match booking.stay {
    none => dough.proof <= booking.load - booking.mix <= dough.proof + dough.tolerance
    some(stay) => booking.mix <= stay.start < booking.load
      and proofing.is_within_tolerance(
        dough,
        stay.start - booking.mix,
        booking.load - stay.start,
        stay.slowdown,
      )
  }
}

// The bakery has what's booked, and the deck is set to the dough's temperature.
spec fn fits_bakery(day: Plan, booking: Booking) -> Bool {
  booking.deck < day.decks.size
    and day.decks[booking.deck].temperature == booking.batch.dough.temperature
    and booking.cart < day.carts
    and if booking.stay is some(stay) {
      day.cooler is some(cooler) and stay.slowdown == cooler.slowdown
    }
}

// The two never have the same deck or the same cart at one time.
spec fn never_meet(a: Booking, b: Booking) -> Bool {
  bake_apart = a.load + a.batch.dough.bake <= b.load or b.load + b.batch.dough.bake <= a.load
  bake_apart or (a.deck != b.deck and a.cart != b.cart)
}

spec fn is_cooling(booking: Booking, minute: Int) -> Bool {
  booking.stay is some(stay) and stay.start <= minute < booking.load
}

spec fn count_cooling(bookings: [Booking], minute: Int) -> Int {
  bookings.count(booking => is_cooling(booking, minute))
}

spec fn cooler_places(day: Plan) -> Int { day.cooler?.places else 0 }

spec fn deadline(batch: Batch) -> Int { batch.mix + batch.dough.proof + batch.dough.tolerance }

spec fn bakes_during(booking: Booking, start: Int, end: Int) -> Bool {
  booking.load < end and start < booking.load + booking.batch.dough.bake
}

spec fn is_deck_taken(earlier: [Booking], deck: Int, start: Int, end: Int) -> Bool {
  any booking in earlier { booking.deck == deck and bakes_during(booking, start, end) }
}

spec fn is_cart_taken(earlier: [Booking], cart: Int, start: Int, end: Int) -> Bool {
  any booking in earlier { booking.cart == cart and bakes_during(booking, start, end) }
}

// Of the first `count` decks, the `earlier` bookings leave none for a bake of `dough` from `load`.
spec fn lacks_deck(day: Plan, earlier: [Booking], dough: Dough, load: Int, count: Int) -> Bool {
  every index, deck in day.decks {
    if index < count and deck.temperature == dough.temperature {
      is_deck_taken(earlier, index, load, load + dough.bake)
    }
  }
}

// The same, of the first `count` carts.
spec fn lacks_cart(earlier: [Booking], dough: Dough, load: Int, count: Int) -> Bool {
  every cart in 0..count { is_cart_taken(earlier, cart, load, load + dough.bake) }
}

// The `earlier` bookings left it no sooner load, and at its load no lower deck or cart.
spec fn has_first_slot(day: Plan, earlier: [Booking], booking: Booking) -> Bool {
  dough = booking.batch.dough
  lacks_deck(day, earlier, dough, booking.load, booking.deck)
    and lacks_cart(earlier, dough, booking.load, booking.cart)
    and every sooner in booking.batch.mix + dough.proof..booking.load {
      lacks_deck(day, earlier, dough, sooner, day.decks.size)
        or lacks_cart(earlier, dough, sooner, day.carts)
    }
}

spec fn is_baking(booking: Booking, minute: Int) -> Bool {
  booking.load <= minute < booking.load + booking.batch.dough.bake
}

spec fn count_baking(bookings: [Booking], minute: Int) -> Int {
  bookings.count(booking => is_baking(booking, minute))
}

spec fn count_baking_at(bookings: [Booking], temperature: Int, minute: Int) -> Int {
  bookings.count(booking => {
    booking.batch.dough.temperature == temperature and is_baking(booking, minute)
  })
}

spec fn count_decks_at(day: Plan, temperature: Int) -> Int {
  day.decks.count(deck => deck.temperature == temperature)
}

// The `earlier` bookings need all the carts in this minute, or all the decks at this temperature.
spec fn is_full(day: Plan, earlier: [Booking], temperature: Int, minute: Int) -> Bool {
  count_baking(earlier, minute) >= day.carts
    or count_baking_at(earlier, temperature, minute) >= count_decks_at(day, temperature)
}

// Any sooner bake would run into a minute that's full, whichever decks and carts the others had.
spec fn waits_only_for_room(day: Plan, earlier: [Booking], booking: Booking) -> Bool {
  Batch { dough, mix, .. } = booking.batch
  every sooner in mix + dough.proof..booking.load {
    any minute in sooner..sooner + dough.bake { is_full(day, earlier, dough.temperature, minute) }
  }
}

// Mixed on time, and in the cooler from `start` until its load, it would be properly proofed.
spec fn would_proof(booking: Booking, start: Int, slowdown: Int) -> Bool {
  Batch { dough, mix, .. } = booking.batch
  proofing.is_within_tolerance(dough, start - mix, booking.load - start, slowdown)
}

// No stay that the `earlier` bookings left room for would keep it until its load.
spec fn cooler_cannot_help(day: Plan, earlier: [Booking], booking: Booking) -> Bool {
  if day.cooler is some(cooler) {
    every start in booking.batch.mix..booking.load {
      if would_proof(booking, start, cooler.slowdown) {
        any minute in start..booking.load { count_cooling(earlier, minute) >= cooler.places }
      }
    }
  }
}

// It's only cooled if it can't wait, and then no longer than it needs. It's only pushed back if the
// cooler can't help either, and then its proof ends just at its load.
spec fn is_least_disturbed(day: Plan, earlier: [Booking], booking: Booking) -> Bool {
  Batch { dough, mix, .. } = booking.batch
  can_wait = booking.load <= deadline(booking.batch)
  match booking.stay {
    some(stay) => not can_wait
      and booking.mix == mix
      and every later in stay.start + 1..booking.load {
        not would_proof(booking, later, stay.slowdown)
      }
    none => booking.mix == mix
      or (not can_wait
        and cooler_cannot_help(day, earlier, booking)
        and booking.mix + dough.proof == booking.load)
  }
}
