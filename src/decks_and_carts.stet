// Gives each batch its deck and its cart, once the times of all the bakes are settled.
part of schedule

// Gives each timing its deck and its cart.
fn equip(day: Plan, timings: [Timing]) -> List<Booking> {
  proved require is_never_overbooked(day, timings)
    and every timing in timings { not timing.is_lost }
  claim result.map(timing_of) == timings
  claim is_well_equipped(day, result)

  decks = hand_out_decks(day, timings)
  carts = hand_out_carts(day, timings)
  List.filled_by(timings.size, i => {
    Timing { batch, mix, stay, load, .. } = timings[i]
    Booking { batch, mix, stay, load, deck: decks[i], cart: carts[i] }
  })
}

fn hand_out_decks(day: Plan, timings: [Timing]) -> List<Size> {
  proved require is_never_overbooked(day, timings)
    and every timing in timings { not timing.is_lost }
  claim result.size == timings.size
  claim every i, timing in timings {
    if timing.batch.stage is :loaded(load) {
      result[i] == load.deck
    } else {
      can_take(day, result[i], timing)
    }
  }

  claim are_never_shared(timings, result)
  claim every i, timing in timings {
    every deck in 0..result[i] {
      if is_to_load(timing) and can_take(day, deck, timing) {
        is_given(timings, result, deck, timing.load)
      }
    }
  }

  needs = timings.map(timing => {
    need_of(timing, timing.batch.dough.temperature, timing.batch.recorded_load()?.deck)
  })

  prove every need in needs {
    handout.count_needed(needs, need.kind, need.start)
      == count_baking_at(timings, need.kind, need.start)
  }

  handout.hand_out(deck_stock(day), needs)
}

fn hand_out_carts(day: Plan, timings: [Timing]) -> List<Size> {
  proved require is_never_overbooked(day, timings)
    and every timing in timings { not timing.is_lost }
  claim result.size == timings.size
  claim every i, timing in timings {
    if timing.batch.stage is :loaded(load) {
      result[i] == load.cart
    } else {
      result[i] < day.carts and not is_cart_out(day, result[i], timing.load)
    }
  }

  claim are_never_shared(timings, result)
  claim every i, timing in timings {
    every cart in 0..result[i] {
      if is_to_load(timing) and not is_cart_out(day, cart, timing.load) {
        is_given(timings, result, cart, timing.load)
      }
    }
  }

  needs = timings.map(timing => need_of(timing, 0, timing.batch.recorded_load()?.cart))
  prove every need in needs {
    handout.count_needed(needs, 0, need.start) == count_baking(timings, need.start)
  }

  handout.hand_out(cart_stock(day), needs)
}

fn need_of(timing: Timing, kind: Int, held: Size?) -> Need {
  Need { kind, start: timing.load, end: timing.load + timing.batch.dough.bake, held }
}

// A deck's kind is its temperature. It's free once it's back up, and any bake in it has ended.
fn deck_stock(day: Plan) -> List<Unit> {
  claim result.map(unit => unit.kind) == day.decks.map(deck => Int(deck.temperature))
  claim every deck, unit in result {
    every minute: Int { (minute < unit.free_from) == is_deck_out(day, deck, minute) }
  }

  claim every temperature: Int, minute: Int {
    handout.count_busy(result, temperature, minute) == count_decks_out(day, temperature, minute)
  }

  var stock = day.decks.map(deck => Unit { kind: deck.temperature, free_from: deck.down_until })
  for done, batch in day.batches {
    invariant every deck, unit in stock {
      every minute: Int {
        (minute < unit.free_from)
          == (minute < day.decks[deck].down_until
            or any earlier in day.batches[..done] { has_deck(earlier, deck, minute) })
      }
    }

    if batch.stage is :loaded(load) { stock[load.deck].keep_until(load.minute + batch.dough.bake) }
  }

  stock
}

// The carts are all of one kind.
fn cart_stock(day: Plan) -> List<Unit> {
  claim result.size == day.carts and every unit in result { unit.kind == 0 }
  claim every cart, unit in result {
    every minute: Int {
      (0 <= minute < unit.free_from) == (minute >= 0 and is_cart_out(day, cart, minute))
    }
  }

  claim every minute: Int {
    handout.count_busy(result, 0, minute) == count_carts_out(day, minute)
  }

  var stock = List.filled(day.carts, Unit { kind: 0, free_from: 0 })
  for done, batch in day.batches {
    invariant every cart, unit in stock {
      every minute: Int {
        (minute < unit.free_from)
          == (minute < 0 or any earlier in day.batches[..done] { has_cart(earlier, cart, minute) })
      }
    }

    if batch.stage is :loaded(load) { stock[load.cart].keep_until(load.minute + batch.dough.bake) }
  }

  stock
}

// `given` has each timing's deck, or each one's cart.
spec fn are_never_shared(timings: [Timing], given: [Size]) -> Bool {
  given.size == timings.size and every j in 0..timings.size {
    every i in 0..j {
      given[i] != given[j] or not bake_together(timings[i], timings[j])
    }
  }
}

spec fn is_given(timings: [Timing], given: [Size], unit: Int, minute: Int) -> Bool {
  any j, other in timings { given.get(j) == unit and is_baking(other, minute) }
}
