// Keeps track of what the batches have chosen so far, and finds the times that are left for the
// next one.
part of schedule

// How much is in use at each minute. The decks are counted by their temperature. `open_places` is
// how many of the cooler's places aren't held back.
type Diary { decks: Map<Int, Occupancy>, carts: Occupancy, cooler: Occupancy, open_places: Int }

// A deck or a cart that can't be had yet counts as in use from the start of the day.
fn Diary.new(day: Plan) -> Diary {
  claim result.counts(day, []) and result.open_places == cooler_capacity(day)

  Diary {
    decks: busy_by_kind(deck_stock(day)),
    carts: busy_by_kind(cart_stock(day)).get(0) else Occupancy(),
    cooler: Occupancy(),
    open_places: day.cooler?.places else 0,
  }
}

// Every batch has chosen, so no place in the cooler is held back.
fn diary_of(day: Plan, timings: [Timing]) -> Diary {
  proved require every timing in timings { follows_record(day, timing) }
  claim result.counts(day, timings) and result.open_places == cooler_capacity(day)

  var diary = Diary(day)
  for done, timing in timings {
    diary.enter(proof_only(day), timing, proof_only(timings[..done]))
  }

  diary
}

fn busy_by_kind(stock: [Unit]) -> Map<Int, Occupancy> {
  claim every kind: Int, minute: Int {
    count_in_use(result, kind, minute) == handout.count_busy(stock, kind, minute)
  }

  var busy = Map<Int, Occupancy>()
  for done, unit in stock {
    invariant every kind: Int, minute: Int {
      count_in_use(busy, kind, minute) == handout.count_busy(stock[..done], kind, minute)
    }

    if unit.free_from > 0 {
      busy.get_or_insert(unit.kind, Occupancy()).add(Span { start: 0, end: unit.free_from })
    }
  }

  busy
}

// A batch that's in the cooler already may stay any length of time, so its place is held back all
// day until it has chosen.
fn Diary.hold_back_places(edit self, day: Plan) {
  @open_places -= day.batches.count(batch => batch.is_in_cooler())
}

// Once such a batch has chosen, either its stay has been entered or it's lost and needs no place.
fn Diary.reopen_place_of(edit self, batch: Batch) {
  if batch.is_in_cooler() { @open_places += 1 }
}

fn Diary.enter(edit self, day: ProofOnly<Plan>, timing: Timing, earlier: ProofOnly<List<Timing>>) {
  proved require @counts(day, earlier) and follows_record(day, timing)
  claim @counts(day, earlier + [timing]) and @open_places == old @open_places

  if timing.is_lost or timing.batch.stage is :loaded(_) { return }
  bake = Span { start: timing.load, end: timing.load + timing.batch.dough.bake }
  @decks.get_or_insert(timing.batch.dough.temperature, Occupancy()).add(bake)
  @carts.add(bake)
  if timing.stay is some(stay) and stay.start < timing.load {
    @cooler.add(Span { start: stay.start, end: timing.load })
  }
}

fn Diary.find_timing(self, day: Plan, batch: Batch, earlier: ProofOnly<List<Timing>>) -> Timing {
  proved require @counts(day, earlier) and @open_places == open_places(day, earlier)
  proved require day.batches.has(batch)
  claim result.batch == batch and follows_record(day, result)
  claim result.is_lost or is_properly_proofed(day, result)
  claim is_first_chance(day, earlier, batch, result.load)
    and is_least_disturbed(day, earlier, result)
  claim every minute: Int {
    if is_cooling(result, minute) and batch.stage is not :cooled(_, _) {
      count_cooling(earlier, minute) < open_places(day, earlier)
    }
  }

  load = @first_chance(day, batch.dough, ready_at(day, batch), earlier)
  prove is_first_chance(day, earlier, batch, load)
  @arrange(day, batch, load)
}

// The first minute from now on by which a batch's proof can have reached its minimum.
fn ready_at(day: Plan, batch: Batch) -> Int {
  proved require day.batches.has(batch)
  claim every minute: Int { is_ready(day, batch, minute) == (minute >= result) }

  now = day.start()
  match batch.stage {
    :unmixed => mix_due(batch, now) + batch.dough.proof
    :mixed(mix) => max(mix + batch.dough.proof, now)
    :cooled(mix, stay) => {
      max(stay.start + max(batch.dough.proof - (stay.start - mix), 0) * stay.slowdown, now)
    }
    :loaded(_) | :done => panic("a batch that has been loaded has nothing to choose")
  }
}

fn Diary.first_chance(
  self,
  day: Plan,
  dough: Dough,
  earliest: Int,
  earlier: ProofOnly<List<Timing>>,
) -> Int {
  proved require @counts(day, earlier)
  claim result >= earliest and has_room_to_bake(day, earlier, dough, result)
  claim every sooner in earliest..result { not has_room_to_bake(day, earlier, dough, sooner) }

  unused = Occupancy()
  decks = @decks.get(dough.temperature) else unused
  deck_count = day.decks.count(deck => deck.temperature == dough.temperature)
  prove every minute: Int {
    is_full(day, earlier, dough.temperature, minute)
      == (decks.at(minute) >= deck_count or @carts.at(minute) >= day.carts)
  }

  first_load(earliest, dough.bake, decks, deck_count, @carts, day.carts)
}

// Finds the first minute, at `ready` or later, from which there's a deck and a cart to spare for
// the whole bake.
fn first_load(
  ready: Int,
  bake: Int,
  decks: Occupancy,
  deck_count: Int,
  carts: Occupancy,
  cart_count: Int,
) -> Int {
  require bake > 0 and deck_count > 0 and cart_count > 0
  claim result >= ready
  claim every minute in result..result + bake {
    decks.at(minute) < deck_count and carts.at(minute) < cart_count
  }

  claim every sooner in ready..result {
    any minute in sooner..sooner + bake {
      decks.at(minute) >= deck_count or carts.at(minute) >= cart_count
    }
  }

  var load = ready
  loop {
    // If no cart is free when a deck is, a cart is still in use after `load`.
    decreases max(carts.empty_from() - load, 0)

    with_deck = decks.next_room(load, bake, deck_count)
    load = carts.next_room(with_deck, bake, cart_count)
    if load == with_deck { return load }
  }
}

// Gets a batch to its load properly proofed: by waiting if it can, or else by way of the cooler, or
// else by mixing it later. If it's too late for that, the batch is lost.
fn Diary.arrange(self, day: Plan, batch: Batch, load: Int) -> Timing {
  claim result.load == load

  match batch.stage {
    :unmixed => {
      if batch.mix >= day.start() and @keep(day, batch, batch.mix, load) is some(timing) {
        return timing
      }

      // The proof then ends just as the batch is loaded, which leaves all of its tolerance to
      // spare.
      Timing { batch, mix: load - batch.dough.proof, stay: none, load }
    }
    :mixed(mix) => @keep(day, batch, mix, load)
      else Timing { batch, mix, stay: none, load, is_lost: true }
    :cooled(mix, stay) => {
      progress = Progress {
        warm: stay.start - mix,
        cooled: load - stay.start,
        slowdown: stay.slowdown,
      }

      Timing { batch, mix, stay, load, is_lost: not progress.can_load(batch.dough) }
    }
    :loaded(_) | :done => panic("a batch that has been loaded has nothing to choose")
  }
}

// Keeps a batch that's mixed at `mix` from overproofing until `load`, if that can be done.
fn Diary.keep(self, day: Plan, batch: Batch, mix: Int, load: Int) -> Timing? {
  waiting = Timing { batch, mix, stay: none, load }
  if load <= mix + batch.dough.proof + batch.dough.tolerance { return waiting }

  slowdown = try day.cooler?.slowdown
  start = load - try proofing.shortest_stay(batch.dough, load - mix, slowdown)
  if start < day.start() or @open_places <= 0 { return none }
  if not @cooler.has_room(Span { start, end: load }, @open_places) { return none }
  Timing { ..waiting, stay: Stay { start, slowdown } }
}

spec fn Diary.counts(self, day: Plan, timings: [Timing]) -> Bool {
  (every minute: Int { @carts.at(minute) == carts_taken(day, timings, minute) })
    and (every minute: Int { @cooler.at(minute) == count_cooling(timings, minute) })
    and every temperature: Int, minute: Int {
      count_in_use(@decks, temperature, minute) == decks_taken(day, timings, temperature, minute)
    }
}

spec fn count_in_use(busy: Map<Int, Occupancy>, kind: Int, minute: Int) -> Int {
  if busy.get(kind) is some(units) { units.at(minute) } else { 0 }
}
