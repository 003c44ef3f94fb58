// What the production lead asks for: the bakery's equipment, and the batches to make with it. On a
// day that's under way, it also says what has happened so far.

// This is far beyond any bakery, and is only here to keep the arithmetic from overflowing.
pub const max_number = 1_000_000

pub type Whole = Int where 0 <= it <= max_number
pub type Positive = Int where 1 <= it <= max_number
pub type Slowdown = Int where 2 <= it <= max_number

// The proof, the tolerance and the bake are in minutes.
pub data Dough {
  name: Text,
  proof: Positive,
  tolerance: Whole,
  bake: Positive,
  temperature: Positive,
}

// It takes no load before `down_until`.
pub data Deck { name: Text, temperature: Positive, down_until: Size = 0 }

// It takes `slowdown` minutes in the cooler to proof as much as in one minute outside it. A
// move to it is called up to `slack` minutes before the last one that would save the batch.
pub data Cooler { places: Positive, slowdown: Slowdown, slack: Whole = 0 }

// A stay in the cooler, which lasts from `start` until the batch is loaded.
pub data Stay { start: Int, slowdown: Slowdown }

// `deck` is an index into the plan's decks, and `cart` counts from 0.
pub data Load { minute: Size, deck: Size, cart: Size }

// The furthest step that the floor has recorded for a batch.
pub type Stage = unmixed | mixed(minute: Size) | cooled(mix: Size, Stay) | loaded(Load) | done

// `mix` is the minute at which the lead would like to mix it.
pub data Batch { name: Text, dough: Dough, mix: Size, stage: Stage = :unmixed }

pub fn Batch.is_in_cooler(self) -> Bool { @stage is :cooled(_, _) }

// The recorded mix of a batch that's yet to be loaded.
pub fn Batch.proofing_since(self) -> Size? {
  if @stage is :mixed(mix) | :cooled(mix, _) { mix } else { none }
}

pub fn Batch.recorded_load(self) -> Load? {
  if @stage is :loaded(load) { load } else { none }
}

// `now` is none for a day that hasn't begun.
pub data Plan {
  decks: List<Deck>,
  carts: Positive,
  cooler: Cooler?,
  batches: List<Batch>,
  now: Size? = none,
}
  where batches.all(batch => has_deck_for(decks, batch.dough))
    and batches.all(batch => is_possible_stay(batch.stage, cooler, now else 0))
    and batches.count(batch => batch.stage is :cooled(_, _)) <= (cooler?.places else 0)

// The first minute in which anything may be called for.
pub fn Plan.start(self) -> Size { @now else 0 }

pub fn has_deck_for(decks: [Deck], dough: Dough) -> Bool {
  decks.any(deck => deck.temperature == dough.temperature)
}

// If the batch is in the cooler, it's in this one, and went in between its mix and now.
pub fn is_possible_stay(stage: Stage, cooler: Cooler?, now: Int) -> Bool {
  :cooled(mix, stay) = stage else return true
  mix <= stay.start <= now and cooler?.slowdown == stay.slowdown
}
