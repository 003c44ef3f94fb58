// Which batch has each deck and each cart right now. The batches' tasks share this.
import ./plan { Plan }

pub type Kind = deck(temperature: Int) | cart

// A deck or a cart. `holder` is the number of the batch that has it.
pub shared type Station { kind: Kind, holder: Int? = none }

// This is provided by a list of stations, in which `key` picks one.
pub port Stations {
  kind(key: Int) readonly -> Kind
  holder(key: Int) readonly -> Int?
  hold(key: Int, batch: Int)
  vacate(key: Int)
}

pub Station is Stations {
  fn kind(self, _key: Int) -> Kind { @kind }
  fn holder(self, _key: Int) -> Int? { @holder }
  fn hold(edit self, _key: Int, batch: Int) { @holder = batch }
  fn vacate(edit self, _key: Int) { @holder = none }
}

// The decks come first, and then the carts.
pub fn stations(day: Plan) -> List<Station> {
  var all = day.decks.map(deck => Station { kind: :deck(deck.temperature) })
  for _ in 0..day.carts { all.push(Station { kind: :cart }) }
  all
}

// The keys of a deck and a cart.
pub data Pair { deck: Int, cart: Int }

pub fn pair(day: Plan, deck: Size, cart: Size) -> Pair {
  require deck < day.decks.size and cart < day.carts  // A larger key would wrap around.

  Pair { deck, cart: day.decks.size + cart }
}

// A claim on a deck and a cart. Dropping it releases both, so a task that stops keeps neither.
pub unique type Hold { deck: Int, cart: Int } cleanup vacate_both(deck, cart)

pub fn Hold.release(take self) {
  claim Stations.vacate.calls.map(call => call.args.key) == [old @deck, old @cart]
}

// Claims both of the pair for a batch that bakes at `temperature`, or else claims neither.
pub fn claim_pair(batch: Int, temperature: Int, wanted: Pair) -> Hold? {
  claim Stations.hold.calls.map(call => call.args.key)
    == if result is none { [] } else { [wanted.deck, wanted.cart] }
  claim if result is some(hold) { hold.deck == wanted.deck and hold.cart == wanted.cart }
  claim before Stations.hold(_, _) {
    Stations.holder(wanted.deck) returned none
      and Stations.holder(wanted.cart) returned none
      and any Stations.kind(key) returned kind { key == wanted.deck and kind == :deck(temperature) }
  }

  Pair { deck, cart } = wanted
  is_claimed = atomic Stations[deck, cart] {
    can_claim = is_available(deck, :deck(temperature)) and is_available(cart, :cart)
    if can_claim {
      Stations.hold(deck, batch)
      Stations.hold(cart, batch)
    }

    can_claim
  }

  if is_claimed { Hold { deck, cart } } else { none }
}

fn is_available(key: Int, kind: Kind) -> Bool {
  Stations.kind(key) == kind and Stations.holder(key) is none
}

fn vacate_both(deck: Int, cart: Int) {
  atomic Stations[deck, cart] {
    Stations.vacate(deck)
    Stations.vacate(cart)
  }
}
