// Which batch has each deck and each cart right now. The batches' tasks share this.
import ./plan { Plan }

pub type Kind = deck(temperature: Int) | cart

// A deck or a cart. `holder` is the number of the batch that has it.
pub shared type Station { kind: Kind, holder: Int? = none }

// This is provided by a list of stations, in which `key` picks one.
pub port Stations {
  kind(key: Int) readonly -> Kind
  holder(key: Int) readonly -> Int?
  hold(key: Int, batch: Int)
  vacate(key: Int)
}

pub Station is Stations {
  fn kind(self, _key: Int) -> Kind {
    claim result == @kind

    @kind
  }

  fn holder(self, _key: Int) -> Int? {
    claim result == @holder

    @holder
  }

  fn hold(edit self, _key: Int, batch: Int) {
    claim @holder == batch and @kind == old @kind

    @holder = batch
  }

  fn vacate(edit self, _key: Int) {
    claim @holder is none and @kind == old @kind

    @holder = none
  }
}

// The decks come first, and then the carts.
pub fn stations(day: Plan) -> List<Station> {
  claim result.size == day.decks.size + day.carts
  claim every key, station in result {
    station.holder is none and station.kind == kind_of(day, key)
  }

  var all = day.decks.map(deck => Station { kind: :deck(deck.temperature) })
  for _ in 0..day.carts { all.push(Station { kind: :cart }) }
  all
}

spec fn kind_of(day: Plan, key: Int) -> Kind {
  if day.decks.get(key) is some(deck) { :deck(deck.temperature) } else { :cart }
}

// The keys of a deck and a cart.
pub data Pair { deck: Int, cart: Int }

pub fn pair(day: Plan, deck: Size, cart: Size) -> Pair {
  require deck < day.decks.size and cart < day.carts  // A larger key would wrap around.

  Pair { deck, cart: day.decks.size + cart }
}

// A claim on a deck and a cart. Dropping it releases both, so a task that stops keeps neither.
pub unique type Hold { deck: Int, cart: Int } cleanup vacate_both(deck, cart)

pub fn Hold.release(take self) {
  claim Stations.vacate.calls.map(call => call.args.key) == [old @deck, old @cart]
}

// Claims both of the pair for a batch that bakes at `temperature`, or else claims neither.
pub fn claim_pair(batch: Int, temperature: Int, wanted: Pair) -> Hold? {
  claim Stations.hold.calls.map(call => (call.args.key, call.args.batch))
    == if result is none { [] } else { [(wanted.deck, batch), (wanted.cart, batch)] }
  claim if result is some(hold) { hold.deck == wanted.deck and hold.cart == wanted.cart }
  claim before Stations.hold(_, _) {
    was_found_free(wanted.deck, :deck(temperature)) and was_found_free(wanted.cart, :cart)
  }

  // It's only refused for a reason, and it never takes anything from another batch.
  claim if result is none {
    was_found_unfit(wanted.deck, :deck(temperature)) or was_found_unfit(wanted.cart, :cart)
  }

  claim if succeeds { Stations.vacate never called }

  Pair { deck, cart } = wanted
  is_claimed = atomic Stations[deck, cart] {
    can_claim = is_available(deck, :deck(temperature)) and is_available(cart, :cart)
    if can_claim {
      Stations.hold(deck, batch)
      Stations.hold(cart, batch)
    }

    can_claim
  }

  if is_claimed { Hold { deck, cart } } else { none }
}

spec fn was_found_free(key: Int, kind: Kind) -> Bool {
  Stations.holder(key) returned none
    and any Stations.kind(asked) returned found { asked == key and found == kind }
}

spec fn was_found_unfit(key: Int, kind: Kind) -> Bool {
  Stations.holder(key) returned some(_)
    or any Stations.kind(asked) returned found { asked == key and found != kind }
}

fn is_available(key: Int, kind: Kind) -> Bool {
  Stations.kind(key) == kind and Stations.holder(key) is none
}

fn vacate_both(deck: Int, cart: Int) {
  atomic Stations[deck, cart] {
    Stations.vacate(deck)
    Stations.vacate(cart)
  }
}
