// Generates small, crowded plans for the tests.
import random
import ./plan { Batch, Cooler, Deck, Dough, Load, Plan, Stage, Stay }

type Few = Int where 1 <= it <= 3
type Brief = Int where 1 <= it <= 8
type Tolerance = Int where 0 <= it <= 4
type Slack = Int where 0 <= it <= 8
type Orders = List<Order> where it.size <= 12

data Order { mix: Brief, proof: Brief, tolerance: Tolerance, bake: Brief, is_hot: Bool }

pub data Sample { hot_decks: Few, carts: Few, cooler: (Few, Few)?, slack: Slack, orders: Orders }

pub fn Sample.to_plan(self) -> Plan {
  var decks: List<Deck> = [Deck { name: "mild", temperature: 180 }], batches = List<Batch>()
  for i in 0..@hot_decks { decks.push(Deck { name: "hot{i}", temperature: 240 }) }
  for i, order in @orders {
    dough = Dough {
      name: "dough{i}",
      proof: order.proof,
      tolerance: order.tolerance,
      bake: order.bake,
      temperature: if order.is_hot { 240 } else { 180 },
    }

    batches.push(Batch { name: "batch{i}", dough, mix: order.mix })
  }

  cooler = @cooler.map(((places, extra)) => Cooler { places, slowdown: 1 + extra, slack: @slack })
  Plan { decks, carts: @carts, cooler, batches }
}

type Minute = Int where 0 <= it <= 20

// A day that's under way. What has happened is drawn from the seed, and needn't be what was
// planned.
pub data Underway { sample: Sample, now: Minute, seed: u32 }

pub fn Underway.to_plan(self) -> Plan {
  planned = @sample.to_plan()
  var rng = random.new(@seed), decks = planned.decks, batches = List<Batch>()
  for edit deck in decks {
    if rng.below(3) == 0 { deck.down_until = rng.below(@now + 10) }
  }

  for batch in planned.batches {
    stage = draw_stage(edit rng, planned, @now, batch.dough, batches)
    batches.push(Batch { ..batch, stage })
  }

  Plan { ..planned, decks, batches, now: @now }
}

// A batch that's drawn for a place that the `others` have filled is just mixed.
fn draw_stage(edit rng: random.Rng, day: Plan, now: Size, dough: Dough, others: [Batch]) -> Stage {
  mix = max(now - rng.below(dough.proof + dough.tolerance + 2), 0)
  later = mix + rng.below(now - mix + 1)
  deck = rng.below(day.decks.size)
  cart = rng.below(day.carts)
  can_load = day.decks[deck].temperature == dough.temperature
    and not others.any(
      other => other.stage is :loaded(load) and (load.deck == deck or load.cart == cart)
    )
  cooling = others.count(other => other.stage is :cooled(_, _))
  match rng.below(10) {
    0 => :done
    1..=3 => :unmixed
    4..=5 if can_load => :loaded(Load { minute: later, deck, cart })
    6..=7 if day.cooler is some(cooler) and cooling < cooler.places => {
      :cooled(mix, Stay { start: later, slowdown: cooler.slowdown })
    }
    else => :mixed(mix)
  }
}
