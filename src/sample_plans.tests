// Generates small, crowded plans for the tests.
import ./plan { Batch, Cooler, Deck, Dough, Plan }

type Few = Int where 1 <= it <= 3
type Brief = Int where 1 <= it <= 8
type Tolerance = Int where 0 <= it <= 4
type Orders = List<Order> where it.size <= 12

data Order { mix: Brief, proof: Brief, tolerance: Tolerance, bake: Brief, is_hot: Bool }

pub data Sample { hot_decks: Few, carts: Few, cooler: (Few, Few)?, orders: Orders }

pub fn Sample.to_plan(self) -> Plan {
  var decks: List<Deck> = [Deck { name: "mild", temperature: 180 }], batches = List<Batch>()
  for i in 0..@hot_decks { decks.push(Deck { name: "hot{i}", temperature: 240 }) }
  for i, order in @orders {
    dough = Dough {
      name: "dough{i}",
      proof: order.proof,
      tolerance: order.tolerance,
      bake: order.bake,
      temperature: if order.is_hot { 240 } else { 180 },
    }

    batches.push(Batch { name: "batch{i}", dough, mix: order.mix })
  }

  cooler = @cooler.map(((places, extra)) => Cooler { places, slowdown: 1 + extra })
  Plan { decks, carts: @carts, cooler, batches }
}
