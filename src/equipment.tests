import sim
import tasks
import ./plan_file

const bakery = plan_file.parse("deck top at 230\ndeck low at 230\ncarts 2")

// What the batches themselves believe that they have. A station can only name one holder, so it
// couldn't show that it had been given to two.
type Users { keys: List<Int> = [] }

shared port InUse = Users { begin, end, count }

fn Users.begin(edit self, used: Pair) { @keys.extend([used.deck, used.cart]) }

fn Users.end(edit self, used: Pair) {
  for key in [used.deck, used.cart] { @keys.remove(@keys.find(key) else panic("it's in use")) }
}

fn Users.count(self, key: Int) -> Int uses nothing { @keys.count(used => used == key) }

with Stations = stations(bakery), InUse = Users {}

fn holders() -> List<Int?> { List.filled_by(4, key => Stations.holder(key)) }

test "a batch that can't have both takes neither" {
  hold = claim_pair(7, 230, pair(bakery, 0, 0)) else panic("both are free")
  expect claim_pair(8, 230, pair(bakery, 0, 1)) is none
  expect claim_pair(8, 230, pair(bakery, 1, 0)) is none
  expect holders() == [7, none, 7, none]

  hold.release()
  expect holders() == [none, none, none, none]
  expect claim_pair(8, 230, pair(bakery, 0, 1)) is not none
}

test "a deck refuses a batch of another temperature" {
  expect claim_pair(7, 229, pair(bakery, 0, 0)) is none
  expect holders() == [none, none, none, none]
}

test "a deck can't stand in for a cart, nor a cart for a deck" {
  (deck, cart) = each((0, 0), (0, 1), (2, 2), (2, 3), (2, 0))
  expect claim_pair(7, 230, Pair { deck, cart }) is none
  expect holders() == [none, none, none, none]
}

fn is_shared_fairly() -> Bool {
  held = holders()
  [0, 1, 2, 3].all(key => InUse.count(key) <= 1)
    and held.all(batch => batch is none or held[..2].has(batch) and held[2..].has(batch))
}

test "batches that race for overlapping pairs never share one, or hold half of one" {
  always(is_shared_fairly, () => simulate(only: [], () => tasks.each_index(6, batch => {
    wanted = pair(bakery, batch % 2, batch / 2 % 2)
    loop {
      if claim_pair(batch, 230, wanted) is some(_hold) {
        InUse.begin(wanted)
        sim.sleep(10ms)
        InUse.end(wanted)
        return
      }

      sim.sleep(5ms)
    }
  })))

  expect holders() == [none, none, none, none]
}
