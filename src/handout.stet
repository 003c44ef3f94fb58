// Chooses which deck or cart each bake gets, once the times of all the bakes are settled. Choosing
// in the order of the day means that any that's free at a bake's start stays free until its end.

// A need for one unit of a kind, such as a deck at some temperature, from `start` up to `end`.
// `held` is the unit of a need that has one already.
pub data Need { kind: Int, start: Int, end: Int, held: Size? = none } where 0 <= start < end

// A deck or a cart, which can't be had before `free_from`.
pub data Unit { kind: Int, free_from: Int }

pub fn Unit.keep_until(edit self, minute: Int) { @free_from = max(@free_from, minute) }

// A need that holds its unit already isn't counted, since the stock allows for it.
pub spec fn Need.is_at(self, minute: Int) -> Bool { @held is none and @start <= minute < @end }

pub spec fn count_needed(needs: [Need], kind: Int, minute: Int) -> Int {
  needs.count(need => need.kind == kind and need.is_at(minute))
}

pub spec fn count_busy(units: [Unit], kind: Int, minute: Int) -> Int {
  units.count(unit => unit.kind == kind and 0 <= minute < unit.free_from)
}

// Returns the unit for each need, as an index into `stock`. A need gets the first unit of its kind
// that's free when it starts, unless it holds one, which `stock` then has to allow for.
pub fn hand_out(stock: [Unit], needs: [Need]) -> List<Size> {
  proved require every need in needs {
    if need.held is none {
      count_busy(stock, need.kind, need.start) + count_needed(needs, need.kind, need.start)
        <= stock.count(unit => unit.kind == need.kind)
    }
  }

  claim terminates
  claim result.size == needs.size
  claim every i, index in result { suits(stock, index, needs[i]) }
  claim every j in 0..needs.size {
    every i in 0..j { result[i] != result[j] or not compete(needs[i], needs[j]) }
  }

  claim every i, need in needs {
    every index in 0..result[i] {
      if need.held is none and suits(stock, index, need) {
        any j, other in needs { result[j] == index and other.is_at(need.start) }
      }
    }
  }

  order = List.filled_by(needs.size, i => i).sorted_by(i => needs[i].start)
  spec queue = order.map(i => needs[i])
  prove is_permutation(queue, needs)

  var given: List<Size> = List.filled(needs.size, 0)
  var units = copy stock
  for done, i in order {
    invariant units.map(unit => unit.kind) == stock.map(unit => unit.kind)
    invariant every j in order[..done] {
      suits(stock, given[j], needs[j])
        and (needs[j].held is not none or needs[j].end <= units[given[j]].free_from)
    }

    invariant every index, unit in units {
      unit.free_from == stock[index].free_from or any j in order[..done] {
        given[j] == index and needs[j].held is none and needs[j].end == unit.free_from
      }
    }

    invariant every j in order[..done] {
      every k in order[..done] {
        j == k or given[j] != given[k] or not compete(needs[j], needs[k])
      }
    }

    invariant every j in order[..done] {
      every index in 0..given[j] {
        if needs[j].held is none and suits(stock, index, needs[j]) {
          any k in order[..done] { given[k] == index and needs[k].is_at(needs[j].start) }
        }
      }
    }

    // No more units are busy than were at first, or have needs to keep them so. So one is left for
    // this need.
    invariant every kind: Int {
      every minute: Int {
        count_busy(units, kind, minute)
          <= count_busy(stock, kind, minute) + count_unfinished(queue[..done], kind, minute)
      }
    }

    need = needs[i]
    prove queue[done] == need
    if need.held is some(index) {
      given[i] = index
      continue
    }

    proof is_counted_with_earlier(queue, done)
    index = first_free(units, need)
    given[i] = index
    units[index].free_from = need.end
  }

  given
}

fn first_free(units: [Unit], need: Need) -> Size {
  proved require count_busy(units, need.kind, need.start)
    < units.count(unit => unit.kind == need.kind)
  claim never panics

  units.find_where(unit => unit.kind == need.kind and unit.free_from <= need.start)
    else panic("not every unit of this kind is busy")
}

spec fn suits(stock: [Unit], index: Int, need: Need) -> Bool {
  match need.held {
    some(held) => index == held
    none => 0 <= index < stock.size
      and stock[index].kind == need.kind
      and stock[index].free_from <= need.start
  }
}

spec fn compete(a: Need, b: Need) -> Bool {
  a.held is none and b.held is none and a.start < b.end and b.start < a.end
}

spec fn count_unfinished(needs: [Need], kind: Int, minute: Int) -> Int {
  needs.count(need => need.kind == kind and need.held is none and minute < need.end)
}

// Any earlier need that hasn't ended is in progress when this one starts, and so is this one.
proof fn is_counted_with_earlier(queue: [Need], at: Int) {
  require 0 <= at < queue.size and every earlier in queue[..at] { earlier.start <= queue[at].start }
  require queue[at].held is none
  claim count_unfinished(queue[..at], queue[at].kind, queue[at].start)
    < count_needed(queue, queue[at].kind, queue[at].start)
}
