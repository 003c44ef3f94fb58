// Chooses which deck or cart each bake gets, once the times of all the bakes are settled. Choosing
// in the order of the day means that any that's free at a bake's start stays free until its end.

// A need for one unit of a kind, such as a deck at some temperature, from `start` up to `end`.
// `held` is the unit of a need that has one already.
pub data Need { kind: Int, start: Int, end: Int, held: Size? = none } where 0 <= start < end

// A deck or a cart, which can't be had before `free_from`.
pub data Unit { kind: Int, free_from: Int }

pub fn Unit.keep_until(edit self, minute: Int) { @free_from = max(@free_from, minute) }

pub spec fn Need.is_at(self, minute: Int) -> Bool { @start <= minute < @end }

pub spec fn count_needed(needs: [Need], kind: Int, minute: Int) -> Int {
  needs.count(need => need.kind == kind and need.is_at(minute))
}

// Returns the unit for each need, as an index into `stock`. A need gets the first unit of its kind
// that's free when it starts, unless it holds one, which `stock` then has to allow for.
pub fn hand_out(stock: [Unit], needs: [Need]) -> List<Size> {
  spec kinds = stock.map(unit => unit.kind)
  proved require every need in needs {
    count_needed(needs, need.kind, need.start) <= kinds.count(kind => kind == need.kind)
  }

  claim terminates
  claim result.size == needs.size
  claim every i, unit in result { unit < kinds.size and kinds[unit] == needs[i].kind }
  claim every j in 0..needs.size {
    every i in 0..j { result[i] != result[j] or are_apart(needs[i], needs[j]) }
  }

  claim every i, need in needs {
    every unit in 0..result[i] {
      if kinds[unit] == need.kind {
        any j, other in needs { result[j] == unit and other.is_at(need.start) }
      }
    }
  }

  order = List.filled_by(needs.size, i => i).sorted_by(i => needs[i].start)
  spec queue = order.map(i => needs[i])
  prove is_permutation(queue, needs)

  var given: List<Size> = List.filled(needs.size, 0)
  var units = copy stock
  for done, i in order {
    invariant given.size == needs.size and units.map(unit => unit.kind) == kinds
    invariant every j in order[..done] {
      given[j] < kinds.size
        and kinds[given[j]] == needs[j].kind
        and needs[j].end <= units[given[j]].free_from
    }

    invariant every index, unit in units {
      unit.free_from == 0
        or any j in order[..done] { given[j] == index and needs[j].end == unit.free_from }
    }

    invariant every j in order[..done] {
      every k in order[..done] {
        j == k or given[j] != given[k] or are_apart(needs[j], needs[k])
      }
    }

    invariant every j in order[..done] {
      every index in 0..given[j] {
        if kinds[index] == needs[j].kind {
          any k in order[..done] { given[k] == index and needs[k].is_at(needs[j].start) }
        }
      }
    }

    // No more units are busy than there are needs to keep them so. So one is left for this need.
    invariant every kind: Int {
      every minute: Int {
        if minute >= 0 {
          count_busy(units, kind, minute) <= count_unfinished(queue[..done], kind, minute)
        }
      }
    }

    need = needs[i]
    if need.held is some(index) {
      given[i] = index
      continue
    }

    prove queue[done] == need
    proof is_counted_with_earlier(queue, done)
    prove units.count(unit => unit.kind == need.kind) == kinds.count(kind => kind == need.kind)
    index = first_free(units, need)
    given[i] = index
    units[index].free_from = need.end
  }

  given
}

fn first_free(units: [Unit], need: Need) -> Size {
  proved require count_busy(units, need.kind, need.start)
    < units.count(unit => unit.kind == need.kind)
  claim never panics

  units.find_where(unit => unit.kind == need.kind and unit.free_from <= need.start)
    else panic("not every unit of this kind is busy")
}

spec fn are_apart(a: Need, b: Need) -> Bool { a.end <= b.start or b.end <= a.start }

spec fn count_busy(units: [Unit], kind: Int, minute: Int) -> Int {
  units.count(unit => unit.kind == kind and minute < unit.free_from)
}

spec fn count_unfinished(needs: [Need], kind: Int, minute: Int) -> Int {
  needs.count(need => need.kind == kind and minute < need.end)
}

// Any earlier need that hasn't ended is in progress when this one starts, and so is this one.
proof fn is_counted_with_earlier(queue: [Need], at: Int) {
  require 0 <= at < queue.size and every earlier in queue[..at] { earlier.start <= queue[at].start }
  claim count_unfinished(queue[..at], queue[at].kind, queue[at].start)
    < count_needed(queue, queue[at].kind, queue[at].start)
}
