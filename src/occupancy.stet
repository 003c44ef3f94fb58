// How many batches are in the cooler at each minute. Its places are all alike, so only the number
// matters, and not which batch has which.
import ./calendar { Span }

// The minutes at which batches come in and leave.
pub type Occupancy { arrivals: List<Int> = [], departures: List<Int> = [] }
  claim @arrivals.is_sorted() and @departures.is_sorted()

pub fn Occupancy.new() -> Occupancy {
  claim every minute: Int { result.at(minute) == 0 }

  Occupancy {}
}

pub spec fn Occupancy.at(self, minute: Int) -> Int {
  up_to(@arrivals, minute) - up_to(@departures, minute)
}

spec fn up_to(minutes: [Int], last: Int) -> Int { minutes.count(minute => minute <= last) }

pub fn Occupancy.has_room(self, span: Span, places: Int) -> Bool {
  require places > 0
  claim result == every minute in span.start..span.end { @at(minute) < places }

  var minute = span.start
  while minute < span.end {
    invariant minute >= span.start
    invariant every earlier in span.start..minute { @at(earlier) < places }

    // Even if no more batches left, it wouldn't be full until this arrival.
    full_from = @arrivals.get(count_up_to(@departures, minute) + places - 1) else return true
    if full_from <= minute { return false }
    minute = full_from
  }

  true
}

pub fn Occupancy.add(edit self, span: Span) {
  require span.start < span.end
  claim every minute: Int {
    @at(minute) == (old self).at(minute) + Int(span.start <= minute < span.end)
  }

  @arrivals.insert(count_up_to(@arrivals, span.start), span.start)
  @departures.insert(count_up_to(@departures, span.end), span.end)
}

fn count_up_to(minutes: [Int], last: Int) -> Size {
  proved require minutes.is_sorted()
  claim result == up_to(minutes, last)
  claim every i, minute in minutes { (minute <= last) == (i < result) }

  minutes.partition_point(minute => minute <= last)
}

proof fn earliest_are_counted(minutes: [Int], last: Int) {
  require minutes.is_sorted()

  about up_to(minutes, last)
  claim every i, minute in minutes { (minute <= last) == (i < up_to(minutes, last)) }
}
