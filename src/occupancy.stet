// How many of a set of places are in use at each minute: the carts, the decks at one temperature,
// or the room in the cooler. They're all alike, so only the number matters, and not who has which.

// The minutes from `start` up to, but not including, `end`. So one span can begin as another ends.
pub data Span { start: Int, end: Int }

// The minutes at which batches come in and leave.
pub type Occupancy { arrivals: List<Int> = [], departures: List<Int> = [] }
  claim @arrivals.is_sorted() and @departures.is_sorted() and @arrivals.size == @departures.size

pub fn Occupancy.new() -> Occupancy {
  claim every minute: Int { result.at(minute) == 0 }

  Occupancy {}
}

pub spec fn Occupancy.at(self, minute: Int) -> Int {
  up_to(@arrivals, minute) - up_to(@departures, minute)
}

spec fn up_to(minutes: [Int], last: Int) -> Int { minutes.count(minute => minute <= last) }

// No batch is here from this minute on.
pub spec fn Occupancy.empty_from(self) -> Int { @departures.last() else 0 }

// Returns the first minute, at `earliest` or later, from which there's room for `length` minutes.
pub fn Occupancy.next_room(self, earliest: Int, length: Int, places: Int) -> Int {
  require length > 0 and places > 0
  claim earliest <= result <= max(earliest, @empty_from())
  claim every minute in result..result + length { @at(minute) < places }
  claim every sooner in earliest..result {
    any minute in sooner..sooner + length { @at(minute) >= places }
  }

  var start = earliest
  for left in count_up_to(@departures, earliest)..@arrivals.size - places + 1 {
    // While only `left` batches have left, it's full from this arrival until the next departure.
    full = Span { start: @arrivals[left + places - 1], end: @departures[left] }
    if start + length <= full.start { break }
    if full.start < full.end { start = full.end }
  }

  start
}

pub fn Occupancy.has_room(self, span: Span, places: Int) -> Bool {
  require places > 0
  claim result == every minute in span.start..span.end { @at(minute) < places }

  var minute = span.start
  while minute < span.end {
    invariant minute >= span.start
    invariant every earlier in span.start..minute { @at(earlier) < places }

    // Even if no more batches left, it wouldn't be full until this arrival.
    full_from = @arrivals.get(count_up_to(@departures, minute) + places - 1) else return true
    if full_from <= minute { return false }
    minute = full_from
  }

  true
}

// Returns the first minute of the span from which there's room until its end, or else its end.
pub fn Occupancy.room_since(self, span: Span, places: Int) -> Int {
  require span.start <= span.end and places > 0
  claim span.start <= result <= span.end
  claim every minute in result..span.end { @at(minute) < places }
  claim result == span.start or @at(result - 1) >= places

  var start = span.end
  while start > span.start {
    // Even if all who came before `start` had always been here, it had room from this departure on.
    full_until = @departures.get(count_up_to(@arrivals, start - 1) - places) else break
    if full_until >= start { return start }
    start = full_until
  }

  span.start
}

pub fn Occupancy.add(edit self, span: Span) {
  require span.start < span.end
  claim every minute: Int {
    @at(minute) == (old self).at(minute) + Int(span.start <= minute < span.end)
  }

  @arrivals.insert(count_up_to(@arrivals, span.start), span.start)
  @departures.insert(count_up_to(@departures, span.end), span.end)
}

fn count_up_to(minutes: [Int], last: Int) -> Size {
  proved require minutes.is_sorted()
  claim result == up_to(minutes, last)
  claim every i, minute in minutes { (minute <= last) == (i < result) }

  minutes.partition_point(minute => minute <= last)
}

proof fn earliest_are_counted(minutes: [Int], last: Int) {
  require minutes.is_sorted()

  about up_to(minutes, last)
  claim every i, minute in minutes { (minute <= last) == (i < up_to(minutes, last)) }
}
