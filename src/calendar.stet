// When a deck or a cart is booked.

// The minutes from `start` up to, but not including, `end`. So one span can begin as another ends.
pub data Span { start: Int, end: Int }

pub type Calendar { pub readonly spans: List<Span> = [] }
  claim every span in @spans { span.start < span.end }
  // The spans are in order, and don't overlap.
  claim every j in 0..@spans.size {
    every i in 0..j { @spans[i].end <= @spans[j].start }
  }

pub fn Calendar.new() -> Calendar { Calendar {} }

pub spec fn Calendar.is_free(self, start: Int, end: Int) -> Bool {
  every span in @spans { span.end <= start or end <= span.start }
}

pub spec fn Calendar.lists(self, start: Int, end: Int) -> Bool {
  any span in @spans { span.start == start and span.end == end }
}

// Nothing is booked from this minute on.
pub spec fn Calendar.free_from(self) -> Int { @spans.last()?.end else 0 }

// Returns the first minute, at `earliest` or later, from which `length` minutes are free.
pub fn Calendar.next_free(self, earliest: Int, length: Int) -> Int {
  require length > 0
  claim result >= earliest and @is_free(result, result + length)
  claim every sooner in earliest..result { not @is_free(sooner, sooner + length) }

  var start = earliest
  for i in @count_ended_by(earliest)..@spans.size {
    if start + length <= @spans[i].start { break }
    start = @spans[i].end
  }

  start
}

pub fn Calendar.book(edit self, span: Span) {
  proved require span.start < span.end and @is_free(span.start, span.end)
  claim @spans.has(span) and every earlier in old @spans { @spans.has(earlier) }
  claim every listed in @spans { listed == span or (old @spans).has(listed) }

  @spans.insert(@count_ended_by(span.start), span)
}

fn Calendar.count_ended_by(self, minute: Int) -> Size {
  claim result <= @spans.size
  claim every i, span in @spans { (span.end <= minute) == (i < result) }

  @spans.partition_point(span => span.end <= minute)
}

// One of several calendars, and a minute from which it's free.
pub data Opening { index: Size, start: Int }

// Returns the soonest opening among the `candidates`, which are indexes into `calendars`. A tie
// goes to the first of them.
pub fn first_opening(
  calendars: [Calendar],
  candidates: [Int],
  earliest: Int,
  length: Int,
) -> Opening {
  require length > 0 and not candidates.is_empty()
  proved require candidates.is_sorted()
    and every index in candidates { 0 <= index < calendars.size }
  claim candidates.has(result.index) and result.index < calendars.size
  claim result.start >= earliest
  claim calendars[result.index].is_free(result.start, result.start + length)
  claim every index in candidates {
    every sooner in earliest..result.start { not calendars[index].is_free(sooner, sooner + length) }
  }

  claim every index in candidates {
    if index < result.index {
      not calendars[index].is_free(result.start, result.start + length)
    }
  }

  first = candidates[0]
  var best = Opening { index: first, start: calendars[first].next_free(earliest, length) }
  for index in candidates[1..] {
    if best.start == earliest { break }
    start = calendars[index].next_free(earliest, length)
    if start < best.start { best = Opening { index, start } }
  }

  best
}
