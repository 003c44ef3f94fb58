type Short = Int where 1 <= it <= 12
type Few = Int where 1 <= it <= 3

test "there's room just when a count of each minute says so" (
  requests: List<(Short, Short)>,
  places: Few,
) {
  var occupancy = Occupancy(), counts = List.filled(48, 0)
  for (wanted, length) in requests {
    span = Span { start: wanted * 3, end: wanted * 3 + length }
    fits = counts[span.start..span.end].all(count => count < places)
    expect occupancy.has_room(span, places) == fits
    if fits {
      occupancy.add(span)
      for minute in span.start..span.end { counts[minute] += 1 }
    }
  }
}

test "a gap is used only if it's long enough" {
  var occupancy = Occupancy()
  for start in [30, 10] { occupancy.add(Span { start, end: start + 10 }) }
  expect occupancy.next_room(0, 10, 1) == 0
  expect occupancy.next_room(1, 10, 1) == 20
  expect occupancy.next_room(1, 11, 1) == 40
  expect occupancy.next_room(50, 10, 1) == 50
  expect occupancy.next_room(1, 99, 2) == 1
}

test "the next room is where a count of each minute finds it" (
  requests: List<(Short, Short)>,
  places: Few,
) {
  var occupancy = Occupancy(), counts = Map<Int, Int>()
  for (wanted, length) in requests {
    var start = wanted * 3
    while counts.any((minute, count) => start <= minute < start + length and count >= places) {
      start += 1
    }

    expect occupancy.next_room(wanted * 3, length, places) == start
    occupancy.add(Span { start, end: start + length })
    for minute in start..start + length { counts.increment(minute) }
  }
}

test "room reaches back as far as a count of each minute says" (
  requests: List<(Short, Short)>,
  places: Few,
) {
  var occupancy = Occupancy(), counts = List.filled(48, 0)
  for (wanted, length) in requests {
    span = Span { start: wanted * 3, end: wanted * 3 + length }
    var start = span.end
    while start > span.start and counts[start - 1] < places { start -= 1 }
    expect occupancy.room_since(span, places) == start
    if start < span.end {
      occupancy.add(Span { ..span, start })
      for minute in start..span.end { counts[minute] += 1 }
    }
  }
}
