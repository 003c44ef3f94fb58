type Short = Int where 1 <= it <= 12
type Few = Int where 1 <= it <= 3

test "there's room just when a count of each minute says so" (
  requests: List<(Short, Short)>,
  places: Few,
) {
  var occupancy = Occupancy(), counts = List.filled(48, 0)
  for (wanted, length) in requests {
    span = Span { start: wanted * 3, end: wanted * 3 + length }
    fits = counts[span.start..span.end].all(count => count < places)
    expect occupancy.has_room(span, places) == fits
    if fits {
      occupancy.add(span)
      for minute in span.start..span.end { counts[minute] += 1 }
    }
  }
}
