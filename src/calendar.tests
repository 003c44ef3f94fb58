fn booked(spans: [(Int, Int)]) -> Calendar {
  var calendar = Calendar()
  for (start, end) in spans {
    if calendar.next_free(start, end - start) != start { panic("only a free span can be booked") }
    calendar.book(Span { start, end })
  }

  calendar
}

test "a gap is used only if it's long enough" {
  calendar = booked([(30, 40), (10, 20)])
  expect calendar.next_free(0, 10) == 0
  expect calendar.next_free(1, 10) == 20
  expect calendar.next_free(1, 11) == 40
  expect calendar.next_free(50, 10) == 50
}

test "the soonest of the candidates is chosen, and the first on a tie" {
  calendars = [Calendar(), booked([(0, 30)]), booked([(0, 20)]), booked([(0, 20)])]
  expect first_opening(calendars, [1, 2, 3], 5, 10) == Opening { index: 2, start: 20 }
  expect first_opening(calendars, [1, 0], 5, 10) == Opening { index: 0, start: 5 }
}

type Short = Int where 1 <= it <= 12

test "a calendar agrees with a set of busy minutes" (requests: List<(Short, Short)>) {
  var calendar = Calendar(), busy = Set<Int>()
  for (wanted, length) in requests {
    var start = wanted * 5
    while busy.any(minute => start <= minute < start + length) { start += 1 }
    expect calendar.next_free(wanted * 5, length) == start

    calendar.book(Span { start, end: start + length })
    for minute in start..start + length { busy.add(minute) }
  }
}
