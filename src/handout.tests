fn need_of(kind: Int, start: Size, end: Size) -> Need { Need { kind, start, end } }

fn all_free(kinds: [Int]) -> List<Unit> { kinds.map(kind => Unit { kind, free_from: 0 }) }

test "units are handed out in the order of the day, and change hands within a minute" {
  needs = [need_of(0, 40, 80), need_of(0, 30, 60), need_of(0, 0, 30), need_of(0, 0, 40)]
  expect hand_out(all_free([0, 0]), needs) == [1, 0, 0, 1]
}

test "a need only gets a unit of its kind" {
  needs = [need_of(180, 0, 9), need_of(230, 0, 9), need_of(230, 5, 9)]
  expect hand_out(all_free([230, 180, 230]), needs) == [1, 0, 2]
}

test "a unit is passed over until it's free" {
  stock = [Unit { kind: 0, free_from: 10 }, Unit { kind: 0, free_from: 0 }]
  expect hand_out(stock, [need_of(0, 0, 9), need_of(0, 9, 10), need_of(0, 10, 20)]) == [1, 1, 0]
}

type Short = Int where 1 <= it <= 12
type Kind = Int where 0 <= it <= 1

test "needs that fit by number all get a unit, and never share one" (
  requests: List<(Kind, Short, Short)>,
) {
  kinds = [0, 1, 0, 0, 1]
  var needs = List<Need>(), counts = List.filled(2, List.filled(48, 0))
  for (kind, wanted, length) in requests {
    need = need_of(kind, wanted * 3, wanted * 3 + length)
    if counts[kind][need.start..need.end].has(kinds.count(unit => unit == kind)) { continue }
    for minute in need.start..need.end { counts[kind][minute] += 1 }
    needs.push(need)
  }

  units = hand_out(all_free(kinds), needs)
  var taken = Set<(Int, Int)>()
  for i, need in needs {
    expect kinds[units[i]] == need.kind
    for minute in need.start..need.end { expect taken.add((units[i], minute)) }
  }
}
