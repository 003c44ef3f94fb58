fn dough_of(proof: Positive, tolerance: plan.Whole) -> Dough {
  Dough { name: "rye", proof, tolerance, bake: 40, temperature: 230 }
}

fn can_load_rye(warm: Size, cooled: Size) -> Bool {
  Progress { warm, cooled, slowdown: 4 }.can_load(dough_of(60, 10))
}

test can_load_rye {
  59, 0  => false
  59, 3  => false
  59, 4  => true
  60, 0  => true
  70, 0  => true
  70, 1  => false
  0, 280 => true
  0, 281 => false
}

test "the shortest stay is the one that trying every stay finds" {
  dough = dough_of(each(1, 5), each(0, 1, 3))
  slowdown = each(2, 3, 4)
  longest = dough.proof + dough.tolerance
  for wait in longest + 1..40 {
    fitting = List.filled_by(wait + 1, stay => stay).first_where(stay => {
      dough.proof * slowdown <= (wait - stay) * slowdown + stay <= longest * slowdown
    })

    expect shortest_stay(dough, wait, slowdown) == fitting
  }
}

test "the longest stay is the one that trying every stay finds" {
  dough = dough_of(each(1, 5), 0)
  slowdown = each(2, 3, 4)
  for wait in dough.proof..40 {
    fitting = List
      .filled_by(wait + 1, stay => stay)
      .last_where(stay => { dough.proof * slowdown <= (wait - stay) * slowdown + stay })

    expect longest_stay(dough, wait, slowdown) == fitting
  }
}
