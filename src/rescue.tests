// These tests save mixed dough that the usual order would lose, by another order or by a last turn.
import server/scenarios
import ./booking_summary { one_deck, summary }
import ./tool_helpers { expect_timeline, morning_bakery }

// ---- Other orders ----

test "mixed batches choose by the plan's times, unless their own times lose fewer" {
  rest = "{one_deck}; now 4:30; batch a of rye mix 4:00; batch b of rye mix 4:01"
  expect summary("{rest}; mixed a at 4:30; mixed b at 4:00")
    == ["b 04:00-05:00 deck 0 cart 0", "a 04:30-05:40 deck 0 cart 0"]

  // Either order loses one.
  expect summary("{rest}; mixed a at 4:29; mixed b at 4:00")
    == ["b lost", "a 04:29-05:29 deck 0 cart 0"]
}

test "on the second try, the plan's order breaks a tie between mixed batches" {
  expect summary("""
    {one_deck}; now 4:00; batch first of rye mix 3:00
    batch z of bun mix 4:10; batch a of bun mix 4:05; mixed a at 3:30; mixed z at 3:30
    dough tart proof 30 tolerance 0 bake 10 at 230; batch t of tart mix 3:00; mixed t at 4:00
    """)
    == [
      "t 04:00-04:30 deck 0 cart 0",
      "z 03:30-04:40 deck 0 cart 0",
      "a 03:30-05:00 deck 0 cart 0",
      "first 04:20-05:20 deck 0 cart 0",
    ]
}

test "an unmixed batch gives way to save one that's mixed" with scenarios {
  expect_timeline(
    """
      deck top at 240; carts 1
      dough baguette proof 60 tolerance 10 bake 25 at 240
      dough country proof 90 tolerance 20 bake 45 at 240
      batch stick of baguette mix 04:00; batch loaf of country mix 04:00
      now 04:28; mixed loaf at 04:00
      """,
    """
      04:28  stick  don't mix yet: pushed back to 05:15
      05:15  stick  mix baguette
      05:30  loaf   load deck top (240°) with cart 1, proofed 90 min
      06:15  loaf   unload deck top, release cart 1
      06:15  loaf   done
      06:15  stick  load deck top (240°) with cart 1, proofed 60 min
      06:40  stick  unload deck top, release cart 1
      06:40  stick  done

      2 batches done by 06:40: 0 cooled, 1 pushed back.
      """,
  )
}

const one_deck_bakery = """
  deck top at 240; carts 1; cooler holds 1 slows 4
  dough baguette proof 60 tolerance 10 bake 25 at 240
  dough country proof 90 tolerance 20 bake 45 at 240
  dough brioche proof 75 tolerance 15 bake 30 at 240
  """

test "mixing a batch as a replanned timeline said doesn't lose another" with scenarios {
  expect_timeline(
    """
      {one_deck_bakery}
      batch a of country mix 04:55; batch b of brioche mix 04:50; batch c of baguette mix 05:15
      now 05:15; mixed a at 04:55; mixed b at 04:55; mixed c at 05:15
      """,
    """
      06:05  c  move to the cooler until 07:25
      06:10  b  load deck top (240°) with cart 1, proofed 75 min
      06:40  b  unload deck top, release cart 1
      06:40  b  done
      06:40  a  load deck top (240°) with cart 1, proofed 105 min
      07:25  a  unload deck top, release cart 1
      07:25  a  done
      07:25  c  load deck top (240°) with cart 1 from the cooler, proofed 70 min
      07:50  c  unload deck top, release cart 1
      07:50  c  done

      3 batches done by 07:50: 1 cooled, 0 pushed back.
      """,
  )
}

test "the batches of the two latest mixes give way to save them all" with scenarios {
  expect_timeline(
    """
      {one_deck_bakery}
      batch a of country mix 05:10; batch b of baguette mix 05:05
      batch c of brioche mix 05:00; batch d of baguette mix 05:00
      now 05:15; mixed a at 05:15; mixed b at 05:10; mixed c at 05:00; mixed d at 05:00
      """,
    """
      06:00  d  load deck top (240°) with cart 1, proofed 60 min
      06:08  b  move to the cooler until 06:55
      06:25  d  unload deck top, release cart 1
      06:25  d  done
      06:25  c  load deck top (240°) with cart 1, proofed 85 min
      06:55  c  unload deck top, release cart 1
      06:55  c  done
      06:55  b  load deck top (240°) with cart 1 from the cooler, proofed 69 min
      07:00  a  move to the cooler until 07:20
      07:20  b  unload deck top, release cart 1
      07:20  b  done
      07:20  a  load deck top (240°) with cart 1 from the cooler, proofed 110 min
      08:05  a  unload deck top, release cart 1
      08:05  a  done

      4 batches done by 08:05: 2 cooled, 0 pushed back.
      """,
  )
}

test "a batch isn't lost beside a cooler that's about to be empty" with scenarios {
  expect_timeline(
    """
      {morning_bakery}
      batch a of baguette mix 04:00; batch b of brioche mix 03:45
      now 05:03; down top until 05:20; mixed a at 04:00; mixed b at 03:45; cooled b at 05:00
      """,
    """
      05:03  b  load deck low (190°) with cart 1 from the cooler, proofed 75 min
      05:06  a  move to the cooler until 05:20
      05:20  a  load deck top (240°) with cart 2 from the cooler, proofed 69 min
      05:33  b  unload deck low, release cart 1
      05:33  b  done
      05:45  a  unload deck top, release cart 2
      05:45  a  done

      2 batches done by 05:45: 1 cooled, 0 pushed back.
      """,
  )
}

// a is only saved if c chooses among the unmixed batches. Each pie has a deck of its own, and was
// mixed at one of these minutes past five, which are all later than c's mix.
fn losses_with_later_mixes(minutes: [Int], extra: Str = "") -> Int {
  var lines = """
    deck top at 240; carts 99; cooler holds 1 slows 4; now 5:30; {extra}
    dough baguette proof 60 tolerance 10 bake 25 at 240
    dough country proof 90 tolerance 20 bake 45 at 240
    dough brioche proof 75 tolerance 15 bake 30 at 240
    batch a of country mix 4:55; batch b of brioche mix 4:50; batch c of baguette mix 5:15
    mixed a at 4:55; mixed b at 4:55; mixed c at 5:15
    """
  for i, minute in minutes {
    lines.add("; deck d{i} at 180; batch p{i} of pie mix 5:00; mixed p{i} at 5:{minute}")
  }

  summary(lines).count(line => line.ends_with(" lost"))
}

test "ten more orders are tried, one for each mix time of the dough that's still proofing" {
  nine = List.filled_by(9, i => 16 + i)
  expect losses_with_later_mixes(nine) == 0
  expect losses_with_later_mixes(nine + [25]) == 1
  expect losses_with_later_mixes(nine + nine) == 0
  gone = each("done p9", "loaded p9 at 5:30 on d9 with cart 1")
  expect losses_with_later_mixes(nine + [25], gone) == 0
}

// ---- Last turns ----

test "a last turn saves a batch that always chooses before the one in the cooler" with scenarios {
  expect_timeline(
    """
      {morning_bakery}
      dough roll proof 55 tolerance 20 bake 30 at 190
      batch a of baguette mix 04:00; batch b of roll mix 04:05
      now 05:03; down top until 05:20; mixed a at 04:00; mixed b at 04:05; cooled b at 05:00
      """,
    """
      05:03  b  load deck low (190°) with cart 1 from the cooler, proofed 55 min
      05:06  a  move to the cooler until 05:20
      05:20  a  load deck top (240°) with cart 2 from the cooler, proofed 69 min
      05:33  b  unload deck low, release cart 1
      05:33  b  done
      05:45  a  unload deck top, release cart 2
      05:45  a  done

      2 batches done by 05:45: 1 cooled, 0 pushed back.
      """,
  )
}

test "dough with no tolerance takes the next load that a stay gets it to exactly" with scenarios {
  expect_timeline(
    """
      deck top at 240; carts 1; cooler holds 1 slows 4
      dough baguette proof 60 tolerance 0 bake 25 at 240
      batch a of baguette mix 04:00
      now 04:30; mixed a at 04:00; down top until {each("05:01", "05:02", "05:03")}
      """,
    """
      04:59  a  move to the cooler until 05:03
      05:03  a  load deck top (240°) with cart 1 from the cooler, proofed 60 min
      05:28  a  unload deck top, release cart 1
      05:28  a  done

      1 batch done by 05:28: 1 cooled, 0 pushed back.
      """,
  )
}

// A pie has no tolerance, so from this cooler it can only be loaded at 05:03, 05:06, 05:09 and so
// on.
const late_pie = """
  deck low at 180; carts 2; cooler holds 1 slows 4; down low until 5:01
  batch a of pie mix 4:00; mixed a at 4:00
  """

test "a last turn moves no other batch, and comes after them all" {
  expect summary("{late_pie}; now 4:01; batch b of pie mix 4:01")
    == ["b 04:01-05:01 deck 0 cart 0", "a 04:00-05:33 deck 0 cart 0 cooled from 04:49"]
}

test "a last turn passes over a gap that has no exact load" {
  expect summary("{late_pie}; now 4:01; batch b of pie mix 4:32")
    == ["b 04:32-05:32 deck 0 cart 0", "a 04:00-06:03 deck 0 cart 0 cooled from 04:39"]
}

test "a last turn calls for no move before now" {
  expect summary("{late_pie}; now 4:59") == ["a 04:00-05:03 deck 0 cart 0 cooled from 04:59"]
  expect summary("{late_pie}; now 5:00") == ["a lost"]
}

test "of two lost batches, the one that chose first has the first last turn" {
  rest = "{late_pie}; now 4:01; batch z of pie mix 3:59; mixed z at 4:00"
  expect summary(rest) == ["a lost", "z 04:00-05:03 deck 0 cart 0 cooled from 04:59"]
  expect summary(rest.replace("holds 1", "holds 2")) == [
    "z 04:00-05:03 deck 0 cart 0 cooled from 04:59",
    "a 04:00-05:33 deck 0 cart 0 cooled from 04:49",
  ]
}

test "an unmixed batch with no tolerance is pushed back, and doesn't take a later load" {
  expect summary("{late_pie.replace("mixed a at 4:00", "")}; now 4:00")
    == ["a 04:01-05:01 deck 0 cart 0"]
}
