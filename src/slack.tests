// These tests give the cooler some slack.
import server/scenarios { run_command }
import ./booking_summary { mixed_rye, one_deck, summary }
import ./plan { Cooler, Plan }
import ./sample_plans { Sample, Underway }
import ./schedule { Booking }
import ./tool_helpers { baguette_deck, expect_timeline, morning_plan, morning_timeline, with_tool }

test "a move comes sooner by the slack, and the load counts the longer stay" with scenarios {
  plan = morning_plan.utf8_lossy().replace("slows 4", "slows 4 slack 5")
  timeline = morning_timeline.utf8_lossy()
    .replace("05:05  baguette-2  move", "05:00  baguette-2  move")
    .replace("from the cooler, proofed 70 min", "from the cooler, proofed 66 min")
  expect timeline.bytes != morning_timeline
  expect_timeline(plan, timeline.trim_end())
}

test "with a slack of 0, a move is at the last minute that saves the batch" with scenarios {
  expect_timeline(
    """
      {baguette_deck}; carts 1; cooler holds 1 slows 4 slack 0
      batch a of baguette mix 04:00
      batch b of baguette mix 04:00
      """,
    """
      04:00  a  mix baguette
      04:00  b  mix baguette
      05:00  a  load deck top (240°) with cart 1, proofed 60 min
      05:05  b  move to the cooler until 05:25
      05:25  a  unload deck top, release cart 1
      05:25  a  done
      05:25  b  load deck top (240°) with cart 1 from the cooler, proofed 70 min
      05:50  b  unload deck top, release cart 1
      05:50  b  done

      2 batches done by 05:50: 1 cooled, 0 pushed back.
      """,
  )
}

test "each move has its slack, and a batch that can wait still isn't cooled" with scenarios {
  expect_timeline(
    """
      deck top at 230
      carts 1
      cooler holds 2 slows 3 slack 8
      dough country proof 90 tolerance 20 bake 20 at 230
      batch a of country mix 03:00
      batch b of country mix 03:00
      batch c of country mix 03:00
      batch d of country mix 03:05
      """,
    """
      03:00  a  mix country
      03:00  b  mix country
      03:00  c  mix country
      03:05  d  mix country
      04:29  d  move to the cooler until 05:30
      04:30  a  load deck top (230°) with cart 1, proofed 90 min
      04:32  c  move to the cooler until 05:10
      04:50  a  unload deck top, release cart 1
      04:50  a  done
      04:50  b  load deck top (230°) with cart 1, proofed 110 min
      05:10  b  unload deck top, release cart 1
      05:10  b  done
      05:10  c  load deck top (230°) with cart 1 from the cooler, proofed 104 min
      05:30  c  unload deck top, release cart 1
      05:30  c  done
      05:30  d  load deck top (230°) with cart 1 from the cooler, proofed 104 min
      05:50  d  unload deck top, release cart 1
      05:50  d  done

      4 batches done by 05:50: 2 cooled, 0 pushed back.
      """,
  )
}

test "a move may be in the minute of its mix, but not before" with scenarios {
  expect_timeline(
    """
      deck top at 200
      carts 1
      cooler holds 1 slows 2 slack 15
      dough loaf proof 10 tolerance 0 bake 70 at 200
      dough flat proof 10 tolerance 30 bake 5 at 200
      batch loaf-1 of loaf mix 05:00
      batch flat-1 of flat mix 05:10
      """,
    """
      05:00  loaf-1  mix loaf
      05:10  loaf-1  load deck top (200°) with cart 1, proofed 10 min
      05:10  flat-1  mix flat
      05:10  flat-1  move to the cooler until 06:20
      06:20  loaf-1  unload deck top, release cart 1
      06:20  loaf-1  done
      06:20  flat-1  load deck top (200°) with cart 1 from the cooler, proofed 35 min
      06:25  flat-1  unload deck top, release cart 1
      06:25  flat-1  done

      2 batches done by 06:25: 1 cooled, 0 pushed back.
      """,
  )
}

test "slack may bring a move back before midnight" with scenarios {
  expect_timeline(
    """
      {baguette_deck}; carts 1; cooler holds 1 slows 4 slack 6
      batch a of baguette mix 22:57
      batch b of baguette mix 22:57
      """,
    """
      22:57    a  mix baguette
      22:57    b  mix baguette
      23:56    b  move to the cooler until 00:22+1
      23:57    a  load deck top (240°) with cart 1, proofed 60 min
      00:22+1  a  unload deck top, release cart 1
      00:22+1  a  done
      00:22+1  b  load deck top (240°) with cart 1 from the cooler, proofed 65 min
      00:47+1  b  unload deck top, release cart 1
      00:47+1  b  done

      2 batches done by 00:47+1: 1 cooled, 0 pushed back.
      """,
  )
}

test "a day that's under way has slack too, but a recorded move stands" with scenarios {
  expect_timeline(
    """
      {baguette_deck}; carts 2; cooler holds 2 slows 4 slack 5
      batch a of baguette mix 04:00
      batch b of baguette mix 04:00
      batch c of baguette mix 04:30
      now 05:10
      loaded a at 05:00 on top with cart 1
      mixed b at 04:00
      cooled b at 05:03
      mixed c at 04:31
      """,
    """
      05:25  a  unload deck top, release cart 1
      05:25  a  done
      05:25  b  load deck top (240°) with cart 1 from the cooler, proofed 68 min
      05:33  c  move to the cooler until 05:50
      05:50  b  unload deck top, release cart 1
      05:50  b  done
      05:50  c  load deck top (240°) with cart 1 from the cooler, proofed 66 min
      06:15  c  unload deck top, release cart 1
      06:15  c  done

      3 batches done by 06:15: 1 cooled, 0 pushed back.
      """,
  )
}

test "slack may bring a move to now, into the place that a load has just freed" with scenarios {
  expect_timeline(
    """
      {baguette_deck}; deck low at 190; carts 2; cooler holds 1 slows 4 slack 5
      dough roll proof 55 tolerance 20 bake 42 at 190
      batch a of baguette mix 04:00; batch b of roll mix 04:05
      now 05:03; down top until 05:20; mixed a at 04:00; mixed b at 04:05; cooled b at 05:00
      """,
    """
      05:03  b  load deck low (190°) with cart 1 from the cooler, proofed 55 min
      05:03  a  move to the cooler until 05:20
      05:20  a  load deck top (240°) with cart 2 from the cooler, proofed 67 min
      05:45  b  unload deck low, release cart 1
      05:45  b  done
      05:45  a  unload deck top, release cart 2
      05:45  a  done

      2 batches done by 05:45: 1 cooled, 0 pushed back.
      """,
  )
}

test "a slack that isn't a whole number is a mistake in the plan" with scenarios {
  plan = """
    {baguette_deck}
    cooler holds 1 slows 4 {each("slack 2.5", "slack")}
    carts 1
    batch a of baguette mix 04:00
    batch b of baguette mix 04:00
    """

  with_tool(() => {
    refusal = run_command("-", input: plan)
    expect refusal.exit_code == 1 and refusal.stdout == ""
    expect refusal.stderr.starts_with("sequencer: line 3: ")
  })
}

const two_ryes = "{one_deck}; batch a of rye mix 4:00; batch b of rye mix 4:00"

test "slack never leaves a batch underproofed" {
  // 46 minutes outside and 54 inside would make 59 and a half.
  slack = each(13, 14, 1_000_000)
  expect summary("{two_ryes}; cooler holds 1 slows 4 slack {slack}")[1]
    == "b 04:00-05:40 deck 0 cart 0 cooled from 04:47"
}

test "a dough with no tolerance gets no slack" {
  expect summary("""
    deck low at 180; carts 1; cooler holds 1 slows 4 slack 5
    batch a of pie mix 4:00; batch b of pie mix 4:00
    """)[1]
    == "b 04:00-05:30 deck 0 cart 0 cooled from 04:50"
}

test "slack doesn't call for a move before now" {
  rest = "{mixed_rye}; cooler holds 1 slows 4 slack 5; down top until 5:40"
  expect summary("{rest}; now 4:58") == ["a 04:00-05:40 deck 0 cart 0 cooled from 04:58"]
  expect summary("{rest}; now 5:00") == ["a 04:00-05:40 deck 0 cart 0 cooled from 05:00"]
  expect summary("{rest}; now 5:01") == ["a lost"]
}

test "a move waits for the cooler's place, whether the stay before it is recorded or not" {
  rest = "{two_ryes}; cooler holds 1 slows 4 slack 5; batch c of rye mix 4:42"
  record = each("", "now 5:00; mixed a at 4:00; mixed b at 4:00; mixed c at 4:42; cooled b at 4:55")
  expect summary("{rest}; {record}")[1..] == [
    "b 04:00-05:40 deck 0 cart 0 cooled from 04:55",
    "c 04:42-06:20 deck 0 cart 0 cooled from 05:40",
  ]
}

// c chooses last, but its stay ends in the minutes that b would like as slack.
test "one batch's slack never takes the place that saves another" {
  expect summary("""
    deck top at 230; deck low at 180; carts 2; cooler holds 1 slows 4 slack 5
    dough quick proof 30 tolerance 10 bake 10 at 180
    now 4:00; down top until 5:12; down low until 5:08
    batch b of rye mix 4:00; batch c of quick mix 4:31; mixed c at 4:00
    """)
    == [
      "b 04:00-05:12 deck 0 cart 1 cooled from 05:08",
      "c 04:00-05:08 deck 1 cart 0 cooled from 04:25",
    ]
}

// Until x leaves at 05:00, there's one place for a and b.
test "of two batches that want the same room as slack, the one that chose first has it" {
  expect summary("""
    deck top at 230; deck mid at 230; deck low at 180; carts 3; cooler holds 2 slows 4 slack 10
    now 4:00; down top until 5:20; down mid until 5:40
    batch x of pie mix 3:00; mixed x at 3:15; cooled x at 4:00
    batch a of rye mix 4:00; batch b of rye mix 4:01
    """)[1..]
    == [
      "a 04:00-05:20 deck 0 cart 1 cooled from 04:56",
      "b 04:01-05:40 deck 1 cart 0 cooled from 05:00",
    ]
}

test "a move that a last turn calls for has its slack" {
  expect summary("""
    {one_deck}; deck low at 180; cooler holds 1 slows 4 slack 5; now 4:30; down top until 5:40
    dough roll proof 20 tolerance 60 bake 9 at 180
    batch a of rye mix 4:00; mixed a at 4:00
    batch b of roll mix 4:05; mixed b at 4:05; cooled b at 4:30
    """)
    == [
      "b 04:05-04:30 deck 1 cart 0 cooled from 04:30",
      "a 04:00-05:40 deck 0 cart 0 cooled from 04:55",
    ]
}

// Only the start of a stay that's called for may differ, and by no more than the slack.
fn expect_only_sooner_moves(day: Plan) {
  cooler = day.cooler else return
  strict = schedule.book_day(Plan { ..day, cooler: Cooler { ..cooler, slack: 0 } })
  eased = schedule.book_day(day)
  expect eased.lost == strict.lost and eased.bookings.size == strict.bookings.size
  for i, booking in eased.bookings {
    before = strict.bookings[i]
    expect Booking { ..booking, stay: before.stay } == before
    expect (booking.stay is none) == (before.stay is none)
    sooner_by = (before.stay?.start else 0) - (booking.stay?.start else 0)
    expect 0 <= sooner_by <= if booking.batch.is_in_cooler() { 0 } else { cooler.slack }
  }
}

test "slack changes nothing in a day but the times of its moves" (sample: Sample) {
  expect_only_sooner_moves(sample.to_plan())
}

test "slack changes nothing in a replanned day but the times of its moves" (sample: Underway) {
  expect_only_sooner_moves(sample.to_plan())
}
