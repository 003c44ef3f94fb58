// These tests give the cooler some slack, with the real main on a simulated machine.
import server/scenarios { run_command }
import ./tool_helpers { expect_timeline, morning_plan, morning_timeline, with_tool }

const baguette_deck = """
  deck top at 240
  dough baguette proof 60 tolerance 10 bake 25 at 240
  """

test "a move comes sooner by the slack, and the load counts the longer stay" with scenarios {
  plan = morning_plan.utf8_lossy().replace("slows 4", "slows 4 slack 5")
  timeline = morning_timeline.utf8_lossy()
    .replace("05:05  baguette-2  move", "05:00  baguette-2  move")
    .replace("from the cooler, proofed 70 min", "from the cooler, proofed 66 min")
  expect timeline.bytes != morning_timeline
  expect_timeline(plan, timeline.trim_end())
}

test "with a slack of 0, a move is at the last minute that saves the batch" with scenarios {
  expect_timeline(
    """
      {baguette_deck}; carts 1; cooler holds 1 slows 4 slack 0
      batch a of baguette mix 04:00
      batch b of baguette mix 04:00
      """,
    """
      04:00  a  mix baguette
      04:00  b  mix baguette
      05:00  a  load deck top (240°) with cart 1, proofed 60 min
      05:05  b  move to the cooler until 05:25
      05:25  a  unload deck top, release cart 1
      05:25  a  done
      05:25  b  load deck top (240°) with cart 1 from the cooler, proofed 70 min
      05:50  b  unload deck top, release cart 1
      05:50  b  done

      2 batches done by 05:50: 1 cooled, 0 pushed back.
      """,
  )
}

test "each move has its slack, and a batch that can wait still isn't cooled" with scenarios {
  expect_timeline(
    """
      deck top at 230
      carts 1
      cooler holds 2 slows 3 slack 8
      dough country proof 90 tolerance 20 bake 20 at 230
      batch a of country mix 03:00
      batch b of country mix 03:00
      batch c of country mix 03:00
      batch d of country mix 03:05
      """,
    """
      03:00  a  mix country
      03:00  b  mix country
      03:00  c  mix country
      03:05  d  mix country
      04:29  d  move to the cooler until 05:30
      04:30  a  load deck top (230°) with cart 1, proofed 90 min
      04:32  c  move to the cooler until 05:10
      04:50  a  unload deck top, release cart 1
      04:50  a  done
      04:50  b  load deck top (230°) with cart 1, proofed 110 min
      05:10  b  unload deck top, release cart 1
      05:10  b  done
      05:10  c  load deck top (230°) with cart 1 from the cooler, proofed 104 min
      05:30  c  unload deck top, release cart 1
      05:30  c  done
      05:30  d  load deck top (230°) with cart 1 from the cooler, proofed 104 min
      05:50  d  unload deck top, release cart 1
      05:50  d  done

      4 batches done by 05:50: 2 cooled, 0 pushed back.
      """,
  )
}

test "a move may be in the minute of its mix, but not before" with scenarios {
  expect_timeline(
    """
      deck top at 200
      carts 1
      cooler holds 1 slows 2 slack 15
      dough loaf proof 10 tolerance 0 bake 70 at 200
      dough flat proof 10 tolerance 30 bake 5 at 200
      batch loaf-1 of loaf mix 05:00
      batch flat-1 of flat mix 05:10
      """,
    """
      05:00  loaf-1  mix loaf
      05:10  loaf-1  load deck top (200°) with cart 1, proofed 10 min
      05:10  flat-1  mix flat
      05:10  flat-1  move to the cooler until 06:20
      06:20  loaf-1  unload deck top, release cart 1
      06:20  loaf-1  done
      06:20  flat-1  load deck top (200°) with cart 1 from the cooler, proofed 35 min
      06:25  flat-1  unload deck top, release cart 1
      06:25  flat-1  done

      2 batches done by 06:25: 1 cooled, 0 pushed back.
      """,
  )
}

test "slack may bring a move back before midnight" with scenarios {
  expect_timeline(
    """
      {baguette_deck}; carts 1; cooler holds 1 slows 4 slack 6
      batch a of baguette mix 22:57
      batch b of baguette mix 22:57
      """,
    """
      22:57    a  mix baguette
      22:57    b  mix baguette
      23:56    b  move to the cooler until 00:22+1
      23:57    a  load deck top (240°) with cart 1, proofed 60 min
      00:22+1  a  unload deck top, release cart 1
      00:22+1  a  done
      00:22+1  b  load deck top (240°) with cart 1 from the cooler, proofed 65 min
      00:47+1  b  unload deck top, release cart 1
      00:47+1  b  done

      2 batches done by 00:47+1: 1 cooled, 0 pushed back.
      """,
  )
}

test "a day that's under way has slack too, but a recorded move stands" with scenarios {
  expect_timeline(
    """
      {baguette_deck}; carts 2; cooler holds 2 slows 4 slack 5
      batch a of baguette mix 04:00
      batch b of baguette mix 04:00
      batch c of baguette mix 04:30
      now 05:10
      loaded a at 05:00 on top with cart 1
      mixed b at 04:00
      cooled b at 05:03
      mixed c at 04:31
      """,
    """
      05:25  a  unload deck top, release cart 1
      05:25  a  done
      05:25  b  load deck top (240°) with cart 1 from the cooler, proofed 68 min
      05:33  c  move to the cooler until 05:50
      05:50  b  unload deck top, release cart 1
      05:50  b  done
      05:50  c  load deck top (240°) with cart 1 from the cooler, proofed 66 min
      06:15  c  unload deck top, release cart 1
      06:15  c  done

      3 batches done by 06:15: 1 cooled, 0 pushed back.
      """,
  )
}

test "a slack that isn't a whole number is a mistake in the plan" with scenarios {
  plan = """
    {baguette_deck}
    cooler holds 1 slows 4 {each("slack 2.5", "slack")}
    carts 1
    batch a of baguette mix 04:00
    batch b of baguette mix 04:00
    """

  with_tool(() => {
    refusal = run_command("-", input: plan)
    expect refusal.exit_code == 1 and refusal.stdout == ""
    expect refusal.stderr.starts_with("sequencer: line 3: ")
  })
}
