// These tests replan days that are under way, with the real main on a simulated machine.
import server/scenarios { CommandResult, run_command }
import ./plain_schedule
import ./plain_timeline
import ./sample_plans { Sample, Underway }
import ./tool_helpers { expect_timeline, morning_bakery, morning_plan, with_tool }

test "a mix whose time has passed is done now, or just in time for its load" with scenarios {
  expect_timeline(
    """
      {morning_bakery}
      batch early-baguette of baguette mix 03:00; done early-baguette
      batch a of baguette mix 04:00; batch b of baguette mix 04:59
      now 05:00
      """,
    """
      05:00  b  don't mix yet: pushed back to 05:25
      05:00  a  mix baguette
      05:25  b  mix baguette
      06:00  a  load deck top (240°) with cart 1, proofed 60 min
      06:25  a  unload deck top, release cart 1
      06:25  a  done
      06:25  b  load deck top (240°) with cart 1, proofed 60 min
      06:50  b  unload deck top, release cart 1
      06:50  b  done

      2 batches done by 06:50: 0 cooled, 1 pushed back.
      """,
  )
}

test "a mix that's due just now may still be cooled" with scenarios {
  expect_timeline(
    """
      {morning_bakery}
      batch a of baguette mix 05:00; batch b of baguette mix 05:00; now 05:00
      """,
    """
      05:00  a  mix baguette
      05:00  b  mix baguette
      06:00  a  load deck top (240°) with cart 1, proofed 60 min
      06:05  b  move to the cooler until 06:25
      06:25  a  unload deck top, release cart 1
      06:25  a  done
      06:25  b  load deck top (240°) with cart 1 from the cooler, proofed 70 min
      06:50  b  unload deck top, release cart 1
      06:50  b  done

      2 batches done by 06:50: 1 cooled, 0 pushed back.
      """,
  )
}

test "a loaded batch keeps its deck and cart until its bake ends, or until now" with scenarios {
  expect_timeline(
    """
      {morning_bakery}
      dough roll proof 5 tolerance 60 bake 10 at 190
      batch a of baguette mix 03:00; batch b of brioche mix 03:00; batch c of roll mix 05:00
      loaded a at 04:00 on top with cart 2; loaded b at 04:45 on low with cart 1
      now 05:00; down low until 05:10
      """,
    """
      05:00  a  unload deck top, release cart 2
      05:00  a  done
      05:00  c  mix roll
      05:15  b  unload deck low, release cart 1
      05:15  b  done
      05:15  c  load deck low (190°) with cart 1, proofed 15 min
      05:25  c  unload deck low, release cart 1
      05:25  c  done

      3 batches done by 05:25: 0 cooled, 0 pushed back.
      """,
  )
}

test "a deck that's down finishes its bake, and takes the next once it's back" with scenarios {
  expect_timeline(
    """
      deck top at 240; deck middle at 240; carts 3
      dough baguette proof 60 tolerance 10 bake 25 at 240
      batch a of baguette mix 04:00; batch b of baguette mix 04:10; batch c of baguette mix 04:20
      now 05:05; down top until 05:30
      loaded a at 05:00 on top with cart 2; mixed b at 04:10; mixed c at 04:20
      """,
    """
      05:10  b  load deck middle (240°) with cart 1, proofed 60 min
      05:25  a  unload deck top, release cart 2
      05:25  a  done
      05:30  c  load deck top (240°) with cart 2, proofed 70 min
      05:35  b  unload deck middle, release cart 1
      05:35  b  done
      05:55  c  unload deck top, release cart 2
      05:55  c  done

      3 batches done by 05:55: 0 cooled, 0 pushed back.
      """,
  )
}

test "late mixes, a finished bake and an overdue one" with scenarios {
  expect_timeline(
    """
      {morning_bakery}
      batch early-baguette of baguette mix 03:00
      batch a of baguette mix 03:30; batch b of baguette mix 04:30
      batch c of baguette mix 04:40; batch d of brioche mix 03:30
      now 05:00; done early-baguette; loaded a at 04:32 on top with cart 2; mixed d at 03:50
      """,
    """
      05:00  a  unload deck top, release cart 2
      05:00  a  done
      05:00  c  don't mix yet: pushed back to 05:25
      05:00  b  mix baguette
      05:05  d  load deck low (190°) with cart 1, proofed 75 min
      05:25  c  mix baguette
      05:35  d  unload deck low, release cart 1
      05:35  d  done
      06:00  b  load deck top (240°) with cart 1, proofed 60 min
      06:25  b  unload deck top, release cart 1
      06:25  b  done
      06:25  c  load deck top (240°) with cart 1, proofed 60 min
      06:50  c  unload deck top, release cart 1
      06:50  c  done

      4 batches done by 06:50: 0 cooled, 1 pushed back.
      """,
  )
}

test "a batch that's past saving is lost" with scenarios {
  expect_timeline(
    """
      {morning_bakery}
      batch a of baguette mix 04:00; batch b of baguette mix 04:00
      done a; mixed b at 04:00; now 05:11
      """,
    """
      05:11  b  lost: can't be loaded before it overproofs

      Nothing left to bake: 1 lost.
      """,
  )
}

test "the columns fit a loss, and losses come first" with scenarios {
  expect_timeline(
    """
      {morning_bakery}
      batch a of baguette mix 21:00; batch last-one of baguette mix 22:00
      batch b of country mix 22:00
      now 23:59; loaded a at 23:00 on top with cart 1; mixed last-one at 22:00; mixed b at 22:20
      """,
    """
      23:59    last-one  lost: can't be loaded before it overproofs
      23:59    a         unload deck top, release cart 1
      23:59    a         done
      23:59    b         load deck top (240°) with cart 1, proofed 99 min
      00:44+1  b         unload deck top, release cart 1
      00:44+1  b         done

      2 batches done by 00:44+1: 0 cooled, 0 pushed back, 1 lost.
      """,
  )
}

test "a morning that has gone to plan carries on as it was posted" with scenarios {
  expect_timeline(
    """
      {morning_plan.utf8_lossy()}
      now 05:10
      mixed baguette-1 at 04:00; mixed baguette-2 at 04:00; mixed brioche-1 at 04:00
      mixed country-1 at 04:30; mixed baguette-3 at 04:50
      loaded baguette-1 at 05:00 on top with cart 1; cooled baguette-2 at 05:05
      """,
    """
      05:15  brioche-1   load deck low (190°) with cart 2, proofed 75 min
      05:25  baguette-1  unload deck top, release cart 1
      05:25  baguette-1  done
      05:25  baguette-2  load deck top (240°) with cart 1 from the cooler, proofed 70 min
      05:45  brioche-1   unload deck low, release cart 2
      05:45  brioche-1   done
      05:50  baguette-2  unload deck top, release cart 1
      05:50  baguette-2  done
      05:50  baguette-3  load deck top (240°) with cart 1, proofed 60 min
      06:15  baguette-3  unload deck top, release cart 1
      06:15  baguette-3  done
      06:15  country-1   load deck top (240°) with cart 1, proofed 105 min
      07:00  country-1   unload deck top, release cart 1
      07:00  country-1   done

      5 batches done by 07:00: 0 cooled, 0 pushed back.
      """,
  )
}

test "a failed deck loses the batch in the cooler, and another gets its place" with scenarios {
  expect_timeline(
    """
      {morning_plan.utf8_lossy()}
      now 05:10; down top until 05:40
      loaded baguette-1 at 05:00 on top with cart 1
      mixed baguette-2 at 04:00; cooled baguette-2 at 05:05
      mixed brioche-1 at 04:00; mixed country-1 at 04:30
      """,
    """
      05:10  baguette-2  lost: can't be loaded before it overproofs
      05:10  baguette-3  mix baguette
      05:15  brioche-1   load deck low (190°) with cart 2, proofed 75 min
      05:25  baguette-1  unload deck top, release cart 1
      05:25  baguette-1  done
      05:45  brioche-1   unload deck low, release cart 2
      05:45  brioche-1   done
      06:10  baguette-3  load deck top (240°) with cart 1, proofed 60 min
      06:15  country-1   move to the cooler until 06:35
      06:35  baguette-3  unload deck top, release cart 1
      06:35  baguette-3  done
      06:35  country-1   load deck top (240°) with cart 1 from the cooler, proofed 110 min
      07:20  country-1   unload deck top, release cart 1
      07:20  country-1   done

      4 batches done by 07:20: 1 cooled, 0 pushed back, 1 lost.
      """,
  )
}

test "a batch that was cooled early finishes its proof there, past midnight" with scenarios {
  expect_timeline(
    """
      {morning_bakery}
      batch a of baguette mix 22:30; batch b of brioche mix 22:50
      now 23:50; down low until 00:40+1; down top until 22:00
      mixed a at 22:40; cooled a at 23:33; mixed b at 23:20
      """,
    """
      00:01+1  a  load deck top (240°) with cart 1 from the cooler, proofed 60 min
      00:26+1  a  unload deck top, release cart 1
      00:26+1  a  done
      00:40+1  b  load deck low (190°) with cart 1, proofed 80 min
      01:10+1  b  unload deck low, release cart 1
      01:10+1  b  done

      2 batches done by 01:10+1: 0 cooled, 0 pushed back.
      """,
  )
}

test "a batch that has only just gone into the cooler is fetched from it" with scenarios {
  expect_timeline(
    """
      {morning_bakery}
      batch a of baguette mix 04:00; mixed a at 04:00; cooled a at 05:05; now 05:05
      """,
    """
      05:05  a  load deck top (240°) with cart 1 from the cooler, proofed 65 min
      05:30  a  unload deck top, release cart 1
      05:30  a  done

      1 batch done by 05:30: 0 cooled, 0 pushed back.
      """,
  )
}

test "a record that can't be true is a mistake in the plan" with scenarios {
  (record, complaint) = each(
    (
      "now 05:10\nloaded a at 05:00 on top with cart 1\nloaded b at 05:05 on low with cart 1",
      "line 12: cart 1 has two batches that aren't done",
    ),
    (
      "now 04:10\nmixed a at 04:11",
      "line 11: a is mixed at 04:11 (line 11), but now is at 04:10 (line 10)",
    ),
  )
  plan = "{morning_bakery}\nbatch a of baguette mix 04:00\nbatch b of brioche mix 03:45\n{record}"
  with_tool(() => {
    expect run_command("-", input: plan)
      == CommandResult { exit_code: 1, stderr: "sequencer: {complaint}\n" }
  })
}

test "an overfull cooler is refused on the later line, whichever move came first" with scenarios {
  plan = """
    deck top at 240
    carts 1
    cooler holds 1 slows 4
    dough baguette proof 60 tolerance 10 bake 25 at 240
    batch a of baguette mix 04:00
    batch b of baguette mix 04:00
    now 05:00
    mixed a at 04:00
    mixed b at 04:00
    cooled b at 04:55
    cooled a at 04:50
    """
  stderr = "sequencer: line 11: the cooler only holds 1, and is full already\n"
  with_tool(() => {
    expect run_command("-", input: plan) == CommandResult { exit_code: 1, stderr }
  })
}

test "a time that lacks its +1 is a mistake in the plan" with scenarios {
  (lines, complaint) = each(
    (
      "batch a of baguette mix 23:00\ndown top until 01:00\nnow 23:50\nmixed a at 23:00",
      "line 9: 01:00 is more than 12 hours before now (23:50), so is a +1 missing?",
    ),
    (
      "batch b of baguette mix 00:30+1\nnow 00:40+1\nmixed b at 00:30",
      "line 10: 00:30 is more than 12 hours before b's planned mix (00:30+1), so is a +1 missing?",
    ),
  )
  with_tool(() => {
    expect run_command("-", input: "{morning_bakery}\n{lines}")
      == CommandResult { exit_code: 1, stderr: "sequencer: {complaint}\n" }
  })
}

test "a time that's just 12 hours early is believed" with scenarios {
  expect_timeline(
    """
      {morning_bakery}
      dough sour proof 1500 tolerance 60 bake 45 at 240
      batch a of sour mix 14:00; now 02:30+1; mixed a at 02:00; down top until 14:30
      """,
    """
      03:00+1  a  load deck top (240°) with cart 1, proofed 1500 min
      03:45+1  a  unload deck top, release cart 1
      03:45+1  a  done

      1 batch done by 03:45+1: 0 cooled, 0 pushed back.
      """,
  )
}

test "there may be nothing left to bake" with scenarios {
  batches = each("", "batch a of baguette mix 04:00; done a")
  expect_timeline("{morning_bakery}; now 05:00; {batches}", "Nothing left to bake.")
}

test "any replanned timeline is the one that's worked out minute by minute" (sample: Underway)
    with scenarios {
  day = sample.to_plan()
  expected = plain_timeline.timeline_text(day, plain_schedule.book(day))
  with_tool(() => {
    expect run_command("-", input: plain_timeline.plan_text(day))
      == CommandResult { stdout: expected }
  })
}

// The words of each line but the summary and the "don't mix yet" lines.
fn steps_of(timeline: Str) -> List<List<Text>> {
  timeline.lines()
    .filter(line => line.starts_with("0") and not line.contains("don't mix yet"))
    .map(line => line.words().map(word => "{word}"))
}

// What the floor writes down once it has taken a step.
fn record_of(step: [Text]) -> Text {
  match step {
    [time, name, "mix", _] => "mixed {name} at {time}"
    [time, name, "move", ..] => "cooled {name} at {time}"
    [time, name, "load", "deck", deck, _, "with", "cart", cart, ..] => {
      "loaded {name} at {time} on {deck} with cart {cart.trim_suffix(",")}"
    }
    [_, name, "done"] => "done {name}"
    else => ""
  }
}

// This stops after each line of the morning's timeline, so in the middle of a minute too.
test "a floor that keeps to the timeline is given the rest of it again" (sample: Sample)
    with scenarios {
  set_time_limit(120s)
  plan = plain_timeline.plan_text(sample.to_plan())
  with_tool(() => {
    steps = steps_of(run_command("-", input: plan).stdout)
    var records = ""
    for taken, step in steps {
      // An unloading and its "done" are one step on the floor.
      if step[2] != "done" {
        for now in Set.of([steps[max(taken - 1, 0)][0], step[0]]) {
          replanned = run_command("-", input: "{plan}\nnow {now}\n{records}")
          expect replanned.exit_code == 0 and steps_of(replanned.stdout) == steps[taken..]
        }
      }

      records.add("{record_of(step)}\n")
    }
  })
}
