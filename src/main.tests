// These tests run the real main on a simulated machine. Each option has a file of its own.
import server/scenarios { CommandResult, run_command }
import ./plain_timeline
import ./sample_plans { Sample }
import ./tool_helpers { expect_timeline, morning_plan, morning_timeline, rye_bakery, with_tool }

test "a plan is read from a file or from standard input" with scenarios {
  expected = CommandResult { stdout: morning_timeline.utf8_lossy() }
  with_tool(() => {
    expect run_command("plan") == expected
    expect run_command("-", input: morning_plan) == expected
  })
}

test "a plan may have its batches first, with tabs and Windows line ends" with scenarios {
  lines = [
    "batch c of brioche mix 3:50  # sweet",
    "batch a of baguette mix 4:00",
    "batch\tb of baguette mix 4:00",
    "",
    "dough brioche proof 75 tolerance 15 bake 30 at 190",
    "dough baguette proof 60 tolerance 10 bake 25 at 240",
    "deck top at 240",
    "deck middle at 240",
    "deck low at 190",
    "carts 2",
  ]
  expect_timeline(
    "{lines.join("\r\n")}\r\n",
    """
      03:50  c  don't mix yet: pushed back to 04:10
      04:00  a  mix baguette
      04:00  b  mix baguette
      04:10  c  mix brioche
      05:00  a  load deck top (240°) with cart 1, proofed 60 min
      05:00  b  load deck middle (240°) with cart 2, proofed 60 min
      05:25  a  unload deck top, release cart 1
      05:25  a  done
      05:25  b  unload deck middle, release cart 2
      05:25  b  done
      05:25  c  load deck low (190°) with cart 1, proofed 75 min
      05:55  c  unload deck low, release cart 1
      05:55  c  done

      3 batches done by 05:55: 0 cooled, 1 pushed back.
      """,
  )
}

test "any day's timeline is the one that's written out minute by minute" (sample: Sample)
    with scenarios {
  day = sample.to_plan()
  expected = plain_timeline.timeline_text(day, schedule.book_day(day))
  with_tool(() => {
    expect run_command("-", input: plain_timeline.plan_text(day))
      == CommandResult { stdout: expected }
  })
}

test "names line up by their width on the screen" with scenarios {
  with_tool(() => {
    plan = "{rye_bakery}\nbatch 食パン of rye mix 4:00\nbatch b of rye mix 4:40"
    expect run_command("-", input: plan).stdout
      .starts_with("04:00  食パン  mix rye\n04:40  b       mix rye\n")
  })
}

test "a night shift runs past midnight, and its columns line up" with scenarios {
  with_tool(() => {
    plan = "{rye_bakery}\nbatch crème of rye mix 22:30\nbatch b of rye mix 00:15+1"
    expect run_command("-", input: plan).stdout == """
      22:30    crème  mix rye
      23:30    crème  load deck top (230°) with cart 1, proofed 60 min
      00:10+1  crème  unload deck top, release cart 1
      00:10+1  crème  done
      00:15+1  b      mix rye
      01:15+1  b      load deck top (230°) with cart 1, proofed 60 min
      01:55+1  b      unload deck top, release cart 1
      01:55+1  b      done

      2 batches done by 01:55+1: 0 cooled, 0 pushed back.

      """
  })
}

test "a day may have no batches" with scenarios {
  with_tool(() => {
    expect run_command("-", input: rye_bakery) == CommandResult { stdout: "No batches today.\n" }
  })
}

test "a mistake in the plan exits with 1, and a plan that can't be read with 2" with scenarios {
  with_tool(() => {
    expect run_command("-", input: "carts 1\ncarts")
      == CommandResult { exit_code: 1, stderr: "sequencer: line 2: expected carts COUNT\n" }
    expect run_command("-", input: "")
      == CommandResult { exit_code: 1, stderr: "sequencer: expected a line such as: carts 2\n" }
    expect run_command("-", input: [0xff])
      == CommandResult { exit_code: 1, stderr: "sequencer: the plan isn't UTF-8 text\n" }
    expect run_command("x")
      == CommandResult { exit_code: 2, stderr: "sequencer: \"x\": no such file or folder\n" }
  })
}

test "a batch that no deck suits is refused on its own line, and not its dough's" with scenarios {
  plan = """
    deck top at 240
    carts 1
    batch a of brioche mix 04:00
    dough brioche proof 75 tolerance 15 bake 30 at 190
    """
  stderr = "sequencer: line 3: brioche bakes at 190, and no deck is set to that\n"
  with_tool(() => {
    expect run_command("-", input: plan) == CommandResult { exit_code: 1, stderr }
  })
}
