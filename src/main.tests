// These tests run the real main on a simulated machine.
import random
import server/scenarios {
  CommandResult, check_all_or_nothing, main_host, move_clock, read_file_bytes, run_command,
  start_command, wait, write_file,
}
import ./plain_timeline
import ./sample_plans { Sample, Underway }
import ./tool_helpers { morning_plan, morning_timeline, rye_bakery, with_tool }

test "a plan is read from a file or from standard input" with scenarios {
  expected = CommandResult { stdout: morning_timeline.utf8_lossy() }
  with_tool(() => {
    expect run_command("plan") == expected
    expect run_command("-", input: morning_plan) == expected
  })
}

test "any day's timeline is the one that's written out minute by minute" (sample: Sample)
    with scenarios {
  day = sample.to_plan()
  expected = plain_timeline.timeline_text(day, schedule.book_day(day))
  with_tool(() => {
    expect run_command("-", input: plain_timeline.plan_text(day))
      == CommandResult { stdout: expected }
  })
}

test "names line up by their width on the screen" with scenarios {
  with_tool(() => {
    plan = "{rye_bakery}\nbatch 食パン of rye mix 4:00\nbatch b of rye mix 4:40"
    expect run_command("-", input: plan).stdout
      .starts_with("04:00  食パン  mix rye\n04:40  b       mix rye\n")
  })
}

test "a night shift runs past midnight, and its columns line up" with scenarios {
  with_tool(() => {
    plan = "{rye_bakery}\nbatch crème of rye mix 22:30\nbatch b of rye mix 00:15+1"
    expect run_command("-", input: plan).stdout == """
      22:30    crème  mix rye
      23:30    crème  load deck top (230°) with cart 1, proofed 60 min
      00:10+1  crème  unload deck top, release cart 1
      00:10+1  crème  done
      00:15+1  b      mix rye
      01:15+1  b      load deck top (230°) with cart 1, proofed 60 min
      01:55+1  b      unload deck top, release cart 1
      01:55+1  b      done

      2 batches done by 01:55+1: 0 cooled, 0 pushed back.

      """
  })
}

test "a day may have no batches" with scenarios {
  with_tool(() => {
    expect run_command("-", input: rye_bakery) == CommandResult { stdout: "No batches today.\n" }
  })
}

test "a mistake in the plan exits with 1, and a plan that can't be read with 2" with scenarios {
  with_tool(() => {
    expect run_command("-", input: "carts 1\ncarts")
      == CommandResult { exit_code: 1, stderr: "sequencer: line 2: expected carts COUNT\n" }
    expect run_command("-", input: "")
      == CommandResult { exit_code: 1, stderr: "sequencer: expected a line such as: carts 2\n" }
    expect run_command("-", input: [0xff])
      == CommandResult { exit_code: 1, stderr: "sequencer: the plan isn't UTF-8 text\n" }
    expect run_command("x")
      == CommandResult { exit_code: 2, stderr: "sequencer: \"x\": no such file or folder\n" }
  })
}

test "--minute calls out each step when it's due, and ends with the same timeline" with scenarios {
  with_tool(() => {
    process = start_command("plan --minute 1m")
    wait(59m + 50s)
    expect process.stdout().ends_with("04:50  baguette-3  mix baguette\n")
    wait(20s)
    expect process.stdout().ends_with("with cart 1, proofed 60 min\n")
    wait(119m)
    expect process.exit_code() is none
    expect process.wait_for_exit(1m) == 0 and process.stdout().bytes == morning_timeline
  })
}

test "--minute catches up when the computer wakes, with the times that were due" with scenarios {
  with_tool(() => {
    process = start_command("plan --minute 1m")
    wait(1m)
    move_clock(64m)  // The date moves on during a sleep, but timers don't.
    wait(11s)
    expect morning_timeline.starts_with(process.stdout())
    expect process.stdout().ends_with("05:05  baguette-2  move to the cooler until 05:25\n")

    // The next step is at 05:15, and the sleep hasn't made it late.
    wait(9m + 48s)
    expect not process.stdout().contains("05:15")
    wait(2s)
    expect process.stdout().ends_with("with cart 2, proofed 75 min\n")
    expect process.wait_for_exit(2h) == 0 and process.stdout().bytes == morning_timeline
  })
}

test "--minute needs some length" with scenarios {
  with_tool(() => { expect run_command("plan --minute 0s").exit_code == 2 })
}

test "a day that nobody is reading any more stops at its next step" with scenarios {
  with_tool(() => {
    process = start_command("plan --minute 1m")
    wait(62m)
    process.close_output()
    expect process.wait_for_exit(4m) == 3
  })
}

test "--out saves the whole timeline at once, even while the day is followed" with scenarios {
  with_tool(() => {
    expect run_command("plan --out posted") == CommandResult {}
    expect read_file_bytes("posted") is some(saved) and saved == morning_timeline

    process = start_command("plan -o early --minute 1m")
    wait(1m)
    expect read_file_bytes("early") == read_file_bytes("posted")
    expect process.wait_for_exit(3h) == 0 and process.stdout().bytes == morning_timeline
  })
}

test "--out spoils neither the plan, nor the last timeline if the plan is wrong" with scenarios {
  with_tool(() => {
    expect run_command("plan --out ./plan").exit_code == 2
    expect read_file_bytes("plan") is some(plan) and plan == morning_plan

    write_file("posted", "yesterday")
    expect run_command("- --out posted", input: "carts").exit_code == 1
    expect read_file_bytes("posted") is some(saved) and saved == "yesterday".bytes
    expect run_command("plan --out nowhere/posted").exit_code == 3
  })
}

test "--out doesn't overwrite a plan that came through a pipe" with scenarios {
  with_tool(() => {
    expect run_command("- --out plan", input: morning_plan).exit_code == 2
    expect read_file_bytes("plan") is some(plan) and plan == morning_plan
  })
}

// The plan comes through a pipe, and --out names a file with these contents.
fn expect_left_alone(contents: [u8]) {
  write_file("today", contents)
  refusal = run_command("- --out today", input: morning_plan)
  expect refusal.exit_code == 2 and refusal.stdout == ""
  expect refusal.stderr.contains("--out would overwrite a plan")
  expect read_file_bytes("today") is some(kept) and kept == contents
}

test "--out doesn't overwrite part of a plan, or a plan with a typo" with scenarios {
  contents = each(
    "batch a of baguette mix 04:00\nbatch b of baguette mix 04:30\n",
    "{rye_bakery}\nbatch a of rey mix 04:00\n",
  )
  with_tool(() => expect_left_alone(contents))
}

type Encoding = utf8 | damaged_utf8 | utf16_le | utf16_be

fn encode(text: Str, encoding: Encoding) -> List<u8> {
  var units = List<u16>()
  units.extend_utf16("\u{feff}{text}")
  match encoding {
    :utf8 => copy text.bytes
    :damaged_utf8 => concat([[0xff, 0xfe, '\n'], text, [' ', 0xe8]])
    :utf16_le => units.flat_map(unit => unit.le_bytes())
    :utf16_be => units.flat_map(unit => unit.be_bytes())
  }
}

// What may come before a line of a plan in a file, and after its first word.
const lead_ins: List<Text> = [
  "",
  "\u{feff}",
  " \t",
  "\u{a0}",
  "Monday\n",
  "04:00  a  mix rye\r\n",
  "# notes\r",
  "# notes\u{2028}",
  "notes\n\u{feff}",
]

const typos: List<Text> = ["", "# later", "\ttop", "\u{a0}top", "\r\n"]

test "--out leaves alone any file that has any line of a plan" (drawn: Underway, encoding: Encoding)
    with scenarios {
  var rng = random.new(drawn.seed)
  with_tool(() => {
    for line in plain_timeline.plan_text(drawn.to_plan()).lines() {
      mistyped = "{line.cut(' ').0}{typos[rng.below(typos.size)]}"
      lead_in = lead_ins[rng.below(lead_ins.size)]
      expect_left_alone(
        encode("{lead_in}{if rng.below(2) == 0 { line } else { mistyped }}", encoding)
      )
    }
  })
}

test "--out replaces an old timeline, whatever its batches are named" with scenarios {
  // In UTF-8 or UTF-16, the last two have the bytes of a line's end in them.
  name = each("deck", "batch", "done", "now", "Å", "ਅ")
  encoding = each(Encoding.all)
  with_tool(() => {
    posted = run_command("-", input: "{rye_bakery}\nbatch {name} of rye mix 4:00").stdout
    expect posted.contains("  {name}  done\n")
    write_file("posted", encode(posted, encoding))
    expect run_command("plan --out posted") == CommandResult {}
    expect read_file_bytes("posted") is some(saved) and saved == morning_timeline
  })
}

test "--out replaces a file in which no line begins with a plan's word" with scenarios {
  contents = each("", "# deck top at 240", "decks 2", "Done", "all done", "Nothing left to bake.")
  with_tool(() => {
    write_file("posted", contents)
    expect run_command("plan --out posted") == CommandResult {}
    expect read_file_bytes("posted") is some(saved) and saved == morning_timeline
  })
}

test "however any plan is given, --out leaves its file alone" (sample: Sample) with scenarios {
  text = plain_timeline.plan_text(sample.to_plan())

  // A filter in the pipeline may have changed it on the way.
  (operand, input) = each(("today", ""), ("-", text), ("-", "{text}\ndeck spare at 200"))
  with_tool(() => {
    write_file("today", text)
    expect run_command("{operand} --out today", input: input).exit_code == 2
    expect read_file_bytes("today") is some(kept) and kept == text.bytes
  })
}

test "however the plan is given, an --out that can't be written exits with 3" with scenarios {
  operand = each("plan", "-")
  out = each("nowhere/posted", "plan/posted", "folder", "locked", "x".repeat(300))
  with_tool(() => {
    write_file("folder/posted", "yesterday")
    write_file("locked", "yesterday")
    main_host().edit_disk(disk => disk.denied.push("locked"))
    expect run_command("{operand} --out {out}", input: morning_plan).exit_code == 3
  })
}

test "whatever fails, the saved timeline is the old one or the new one" with scenarios {
  with_tool(() => {
    write_file("posted", "yesterday")
    check_all_or_nothing("plan --out posted")
  })
}
