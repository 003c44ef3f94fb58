// These tests save a timeline with --out, with the real main on a simulated machine.
import random
import server/scenarios {
  CommandResult, check_all_or_nothing, main_host, read_file, read_file_bytes, run_command,
  start_command, wait, write_file,
}
import ./plain_timeline
import ./sample_plans { Sample, Underway }
import ./tool_helpers {
  baguette_deck, morning_bakery, morning_plan, morning_timeline, rye_bakery, with_tool,
}

test "--out saves the whole timeline at once, even while the day is followed" with scenarios {
  with_tool(() => {
    expect run_command("plan --out posted") == CommandResult {}
    expect read_file_bytes("posted") is some(saved) and saved == morning_timeline

    process = start_command("plan -o early --minute 1m")
    wait(1m)
    expect read_file_bytes("early") == read_file_bytes("posted")
    expect process.wait_for_exit(3h) == 0 and process.stdout().bytes == morning_timeline
  })
}

test "--out saves the losses too, and doesn't overwrite a plan with records" with scenarios {
  with_tool(() => {
    plan = "{morning_bakery}\nbatch a of baguette mix 01:00\nmixed a at 01:00\nnow 05:00"
    write_file("plan", plan)
    expect run_command("plan --out posted") == CommandResult {}
    expect read_file("posted")
      == "05:00  a  lost: can't be loaded before it overproofs\n\nNothing left to bake: 1 lost.\n"
    expect run_command("plan --out plan").exit_code == 2 and read_file("plan") == plan
  })
}

test "with nothing left to bake, --out still saves that, or says that it can't" with scenarios {
  yesterday = """
    04:00  deck  mix baguette
    05:00  deck  load deck top (240°) with cart 1, proofed 60 min
    05:25  deck  unload deck top, release cart 1
    05:25  deck  done

    1 batch done by 05:25: 0 cooled, 0 pushed back.

    """
  with_tool(() => {
    write_file("plan", "{baguette_deck}\ncarts 1\nbatch a of baguette mix 04:00\nnow 06:00\ndone a")
    write_file("posted", yesterday)
    expect run_command("plan --out posted") == CommandResult {}
    expect read_file("posted") == "Nothing left to bake.\n"

    failure = run_command("plan --out nowhere/posted")
    expect failure.exit_code == 3 and failure.stdout == ""
    expect failure.stderr.contains("couldn't write the timeline")
  })
}

test "--out spoils neither the plan, nor the last timeline if the plan is wrong" with scenarios {
  with_tool(() => {
    expect run_command("plan --out ./plan").exit_code == 2
    expect read_file_bytes("plan") is some(plan) and plan == morning_plan

    write_file("posted", "yesterday")
    expect run_command("- --out posted", input: "carts").exit_code == 1
    expect read_file_bytes("posted") is some(saved) and saved == "yesterday".bytes
    expect run_command("plan --out nowhere/posted").exit_code == 3
  })
}

test "--out doesn't overwrite a plan that came through a pipe" with scenarios {
  with_tool(() => {
    expect run_command("- --out plan", input: morning_plan).exit_code == 2
    expect read_file_bytes("plan") is some(plan) and plan == morning_plan
  })
}

// The plan comes through a pipe, and --out names a file with these contents.
fn expect_left_alone(contents: [u8]) {
  write_file("today", contents)
  refusal = run_command("- --out today", input: morning_plan)
  expect refusal.exit_code == 2 and refusal.stdout == ""
  expect refusal.stderr.contains("--out would overwrite a plan")
  expect read_file_bytes("today") is some(kept) and kept == contents
}

test "--out doesn't overwrite part of a plan, or a plan with a typo" with scenarios {
  contents = each(
    "batch a of baguette mix 04:00\nbatch b of baguette mix 04:30\n",
    "{rye_bakery}\nbatch a of rey mix 04:00\n",
  )
  with_tool(() => expect_left_alone(contents))
}

type Encoding = utf8 | damaged_utf8 | utf16_le | utf16_be

fn encode(text: Str, encoding: Encoding) -> List<u8> {
  var units = List<u16>()
  units.extend_utf16("\u{feff}{text}")
  match encoding {
    :utf8 => copy text.bytes
    :damaged_utf8 => concat([[0xff, 0xfe, '\n'], text, [' ', 0xe8]])
    :utf16_le => units.flat_map(unit => unit.le_bytes())
    :utf16_be => units.flat_map(unit => unit.be_bytes())
  }
}

// What may come before a line of a plan in a file, and after its first word.
const lead_ins: List<Text> = [
  "",
  "\u{feff}",
  " \t",
  "\u{a0}",
  "Monday\n",
  "04:00  a  mix rye\r\n",
  "# notes\r",
  "# notes\u{2028}",
  "notes\n\u{feff}",
]

const typos: List<Text> = ["", "# later", "\ttop", "\u{a0}top", "\r\n"]

test "--out leaves alone any file that has any line of a plan" (drawn: Underway, encoding: Encoding)
    with scenarios {
  var rng = random.new(drawn.seed)
  with_tool(() => {
    for line in plain_timeline.plan_text(drawn.to_plan()).lines() {
      mistyped = "{line.cut(' ').0}{typos[rng.below(typos.size)]}"
      lead_in = lead_ins[rng.below(lead_ins.size)]
      expect_left_alone(
        encode("{lead_in}{if rng.below(2) == 0 { line } else { mistyped }}", encoding)
      )
    }
  })
}

test "--out replaces an old timeline, whatever its batches are named" with scenarios {
  // In UTF-8 or UTF-16, the last two have the bytes of a line's end in them.
  name = each("deck", "batch", "done", "now", "Å", "ਅ")
  encoding = each(Encoding.all)
  with_tool(() => {
    posted = run_command("-", input: "{rye_bakery}\nbatch {name} of rye mix 4:00").stdout
    expect posted.contains("  {name}  done\n")
    write_file("posted", encode(posted, encoding))
    expect run_command("plan --out posted") == CommandResult {}
    expect read_file_bytes("posted") is some(saved) and saved == morning_timeline
  })
}

test "--out replaces a file in which no line begins with a plan's word" with scenarios {
  contents = each("", "# deck top at 240", "decks 2", "Done", "all done", "Nothing left to bake.")
  with_tool(() => {
    write_file("posted", contents)
    expect run_command("plan --out posted") == CommandResult {}
    expect read_file_bytes("posted") is some(saved) and saved == morning_timeline
  })
}

test "however any plan is given, --out leaves its file alone" (sample: Sample) with scenarios {
  text = plain_timeline.plan_text(sample.to_plan())

  // A filter in the pipeline may have changed it on the way.
  (operand, input) = each(("today", ""), ("-", text), ("-", "{text}\ndeck spare at 200"))
  with_tool(() => {
    write_file("today", text)
    expect run_command("{operand} --out today", input: input).exit_code == 2
    expect read_file_bytes("today") is some(kept) and kept == text.bytes
  })
}

test "however the plan is given, an --out that can't be written exits with 3" with scenarios {
  operand = each("plan", "-")
  out = each("nowhere/posted", "plan/posted", "folder", "locked", "x".repeat(300))
  with_tool(() => {
    write_file("folder/posted", "yesterday")
    write_file("locked", "yesterday")
    main_host().edit_disk(disk => disk.denied.push("locked"))
    expect run_command("{operand} --out {out}", input: morning_plan).exit_code == 3
  })
}

test "whatever fails, the saved timeline is the old one or the new one" with scenarios {
  with_tool(() => {
    write_file("posted", "yesterday")
    check_all_or_nothing("plan --out posted")
  })
}
