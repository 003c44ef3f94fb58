// These tests follow a day with --minute, with the real main on a simulated machine.
import server/scenarios { CommandResult, move_clock, run_command, start_command, wait, write_file }
import ./tool_helpers { baguette_deck, morning_bakery, morning_timeline, with_tool }

test "--minute calls out each step when it's due, and ends with the same timeline" with scenarios {
  with_tool(() => {
    process = start_command("plan --minute 1m")
    wait(59m + 50s)
    expect process.stdout().ends_with("04:50  baguette-3  mix baguette\n")
    wait(20s)
    expect process.stdout().ends_with("with cart 1, proofed 60 min\n")
    wait(119m)
    expect process.exit_code() is none
    expect process.wait_for_exit(1m) == 0 and process.stdout().bytes == morning_timeline
  })
}

test "--minute catches up when the computer wakes, with the times that were due" with scenarios {
  with_tool(() => {
    process = start_command("plan --minute 1m")
    wait(1m)
    move_clock(64m)  // The date moves on during a sleep, but timers don't.
    wait(11s)
    expect morning_timeline.starts_with(process.stdout())
    expect process.stdout().ends_with("05:05  baguette-2  move to the cooler until 05:25\n")

    // The next step is at 05:15, and the sleep hasn't made it late.
    wait(9m + 48s)
    expect not process.stdout().contains("05:15")
    wait(2s)
    expect process.stdout().ends_with("with cart 2, proofed 75 min\n")
    expect process.wait_for_exit(2h) == 0 and process.stdout().bytes == morning_timeline
  })
}

test "--minute lines up its first lines with those that are yet to come" with scenarios {
  batches = "batch 食パン of baguette mix 04:00\nbatch b of baguette mix 04:15"
  stdout = """
    04:00  食パン  mix baguette
    04:15  b       mix baguette
    05:00  食パン  load deck top (240°) with cart 1, proofed 60 min
    05:25  食パン  unload deck top, release cart 1
    05:25  食パン  done
    05:25  b       load deck top (240°) with cart 1, proofed 70 min
    05:50  b       unload deck top, release cart 1
    05:50  b       done

    2 batches done by 05:50: 0 cooled, 0 pushed back.

    """
  with_tool(() => {
    write_file("plan", "{baguette_deck}\ncarts 1\n{batches}")
    expect run_command("plan --minute 2ms") == CommandResult { stdout }
  })
}

test "--minute needs some length" with scenarios {
  with_tool(() => { expect run_command("plan --minute 0s").exit_code == 2 })
}

test "a day that nobody is reading any more stops at its next step" with scenarios {
  with_tool(() => {
    process = start_command("plan --minute 1m")
    wait(62m)
    process.close_output()
    expect process.wait_for_exit(4m) == 3
  })
}

test "--minute begins at now, and waits for the first step that's left" with scenarios {
  with_tool(() => {
    batches = "batch a of baguette mix 01:00\ndone a\nbatch b of baguette mix 05:15"
    write_file("plan", "{morning_bakery}\n{batches}\nnow 05:10")
    process = start_command("plan --minute 1s")
    wait(4900ms)
    expect process.stdout() == ""
    wait(200ms)
    expect process.stdout() == "05:15  b  mix baguette\n"
    wait(84s)
    expect process.exit_code() is none and process.wait_for_exit(1s) == 0
  })
}

test "--minute calls out a step that's due just now at once" with scenarios {
  with_tool(() => {
    write_file("plan", "{morning_bakery}\nbatch a of baguette mix 01:00\nnow 05:10")
    process = start_command("plan --minute 1m")
    wait(1s)
    expect process.stdout() == "05:10  a  mix baguette\n"
    expect process.wait_for_exit(85m) == 0
  })
}

test "--minute begins with a loss, and counts the next step from it" with scenarios {
  with_tool(() => {
    batches = "batch a of baguette mix 01:00\nmixed a at 01:00\nbatch b of baguette mix 05:10"
    write_file("plan", "{morning_bakery}\n{batches}\nnow 05:00")
    process = start_command("plan --minute 1m")
    wait(9m + 59s)
    expect process.stdout() == "05:00  a  lost: can't be loaded before it overproofs\n"
    wait(2s)
    expect process.stdout().ends_with("05:10  b  mix baguette\n")
    expect process.wait_for_exit(85m) == 0
  })
}
