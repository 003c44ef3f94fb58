// These tests run the real main on a simulated machine.
import server/scenarios { CommandResult, run_command }

const small_plan = """
  deck top at 230
  carts 1
  dough rye proof 60 tolerance 10 bake 40 at 230
  batch a of rye mix 04:00
  """

fn with_tool(scene: fn()) {
  scenarios.run(main, autostart: false, files: [("plan", small_plan)], scene)
}

test "a plan is read from a file or from standard input" with scenarios {
  with_tool(() => {
    expect run_command("plan") == CommandResult { stdout: "1 batch\n" }
    expect run_command("-", input: small_plan) == CommandResult { stdout: "1 batch\n" }
  })
}

test "a mistake in the plan exits with 1, and a plan that can't be read with 2" with scenarios {
  with_tool(() => {
    expect run_command("-", input: "carts 1\ncarts")
      == CommandResult { exit_code: 1, stderr: "sequencer: line 2: expected carts COUNT\n" }
    expect run_command("-", input: "")
      == CommandResult { exit_code: 1, stderr: "sequencer: expected a line such as: carts 2\n" }
    expect run_command("-", input: [0xff])
      == CommandResult { exit_code: 1, stderr: "sequencer: the plan isn't UTF-8 text\n" }
    expect run_command("x")
      == CommandResult { exit_code: 2, stderr: "sequencer: \"x\": no such file or folder\n" }
  })
}
