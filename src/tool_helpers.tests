// Runs the real main on a simulated machine, and has the plans that several tests share.
import server/scenarios { CommandResult, run_command }
import ./main

pub const morning_plan: [u8] = embed "../examples/morning.plan"
pub const morning_timeline: [u8] = embed "../examples/morning.timeline"

pub const rye_bakery = """
  deck top at 230
  carts 1
  dough rye proof 60 tolerance 10 bake 40 at 230
  """

pub const baguette_deck = """
  deck top at 240
  dough baguette proof 60 tolerance 10 bake 25 at 240
  """

// This is the morning's plan without its batches or comments.
pub const morning_bakery = """
  deck top at 240
  deck low at 190
  carts 2
  cooler holds 1 slows 4
  dough baguette proof 60 tolerance 10 bake 25 at 240
  dough country proof 90 tolerance 20 bake 45 at 240
  dough brioche proof 75 tolerance 15 bake 30 at 190
  """

// The machine starts with the morning's plan in a file named "plan".
pub fn with_tool(scene: fn()) {
  scenarios.run(main.main, autostart: false, files: [("plan", morning_plan)], scene)
}

// The plan's lines are separated by line ends or semicolons.
pub fn expect_timeline(plan: Str, timeline: Str) {
  with_tool(() => {
    expect run_command("-", input: plan.replace(";", "\n"))
      == CommandResult { stdout: "{timeline}\n" }
  })
}
