// sequencer PLAN
import cli
import io
import system
import ./plan_file

// Checks a bakery's plan for the day.
data Options {
  plan: cli.FileOrDash,  // the day's plan, or - for standard input
}

Options is cli.Cli { plan as "PLAN" }

fn report(exit_code: u8, message: Str) -> u8 {
  io.report(exit_code, "sequencer: {system.unquoted_line(message)}")
}

fn main() -> u8 {
  options = cli.read<Options>("sequencer") catch e { return cli.report(e) }
  bytes = io.reader_or_stdin(options.plan.path()).read_all() catch e { return report(2, "{e}") }
  text = bytes.utf8() else return report(1, "the plan isn't UTF-8 text")
  plan = plan_file.parse(text) catch e {
    return report(1, if e.line is some(line) { "line {line}: {e.message}" } else { e.message })
  }

  Console.print(plan.batches.size.with_noun("batch", "batches"))
  0
}
