// sequencer PLAN
import cli
import io
import system
import ./equipment { Stations }
import ./plan { Plan }
import ./plan_file
import ./schedule
import ./sequencer
import ./timeline

// Sequences a bakery's batches through proofing and baking, and writes the day's timeline.
data Options {
  plan: cli.FileOrDash,  // the day's plan, or - for standard input
}

Options is cli.Cli { plan as "PLAN" }

fn write_timeline(day: Plan, add: fn([u8]) fails io.Error) {
  bookings = schedule.book_day(day)
  sheet = timeline.new(day, bookings)
  with Stations = equipment.stations(day) {
    sequencer.run_day(day, bookings, events => add(sheet.lines(events)))
  }

  add(sheet.summary())
}

fn report(exit_code: u8, message: Str) -> u8 {
  io.report(exit_code, "sequencer: {system.unquoted_line(message)}")
}

fn main() -> u8 {
  options = cli.read<Options>("sequencer") catch e { return cli.report(e) }
  bytes = io.reader_or_stdin(options.plan.path()).read_all() catch e { return report(2, "{e}") }
  text = bytes.utf8() else return report(1, "the plan isn't UTF-8 text")
  day = plan_file.parse(text) catch e {
    return report(1, if e.line is some(line) { "line {line}: {e.message}" } else { e.message })
  }

  io.with_stdout(add => write_timeline(day, add)) catch e {
    return report(3, "the timeline is incomplete: {e}")
  }

  0
}
