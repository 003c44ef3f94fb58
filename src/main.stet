// sequencer PLAN [--minute DURATION]
import cli
import io
import system
import ./equipment { Stations }
import ./plan { Plan }
import ./plan_file
import ./schedule
import ./sequencer
import ./timeline

// Sequences a bakery's batches through proofing and baking, and writes the day's timeline.
data Options {
  plan: cli.FileOrDash,   // the day's plan, or - for standard input
  minute: MinuteLength?,  // call out each step as it falls due, with a minute lasting this long
}

Options is cli.Cli { plan as "PLAN", minute as "--minute DURATION" }

type MinuteLength = Duration where it > 0s, "has to be longer than 0s"

fn write_timeline(day: Plan, minute_length: Duration, add: fn([u8]) fails io.Error) {
  bookings = schedule.book_day(day)
  sheet = timeline.new(day, bookings)
  with Stations = equipment.stations(day) {
    sequencer.run_day(day, bookings, minute_length, events => add(sheet.lines(events)))
  }

  add(sheet.summary())
}

fn run(options: Options, day: Plan) {
  if options.minute is some(length) {
    write_timeline(day, length, lines => io.write_stdout(lines))
  } else {
    io.with_stdout(add => write_timeline(day, 0s, add))
  }
}

fn report(exit_code: u8, message: Str) -> u8 {
  io.report(exit_code, "sequencer: {system.unquoted_line(message)}")
}

fn main() -> u8 {
  options = cli.read<Options>("sequencer") catch e { return cli.report(e) }
  bytes = io.reader_or_stdin(options.plan.path()).read_all() catch e { return report(2, "{e}") }
  text = bytes.utf8() else return report(1, "the plan isn't UTF-8 text")
  day = plan_file.parse(text) catch e {
    return report(1, if e.line is some(line) { "line {line}: {e.message}" } else { e.message })
  }

  run(options, day) catch e { return report(3, "the timeline is incomplete: {e}") }

  0
}
