// sequencer PLAN [--out FILE] [--minute DURATION]
import cli
import io
import system
import ./equipment { Stations }
import ./out_guard
import ./plan { Batch, Plan }
import ./plan_file
import ./schedule
import ./sequencer
import ./timeline

// There's no way to take or to free a deck or a cart by itself.
claim never uses Stations.hold except [equipment.claim_pair]
claim never uses Stations.vacate except [equipment.vacate_both]

// Sequences a bakery's batches through proofing and baking, and writes the day's timeline.
data Options {
  plan: cli.FileOrDash,   // the day's plan, or - for standard input
  out: cli.File?,         // save the timeline in this file
  minute: MinuteLength?,  // call out each step as it falls due, with a minute lasting this long
}

Options is cli.Cli {
  plan as "PLAN", out as "-o --out FILE", minute as "--minute DURATION"
}

type MinuteLength = Duration where it > 0s, "has to be longer than 0s"

fn write_timeline(day: Plan, minute_length: Duration, add: fn([u8]) fails io.Error) {
  // The tasks and the printed lines go by the same plan and the same bookings.
  claim before sequencer.run_day(plan, booked, _, _) {
    is_schedule(day, plan, booked.bookings, booked.lost)
  }

  claim before timeline.Timeline.lines(sheet, _) {
    is_schedule(day, sheet.day, sheet.bookings, sheet.lost)
  }

  claim before timeline.Timeline.losses(sheet) {
    is_schedule(day, sheet.day, sheet.bookings, sheet.lost)
  }

  claim before equipment.stations(plan) { plan == day }

  booked = schedule.book_day(day)
  sheet = timeline.new(day, booked)
  add(sheet.losses())
  with Stations = equipment.stations(day) {
    sequencer.run_day(day, booked, minute_length, events => add(sheet.lines(events)))
  }

  add(sheet.summary())
}

spec fn is_schedule(day: Plan, plan: Plan, bookings: [schedule.Booking], lost: [Batch]) -> Bool {
  plan == day
    and last schedule.book_day(day) returned booked
    and bookings == booked.bookings
    and lost == booked.lost
}

fn run(options: Options, day: Plan) {
  out = options.out?.path()
  if out is some(path) and holds_plan(path) {
    fail cli.invalid("sequencer", "--out would overwrite a plan")
  }

  // The lead posts the timeline before the day starts, so saving it never waits for --minute.
  if out is not none or options.minute is none {
    io.save_or_print(out, add => write_timeline(day, 0s, add))
  }

  if options.minute is some(length) { write_timeline(day, length, lines => io.write_stdout(lines)) }
}

// This goes by what the file holds, since a plan that comes through a pipe doesn't say where from.
fn holds_plan(path: Path) -> Bool {
  io.stat(path)?.kind == :file and out_guard.looks_like_plan(io.read(path))
}

fn report(exit_code: u8, message: Str) -> u8 {
  io.report(exit_code, "sequencer: {system.unquoted_line(message)}")
}

fn main() -> u8 {
  options = cli.read<Options>("sequencer") catch e { return cli.report(e) }
  bytes = io.reader_or_stdin(options.plan.path()).read_all() catch e { return report(2, "{e}") }
  text = bytes.utf8() else return report(1, "the plan isn't UTF-8 text")
  day = plan_file.parse(text) catch e {
    return report(1, if e.line is some(line) { "line {line}: {e.message}" } else { e.message })
  }

  run(options, day) catch e {
    return match e {
      cli.Error(refusal) => cli.report(refusal)
      else => report(3, "couldn't write the timeline: {e}")
    }
  }

  0
}
