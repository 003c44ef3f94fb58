// Writes a plan and its timeline the slow, plain way, from README.md and NOTES.md. It has no tasks,
// and shares no code with the parser or the timeline. It's for a day that ends before midnight.
import ./plan { Plan }
import ./schedule { Booking }

fn clock_time(minute: Int) -> Text { "{(minute / 60).zero_pad(2)}:{(minute % 60).zero_pad(2)}" }

// Each batch has to have a dough of its own, as in a `Sample`.
pub fn plan_text(day: Plan) -> Text {
  var text = "carts {day.carts}\n"
  for batch in day.batches {
    dough = batch.dough
    text.add("batch {batch.name} of {dough.name} mix {clock_time(batch.mix)}\n")
    text.add("dough {dough.name} proof {dough.proof} tolerance {dough.tolerance}")
    text.add(" bake {dough.bake} at {dough.temperature}\n")
  }

  for deck in day.decks { text.add("deck {deck.name} at {deck.temperature}\n") }
  if day.cooler is some(cooler) {
    text.add("cooler holds {cooler.places} slows {cooler.slowdown}")
  }

  text
}

// The order of the lines within a minute.
type Phase = unloading | loading | push_back | mixing | cooling

fn steps_at(day: Plan, booking: Booking, minute: Int, phase: Phase) -> List<Text> {
  dough = booking.batch.dough
  deck = day.decks[booking.deck].name
  cart = booking.cart + 1
  match phase {
    :unloading if minute == booking.load + dough.bake => [
      "unload deck {deck}, release cart {cart}",
      "done",
    ]
    :loading if minute == booking.load => {
      load = "load deck {deck} ({dough.temperature}°) with cart {cart}"
      stay = booking.stay else return ["{load}, proofed {minute - booking.mix} min"]
      proofed = stay.start - booking.mix + (minute - stay.start) / stay.slowdown
      ["{load} from the cooler, proofed {proofed} min"]
    }
    :push_back if minute == booking.batch.mix and minute != booking.mix => [
      "don't mix yet: pushed back to {clock_time(booking.mix)}",
    ]
    :mixing if minute == booking.mix => ["mix {dough.name}"]
    :cooling if booking.stay?.start == minute => [
      "move to the cooler until {clock_time(booking.load)}",
    ]
    else => []
  }
}

pub fn timeline_text(day: Plan, bookings: [Booking]) -> Text {
  name_width = day.batches.map(batch => batch.name.size).max() else return "No batches today.\n"
  var text = "", minute = 0
  while text.count("  done\n") < day.batches.size {
    minute += 1
    for phase in Phase.all {
      for booking in bookings {
        for step in steps_at(day, booking, minute, phase) {
          text.add("{clock_time(minute)}  {booking.batch.name.pad_end(name_width)}  {step}\n")
        }
      }
    }
  }

  batches = if day.batches.size == 1 { "1 batch" } else { "{day.batches.size} batches" }
  counts = "{text.count("move to the cooler")} cooled, {text.count("don't mix yet")} pushed back"
  "{text}\n{batches} done by {clock_time(minute)}: {counts}.\n"
}
