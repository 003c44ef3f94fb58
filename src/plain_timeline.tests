// Writes a plan and its timeline the slow, plain way, from README.md and NOTES.md. It has no tasks,
// and shares no code with the parser or the timeline. It's for a day that ends before midnight.
import ./plan { Batch, Plan }
import ./schedule { Booking, Schedule }

fn clock_time(minute: Int) -> Text { "{(minute / 60).zero_pad(2)}:{(minute % 60).zero_pad(2)}" }

// Each batch has to have a dough of its own, as in a `Sample`.
pub fn plan_text(day: Plan) -> Text {
  var text = "carts {day.carts}\n"
  for batch in day.batches {
    dough = batch.dough
    text.add("batch {batch.name} of {dough.name} mix {clock_time(batch.mix)}\n")
    text.add("dough {dough.name} proof {dough.proof} tolerance {dough.tolerance}")
    text.add(" bake {dough.bake} at {dough.temperature}\n")
  }

  for batch in day.batches { text.add(floor_lines(day, batch)) }
  if day.now is some(now) { text.add("now {clock_time(now)}\n") }
  for deck in day.decks {
    if deck.down_until > 0 {
      text.add("down {deck.name} until {clock_time(deck.down_until)}\n")
    }

    text.add("deck {deck.name} at {deck.temperature}\n")
  }

  if day.cooler is some(cooler) {
    text.add("cooler holds {cooler.places} slows {cooler.slowdown}")
    if cooler.slack > 0 { text.add(" slack {cooler.slack}") }
  }

  text
}

fn floor_lines(day: Plan, batch: Batch) -> Text {
  match batch.stage {
    :unmixed => ""
    :mixed(mix) => "mixed {batch.name} at {clock_time(mix)}\n"
    :cooled(mix, stay) => "cooled {batch.name} at {clock_time(stay.start)}\n"
      + "mixed {batch.name} at {clock_time(mix)}\n"
    :loaded(load) => "loaded {batch.name} at {clock_time(load.minute)}"
      + " on {day.decks[load.deck].name} with cart {load.cart + 1}\n"
    :done => "done {batch.name}\n"
  }
}

// The order of the lines within a minute.
type Phase = unloading | loading | push_back | mixing | cooling

fn steps_at(day: Plan, booking: Booking, minute: Int, phase: Phase) -> List<Text> {
  dough = booking.batch.dough
  deck = day.decks[booking.deck].name
  cart = booking.cart + 1
  now = day.now else 0
  stage = booking.batch.stage
  match phase {
    :unloading if minute == max(booking.load + dough.bake, now) => [
      "unload deck {deck}, release cart {cart}",
      "done",
    ]
    :loading if minute == booking.load and stage is not :loaded(_) => {
      load = "load deck {deck} ({dough.temperature}°) with cart {cart}"
      stay = booking.stay else return ["{load}, proofed {minute - booking.mix} min"]
      proofed = stay.start - booking.mix + (minute - stay.start) / stay.slowdown
      ["{load} from the cooler, proofed {proofed} min"]
    }
    :push_back
      if stage == :unmixed and minute == max(booking.batch.mix, now) and minute != booking.mix => [
        "don't mix yet: pushed back to {clock_time(booking.mix)}",
      ]
    :mixing if stage == :unmixed and minute == booking.mix => ["mix {dough.name}"]
    :cooling if booking.stay?.start == minute and stage is not :cooled(_, _) => [
      "move to the cooler until {clock_time(booking.load)}",
    ]
    else => []
  }
}

pub fn timeline_text(day: Plan, booked: Schedule) -> Text {
  left = day.batches.filter(batch => batch.stage != :done)
  name_width = left.map(batch => batch.name.size).max()
    else return if day.now is none { "No batches today.\n" } else { "Nothing left to bake.\n" }
  now = day.now else 0
  var text = "", minute = now - 1
  for batch in booked.lost {
    name = batch.name.pad_end(name_width)
    text.add("{clock_time(now)}  {name}  lost: can't be loaded before it overproofs\n")
  }

  while text.count("  done\n") + text.count("  lost: ") < left.size {
    minute += 1
    for phase in Phase.all {
      for booking in booked.bookings {
        for step in steps_at(day, booking, minute, phase) {
          text.add("{clock_time(minute)}  {booking.batch.name.pad_end(name_width)}  {step}\n")
        }
      }
    }
  }

  done = text.count("  done\n")
  lost = text.count("  lost: ")
  if done == 0 { return "{text}\nNothing left to bake: {lost} lost.\n" }
  batches = if done == 1 { "1 batch" } else { "{done} batches" }
  counts = "{text.count("move to the cooler")} cooled, {text.count("don't mix yet")} pushed back"
  losses = if lost > 0 { ", {lost} lost" } else { "" }
  "{text}\n{batches} done by {clock_time(minute)}: {counts}{losses}.\n"
}
