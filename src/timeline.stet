// Words the day's events for the lead to post.
import unicode
import ./day_time
import ./journal { Event }
import ./plan { Plan }
import ./schedule { Booking }

// The columns' widths are worked out first, so that lines can be printed as their events happen.
pub type Timeline { day: read Plan, bookings: [Booking], time_width: Int, name_width: Int }

pub fn new(day: Plan, bookings: [Booking]) -> Timeline {
  Timeline {
    day,
    bookings,
    time_width: day_time.format(last_unload(bookings) else 0).size,
    name_width: bookings.map(booking => unicode.display_width(booking.batch.name)).max() else 0,
  }
}

pub fn Timeline.lines(self, events: [Event]) -> Text {
  var text = ""
  for event in events {
    booking = @bookings[event.batch]
    time = day_time.format(event.minute).pad_end(@time_width)
    name = unicode.pad_end(booking.batch.name, @name_width)
    text.add("{time}  {name}  {@describe(booking, event.step)}\n")
  }

  text
}

fn Timeline.describe(self, booking: Booking, step: journal.Step) -> Text {
  deck = @day.decks[booking.deck]
  cart = booking.cart + 1
  match step {
    :pushed_back => "don't mix yet: pushed back to {day_time.format(booking.mix)}"
    :mixed => "mix {booking.batch.dough.name}"
    :cooled => "move to the cooler until {day_time.format(booking.load)}"
    :loaded(progress) => {
      source = if progress.cooled > 0 { " from the cooler" } else { "" }
      place = "deck {deck.name} ({deck.temperature}°) with cart {cart}"
      "load {place}{source}, proofed {progress.whole_minutes()} min"
    }
    :unloaded => "unload deck {deck.name}, release cart {cart}"
    :done => "done"
  }
}

pub fn Timeline.summary(self) -> Text {
  end = last_unload(@bookings) else return "No batches today.\n"
  batches = @bookings.size.with_noun("batch", "batches")
  cooled = @bookings.count(booking => booking.stay is not none)
  pushed = @bookings.count(booking => booking.is_pushed_back())
  "\n{batches} done by {day_time.format(end)}: {cooled} cooled, {pushed} pushed back.\n"
}

fn last_unload(bookings: [Booking]) -> Int? { bookings.map(booking => booking.unload()).max() }
