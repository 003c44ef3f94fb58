// Words the day's events for the lead to post.
import unicode
import ./day_time
import ./journal { Event }
import ./plan { Batch, Plan }
import ./schedule { Booking, Schedule }

// The columns' widths are worked out first, so that lines can be printed as their events happen.
pub type Timeline {
  pub readonly day: read Plan,
  pub readonly bookings: [Booking],
  pub readonly lost: [Batch],
  time_width: Int,
  name_width: Int,
}

pub fn new(day: Plan, booked: Schedule) -> Timeline {
  claim result.day == day and result.bookings == booked.bookings and result.lost == booked.lost

  widths = booked.bookings.map(booking => unicode.display_width(booking.batch.name))
    + booked.lost.map(batch => unicode.display_width(batch.name))
  Timeline {
    day,
    bookings: booked.bookings,
    lost: booked.lost,
    time_width: day_time.format(last_unload(day, booked.bookings) else day.start()).size,
    name_width: widths.max() else 0,
  }
}

// These come before all the other lines.
pub fn Timeline.losses(self) -> Text {
  claim result.bytes == @lost.flat_map(batch => @loss(batch).bytes)

  var text = ""
  for batch in @lost { text.add(@loss(batch)) }
  text
}

fn Timeline.loss(self, batch: Batch) -> Text {
  claim result.starts_with("{day_time.format(@day.now else 0)} ")
  claim result.ends_with(
    "  {unicode.pad_end(batch.name, @name_width)}  lost: can't be loaded before it overproofs\n"
  )

  @row(@day.start(), batch.name, "lost: can't be loaded before it overproofs")
}

pub fn Timeline.lines(self, events: [Event]) -> Text {
  claim result.bytes == events.flat_map(event => @line(event).bytes)

  var text = ""
  for event in events { text.add(@line(event)) }
  text
}

fn Timeline.line(self, event: Event) -> Text {
  spec own = @bookings[event.batch]
  claim result.starts_with("{day_time.format(event.minute)} ")
  claim result.ends_with(
    "  {unicode.pad_end(own.batch.name, @name_width)}  {@describe(own, event.step)}\n"
  )

  booking = @bookings[event.batch]
  @row(event.minute, booking.batch.name, @describe(booking, event.step))
}

fn Timeline.row(self, minute: Int, name: Str, step: Str) -> Text {
  time = day_time.format(minute).pad_end(@time_width)
  "{time}  {unicode.pad_end(name, @name_width)}  {step}\n"
}

fn Timeline.describe(self, booking: Booking, step: journal.Step) -> Text {
  // A load and an unloading name the booked deck and cart, which are the ones that the task holds.
  spec booked = @day.decks[booking.deck]
  claim if step is :loaded(progress) {
    result
      == "load deck {booked.name} ({booked.temperature}°) with cart {booking.cart + 1}"
        + (if booking.stay is not none { " from the cooler" } else { "" })
        + ", proofed {progress.warm + progress.cooled / progress.slowdown} min"
  }

  claim if step is :unloaded {
    result == "unload deck {booked.name}, release cart {booking.cart + 1}"
  }

  claim (result == "done") == (step is :done)

  deck = @day.decks[booking.deck]
  cart = booking.cart + 1
  match step {
    :pushed_back => "don't mix yet: pushed back to {day_time.format(booking.mix)}"
    :mixed => "mix {booking.batch.dough.name}"
    :cooled => "move to the cooler until {day_time.format(booking.load)}"
    :loaded(progress) => {
      source = if booking.stay is not none { " from the cooler" } else { "" }
      place = "deck {deck.name} ({deck.temperature}°) with cart {cart}"
      "load {place}{source}, proofed {progress.whole_minutes()} min"
    }
    :unloaded => "unload deck {deck.name}, release cart {cart}"
    :done => "done"
  }
}

pub fn Timeline.summary(self) -> Text {
  if @day.now is none and @day.batches.is_empty() { return "No batches today.\n" }
  if @bookings.is_empty() and @lost.is_empty() { return "Nothing left to bake.\n" }
  end = last_unload(@day, @bookings) else return "\nNothing left to bake: {@lost.size} lost.\n"
  batches = @bookings.size.with_noun("batch", "batches")
  cooled = @bookings.count(booking => booking.stay is not none and not booking.batch.is_in_cooler())
  pushed = @bookings.count(booking => booking.is_pushed_back(@day.start()))
  lost = if @lost.is_empty() { "" } else { ", {@lost.size} lost" }
  "\n{batches} done by {day_time.format(end)}: {cooled} cooled, {pushed} pushed back{lost}.\n"
}

fn last_unload(day: Plan, bookings: [Booking]) -> Int? {
  bookings.map(booking => booking.unload(day.start())).max()
}
