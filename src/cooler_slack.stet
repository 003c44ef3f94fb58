// Calls the moves to the cooler sooner than they have to be, so that one that's a little late
// doesn't lose its batch.
part of schedule

// This comes once all else is settled, so that no batch's slack takes the place that another needs.
// The batches get theirs in the order that they chose.
fn give_slack(day: Plan, bookings: [Booking]) -> List<Booking> {
  cooler = day.cooler else return bookings
  if cooler.slack == 0 { return bookings }

  var in_cooler = stays_of(bookings), eased = List<Booking>()
  for booking in bookings {
    eased.push(move_sooner(day, cooler, booking, edit in_cooler))
  }

  eased
}

fn stays_of(bookings: [Booking]) -> Occupancy {
  var stays = Occupancy()
  for booking in bookings {
    if booking.stay is some(stay) and stay.start < booking.load {
      stays.add(Span { start: stay.start, end: booking.load })
    }
  }

  stays
}

// Gives the booking as much slack as it can have, and counts the extra minutes in `in_cooler`.
fn move_sooner(day: Plan, cooler: Cooler, booking: Booking, edit in_cooler: Occupancy) -> Booking {
  if booking.batch.is_in_cooler() { return booking }
  stay = booking.stay else return booking
  longest = proofing.longest_stay(booking.batch.dough, booking.load - booking.mix, stay.slowdown)
  earliest = max(stay.start - cooler.slack, max(booking.load - longest, day.start()))
  start = in_cooler.room_since(Span { start: earliest, end: stay.start }, cooler.places)
  if start < stay.start { in_cooler.add(Span { start, end: stay.start }) }
  Booking { ..booking, stay: Stay { ..stay, start } }
}
