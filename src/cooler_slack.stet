// Calls the moves to the cooler sooner than they have to be, so that one that's a little late
// doesn't lose its batch.
part of schedule

// This comes once all else is settled, so that no batch's slack takes the place that another needs.
// The batches get theirs in the order that they chose.
fn give_slack(day: Plan, bookings: [Booking]) -> List<Booking> {
  proved require keeps_records_proofs_and_cooler(day, bookings)
  claim has_slack(day, bookings, result) and keeps_records_proofs_and_cooler(day, result)

  cooler = day.cooler else return bookings
  if cooler.slack == 0 { return bookings }

  var in_cooler = stays_of(bookings), eased = List<Booking>()
  for turn, booking in bookings {
    invariant eased.size == turn
    invariant every minute: Int {
      in_cooler.at(minute) == count_stays(eased, minute) + count_stays(bookings[turn..], minute)
    }

    invariant every minute: Int { in_cooler.at(minute) <= cooler.places }
    invariant every done in eased { keeps_record_and_proof(day, done) }
    invariant every i, done in eased {
      is_only_sooner(day, bookings[i], done)
        and has_all_it_can(day, eased[..i], bookings[i..], done)
    }

    eased.push(move_sooner(day, cooler, booking, edit in_cooler))
  }

  eased
}

fn stays_of(bookings: [Booking]) -> Occupancy {
  claim every minute: Int { result.at(minute) == count_stays(bookings, minute) }

  var stays = Occupancy()
  for done, booking in bookings {
    invariant every minute: Int { stays.at(minute) == count_stays(bookings[..done], minute) }

    if booking.stay is some(stay) and stay.start < booking.load {
      stays.add(Span { start: stay.start, end: booking.load })
    }
  }

  stays
}

// Gives the booking as much slack as it can have, and counts the extra minutes in `in_cooler`.
fn move_sooner(day: Plan, cooler: Cooler, booking: Booking, edit in_cooler: Occupancy) -> Booking {
  proved require day.cooler == cooler and keeps_record_and_proof(day, booking)
  claim is_only_sooner(day, booking, result) and keeps_record_and_proof(day, result)
  claim every minute: Int {
    in_cooler.at(minute) - (old in_cooler).at(minute)
      == Int(is_staying(result, minute)) - Int(is_staying(booking, minute))
  }

  claim every minute: Int {
    in_cooler.at(minute) <= max((old in_cooler).at(minute), cooler.places)
  }

  claim if called_move(result) is some(start) {
    is_ruled_out(day, booking, start - 1) or (old in_cooler).at(start - 1) >= cooler.places
  }

  if booking.batch.is_in_cooler() { return booking }
  stay = booking.stay else return booking
  longest = proofing.longest_stay(booking.batch.dough, booking.load - booking.mix, stay.slowdown)
  earliest = max(stay.start - cooler.slack, max(booking.load - longest, day.start()))
  start = in_cooler.room_since(Span { start: earliest, end: stay.start }, cooler.places)
  proof is_proofed_between(
    booking.batch.dough,
    booking.load - booking.mix,
    stay.slowdown,
    booking.load - stay.start,
    booking.load - start,
    longest,
  )
  if start < stay.start { in_cooler.add(Span { start, end: stay.start }) }
  Booking { ..booking, stay: Stay { ..stay, start } }
}

// A longer stay only ever proofs less.
proof fn is_proofed_between(
  dough: Dough,
  wait: Int,
  slowdown: Int,
  shortest: Int,
  stay: Int,
  longest: Int,
) {
  require slowdown >= 2 and shortest <= stay <= longest
  require proofing.is_within_tolerance(dough, wait - shortest, shortest, slowdown)
  require (wait - longest) * slowdown + longest >= dough.proof * slowdown
  claim proofing.is_within_tolerance(dough, wait - stay, stay, slowdown)
}

proof fn slack_keeps_equipment(day: Plan, settled: [Booking], eased: [Booking]) {
  require is_well_equipped(day, settled) and has_slack(day, settled, eased)
  claim is_well_equipped(day, eased)

  prove every i, booking in settled { eased[i] == Booking { ..booking, stay: eased[i].stay } }
}
