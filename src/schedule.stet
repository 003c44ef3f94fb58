// Decides when each batch is mixed and loaded, and on which deck and cart. Dough can't be unmixed,
// so this has to look ahead at the whole day before the first batch is started.
//
// `book_day` takes four steps, each in a part of its own: choice_orders, last_turn, decks_and_carts
// and cooler_slack. The first two find their times in a diary. schedule_rules has what's claimed.
part choice_orders, cooler_slack, decks_and_carts, diary
part last_turn, last_turn_proofs, schedule_rules

import ./handout { Need, Unit }
import ./occupancy { Occupancy, Span }
import ./plan { Batch, Cooler, Dough, Plan, Stay }
import ./proofing { Progress }

// `deck` is an index into the plan's decks, and `cart` counts from 0. For a batch that's already in
// the oven, `mix` and `stay` no longer matter, and are just the plan's mix time and none.
pub data Booking { batch: Batch, mix: Int, stay: Stay?, load: Int, deck: Size, cart: Size }

pub fn Booking.is_pushed_back(self, now: Int) -> Bool {
  @batch.stage is :unmixed and @mix > mix_due(@batch, now)
}

// The minute at which a batch has to be either mixed or told to wait.
pub fn mix_due(batch: Batch, now: Int) -> Int { max(batch.mix, now) }

pub fn Booking.unload(self, now: Int) -> Int { max(@load + @batch.dough.bake, now) }

// Both lists are in the order that the batches chose.
pub data Schedule { bookings: List<Booking>, lost: List<Batch> = [] }

// A booking that has no deck or cart yet. A lost batch's `load` is the first chance that it had.
data Timing { batch: Batch, mix: Int, stay: Stay?, load: Int, is_lost: Bool = false }

// Books every batch that isn't done or lost. The times are all chosen first, so that no batch waits
// just because another was given one particular deck or cart, when any would have done.
pub fn book_day(day: Plan) -> Schedule {
  claim terminates
  spec chosen = give_last_turns(day, choose_times(day))
  spec settled = equip(day, chosen.filter(timing => not timing.is_lost))
  claim settled.map(timing_of) == chosen.filter(timing => not timing.is_lost)
  claim has_slack(day, settled, result.bookings)
    and keeps_records_proofs_and_cooler(day, result.bookings)
  claim result.lost == chosen.filter(timing => timing.is_lost).map(timing => timing.batch)
  claim is_well_equipped(day, result.bookings)

  // No good dough is thrown away, even counting the room in the cooler that slack goes on to take.
  claim every batch in result.lost { is_beyond_saving(day, settled.map(timing_of), batch) }

  timings = give_last_turns(day, choose_times(day))
  saved = timings.filter(timing => not timing.is_lost)
  proof lost_take_nothing(timings)
  equipped = equip(day, saved)
  prove every timing in timings {
    if timing.is_lost { is_beyond_saving(day, saved, timing.batch) }
  } by {
    stays_beyond_saving(day, timings, saved, timing.batch)
  }

  prove every minute: Int {
    count_stays(equipped, minute) == count_cooling(saved, minute)
  }

  bookings = give_slack(day, equipped)
  proof slack_keeps_equipment(day, equipped, bookings)
  Schedule { bookings, lost: timings.filter(timing => timing.is_lost).map(timing => timing.batch) }
}
