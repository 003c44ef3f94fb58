// Books a plan, and sums up each batch's booking in one line for a test to compare.
import ./day_time
import ./plan_file
import ./schedule

const doughs = """
  dough rye proof 60 tolerance 10 bake 40 at 230
  dough bun proof 60 tolerance 45 bake 20 at 230
  dough pie proof 60 tolerance 0 bake 30 at 180
  """

// Books a plan that uses `doughs`, and whose lines are separated by semicolons.
pub fn summary(lines: Str) -> List<Text> {
  booked = schedule.book_day(plan_file.parse("{doughs}\n{lines.replace(";", "\n")}"))
  booked.lost.map(batch => "{batch.name} lost") + booked.bookings.map(booking => {
    times = "{day_time.format(booking.mix)}-{day_time.format(booking.load)}"
    cooled = booking.stay.map(stay => " cooled from {day_time.format(stay.start)}") else ""
    "{booking.batch.name} {times} deck {booking.deck} cart {booking.cart}{cooled}"
  })
}

pub const one_deck = "deck top at 230; carts 2"

pub const mixed_rye = "{one_deck}; batch a of rye mix 4:30; mixed a at 4:00"
