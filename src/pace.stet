// Ties the bakery's clock to real time, for following a day as it happens.
import clock
import ./shift_clock

pub type Pace { minute_length: Duration, first_minute: Int, started: Moment }

// The bakery's clock shows `first_minute` now.
pub fn start(minute_length: Duration, first_minute: Int) -> Pace {
  Pace { minute_length, first_minute, started: Clock.now() }
}

// Every wait is measured from the start, so that small delays don't add up over a day. It goes by
// the wall clock, since dough goes on proofing while the computer is asleep.
pub fn Pace.wait_for(self, minute: Int) {
  if @minute_length == 0s { return }
  due = @started + @minute_length * (minute - @first_minute)
  if clock.sleep_until(due, check_every: 10s) is not :woke { fail shift_clock.Stopped {} }
}
