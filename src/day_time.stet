// Times on the bakery's clock, which counts whole minutes from the midnight that begins the plan's
// day. A night shift runs past the next midnight, so 01:30+1 is half past one on the day after.
import time

const minutes_per_day = 24 * 60

// Reads a time such as 4:30, 04:30 or 01:30+1.
pub fn parse(text: Str) -> Size? {
  (on_clock, suffix) = text.cut('+')
  days = if suffix is some(digits) { try u16.of(try digits.parse_digits(10)) } else { 0 }
  (hours, some(minutes)) = on_clock.cut(':') else return none
  if hours.size > 2 or minutes.size != 2 { return none }
  hour = try time.Hour.of(try hours.parse_digits(10))
  minute = try time.MinuteOrSecond.of(try minutes.parse_digits(10))
  Int(days) * minutes_per_day + Int(hour) * 60 + minute
}

pub fn format(minute: Int) -> Text {
  require minute >= 0

  days = minute / minutes_per_day
  on_clock = "{(minute % minutes_per_day / 60).zero_pad(2)}:{(minute % 60).zero_pad(2)}"
  if days == 0 { on_clock } else { "{on_clock}+{days}" }
}

test parse {
  "00:00"   => 0
  "4:30"    => 270
  "23:59"   => 1439
  "01:30+1" => 1530
  "24:00"   => none
  "04:60"   => none
  "04:5"    => none
  "004:00"  => none
  "-4:00"   => none
  "04:00+"  => none
  "0400"    => none
}

expect parse("23:59+65535") == 65_536 * 1440 - 1 and parse("00:00+65536") is none

test format {
  270  => "04:30"
  1439 => "23:59"
  1440 => "00:00+1"
}

test "a time reads back as it was written" (minute: u16) {
  expect parse(format(minute)) == Int(minute)
}
