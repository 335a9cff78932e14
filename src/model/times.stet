// Times as whole seconds of UTC, and how people write them.
pub module

import time

// The end of the year 9999, which is the last time that can be written.
pub const last_second = 253_402_300_799

// Seconds since the start of 1970.
pub type Second = Int where 0 <= it <= last_second

// Reads "2027-01-07 21:30" or "2027-01-07T21:30:15" as UTC, or an RFC 3339 time with its own
// offset. The date is required, so that a file left from last night isn't taken for tonight's.
pub fn parse(text: Str) -> Second? {
  moment = try (time.parse(text) else time.parse("{text}Z") else time.parse("{text}:00Z"))
  if moment.round_down(1s) != moment { return none }
  Second.of(moment.seconds())
}

// Such as "21:30:00".
pub fn clock(second: Second) -> Text {
  of_day = time.time_of_day(Moment.from_seconds(second))
  "{of_day.hour.zero_pad(2)}:{of_day.minute.zero_pad(2)}:{of_day.second.zero_pad(2)}"
}

// Such as "2027-01-07 21:30:00".
pub fn date_and_clock(second: Second) -> Text {
  "{time.date(Moment.from_seconds(second))} {clock(second)}"
}

test "each way to write a time" {
  expect parse(
    each(
      "2027-01-07 21:30",
      "2027-01-07T21:30",
      "2027-01-07 21:30:00",
      "2027-01-07T21:30:00Z",
      "2027-01-07T14:30:00-07:00",
    )
  ) == 1_799_357_400
}

test "what isn't a time" {
  expect parse(
    each("", "21:30", "2027-01-07", "2027-01-07 21", "2027-02-30 21:30", "2027-01-07 21:30:00.5")
  ) is none
}

test "a time reads back as it's written" (second: Second) {
  expect parse(date_and_clock(second)) == second
}
