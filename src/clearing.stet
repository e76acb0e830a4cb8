// The time at which a payment cleared.
import time { Date, Timestamp }

// Only `read` makes one, so its claims cover every payment's time.
pub type ClearingTime { pub readonly instant: Timestamp }
ClearingTime is Ordered

pub ClearingTime is Shown, FromText {
  misfit = Timestamp.misfit

  fn text(self) -> Text { "{@instant}" }

  fn read(text: Str) -> ClearingTime? {
    claim (result is not none) == time.is_valid_timestamp(text)

    // A time stays in the minute that it names, and so in that day and month.
    claim if result is some(cleared) and named_minute(text) >= first_minute() {
      cleared.instant.to_parts().0.floor_div(60) == named_minute(text)
    }

    // A leap second is the last nanosecond of its minute, and no other time is moved.
    claim if result is some(cleared) {
      if two_digits(text, 17) == 60 and named_minute(text) >= first_minute() {
        cleared.instant.to_parts() == (named_minute(text) * 60 + 59, 999_999_999)
      } else {
        Timestamp.parse(text) returns parsed and cleared.instant == parsed
      }
    }

    instant = Timestamp.parse(text) catch _ { return none }
    is_leap_second = text.bytes[seconds_at..].starts_with("60")
    ClearingTime { instant: if is_leap_second { end_of_second_before(instant) } else { instant } }
  }
}

// Every valid time begins with YYYY-MM-DDThh:mm:, and an offset doesn't change its seconds.
const seconds_at = 17

// `Timestamp.parse` takes a leap second for the next second, which is in the next month. This moves
// it back, unless that would be before the year 0000, where there's no time to move it to.
fn end_of_second_before(instant: Timestamp) -> Timestamp {
  (seconds, _) = instant.to_parts()
  Timestamp.from_stand_in((seconds - 1, 999_999_999)) else instant
}

// The minute in UTC that a valid time names, counted from 1970. Its seconds play no part.
spec fn named_minute(text: [u8]) -> Int {
  (_, _, offset) = time.parsed_timestamp(text) else return 0
  date = Date.parse(text.first_items(10)) else return 0
  time.epoch_day(date) * 1440 + two_digits(text, 11) * 60 + two_digits(text, 14) - offset
}

// No earlier time can be written, since a year has four digits and no sign.
spec fn first_minute() -> Int { time.epoch_day(Date { year: 0, month: 1, day: 1 }) * 1440 }

spec fn two_digits(text: [u8], at: Int) -> Int {
  (Int(text.get(at) else '0') - '0') * 10 + Int(text.get(at + 1) else '0') - '0'
}
