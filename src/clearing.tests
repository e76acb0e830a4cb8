fn in_utc(text: Str) -> Text {
  if ClearingTime.read(text) is some(cleared) { "{cleared}" } else { "refused" }
}

test "a leap second is the last nanosecond of its day, whatever its fraction or offset" {
  (day, next_day) = each(
    ("2016-12-31", "2017-01-01"),
    ("2015-06-30", "2015-07-01"),
    ("1969-12-31", "1970-01-01"),
    ("0000-06-30", "0000-07-01"),
    ("9999-06-30", "9999-07-01"),
  )

  fraction = each("", ".5", ".000000001", ".999999999")
  for offset in -1439..=1439 {
    minutes = 23 * 60 + 59 + offset
    date = if minutes < 24 * 60 { day } else { next_day }
    minute = "{date}T{hours_and_minutes(minutes % (24 * 60))}"
    zone = "{if offset < 0 { "-" } else { "+" }}{hours_and_minutes(offset.abs())}"
    expect in_utc("{minute}:60{fraction}{zone}") == "{day}T23:59:59.999999999Z"
    expect in_utc("{minute}:59{fraction}{zone}") == "{day}T23:59:59{fraction}Z"
  }

  expect in_utc("{next_day}T00:00:00{fraction}Z") == "{next_day}T00:00:00{fraction}Z"
}

fn hours_and_minutes(minutes: Int) -> Text {
  "{(minutes / 60).zero_pad(2)}:{(minutes % 60).zero_pad(2)}"
}

test "a leap second is found in each spelling of a time, and a 60 elsewhere isn't one" {
  expect in_utc(
    each(
      "2016-12-31t23:59:60z",
      "2016-12-31 23:59:60Z",
      "2016-12-31T23:59:60-00:00",
      "2016-12-31T18:59:60-05",
      "2017-01-01T05:29:60+0530",
      "2016-12-31T23:59:60.9999999999999Z",
    )
  ) == "2016-12-31T23:59:59.999999999Z"
  expect in_utc("2060-01-01T00:00:00.606Z") == "2060-01-01T00:00:00.606Z"
}

test "a second 60 is refused unless it ends June or December in UTC, before the end of 9999" {
  expect in_utc(
    each(
      "2016-11-30T23:59:60Z",
      "2016-12-31T23:58:60Z",
      "2016-12-31T23:59:60+01:00",
      "2016-12-31T23:59:61Z",
      "9999-12-31T23:59:60Z",
    )
  ) == "refused"
}

test "the leap second before the year 0000 has no day to go in, so it's the next second" {
  expect in_utc("0000-01-01T00:59:60.5+01:00") == "0000-01-01T00:00:00.5Z"
}
