import ./samples { payment }

fn month_of(cleared_at: Str) -> Text { "{payment("p", "acme", cleared_at, 1).account().month}" }

test "a month is the calendar month in UTC" {
  expect month_of("2027-01-31T23:59:59.999999999Z") == "2027-01"
  expect month_of("2027-02-01T00:00:00Z") == "2027-02"
  expect month_of("2027-01-31T19:00:00-05:00") == "2027-02"
  expect month_of("2027-01-01T00:30:00+01:00") == "2026-12"
  expect month_of("1969-12-31T23:59:59.999999999Z") == "1969-12"
  expect month_of("9999-12-31T23:59:59Z") == "9999-12"
}

test "February has a 29th day in just the leap years" {
  expect month_of("2028-02-29T00:00:00Z") == "2028-02"
  expect month_of("2028-02-29T23:59:59.999999999Z") == "2028-02"
  expect month_of("2028-03-01T00:30:00+01:00") == "2028-02"
  expect month_of("2028-02-29T19:00:00-05:00") == "2028-03"
  expect month_of("2028-02-28T19:00:00-05:00") == "2028-02"
  expect month_of("2027-02-28T19:00:00-05:00") == "2027-03"
  expect month_of("2000-02-28T19:00:00-05:00") == "2000-02"
  expect month_of("2100-02-28T19:00:00-05:00") == "2100-03"
}

// This needs no calendar, since a minute before any month's start is in the month before.
test "each month begins where the one before it ends" {
  months = List.filled_by(10_000 * 12, at => "{(at / 12).zero_pad(4)}-{(at % 12 + 1).zero_pad(2)}")
  for at in 1..months.size {
    expect month_of("{months[at]}-01T00:00:00Z") == months[at]
    expect month_of("{months[at]}-01T00:00:59.999999999+00:01") == months[at - 1]
  }
}

test "a leap second is in the month that it ends" {
  expect month_of("2016-12-31T23:59:60Z") == "2016-12"
}

test "clearing time orders payments, to the nanosecond" {
  first = payment("z", "acme", "2027-01-05T10:00:00.000000001Z", 1)
  second = payment("a", "acme", "2027-01-05T10:00:00.000000002Z", 1)
  expect first.is_before(second) and not second.is_before(first)
}

test "a tie goes by the id as text, however the time is written" {
  first = payment("10", "acme", "2027-01-05T11:00:00+01:00", 1)
  second = payment("9", "acme", "2027-01-05T10:00:00Z", 1)
  expect first.is_before(second) and not second.is_before(first)
  expect not first.is_before(first)
}

// What Unicode counts as white space, and then its two spaces that have no width.
fn is_listed_space(code: Int) -> Bool {
  code is 0x09..=0x0d | 0x20 | 0x85 | 0xa0 | 0x1680 | 0x2000..=0x200a | 0x2028 | 0x2029
    or code is 0x202f | 0x205f | 0x3000
    or code is 0x200b | 0xfeff
}

test "an id can have any character inside it, and any but a space at either end" {
  var misjudged = List<Text>()
  for code in 0..=0x10ffff {
    char = Char.of(u32(code)) else continue  // A surrogate isn't a character.
    at_an_end = ["{char}", "{char}a", "a{char}"]
    if Id.of("a{char}b") is none
        or at_an_end.any(id => (Id.of(id) is none) != is_listed_space(code)) {
      misjudged.push(code.hex(4))
    }
  }

  expect misjudged == []
}
