// Money as it's read, and as it's added up.

// An amount in an input file.
pub type Amount = Decimal(2) where it >= 0

// A fee or a total. It's twice as wide as an Amount, so no input that fits in memory overflows it.
pub type Cents = i128 where it >= 0

// Writes cents as an Amount is written, such as 12.05.
pub fn format(cents: Cents) -> Text {
  claim result == written(cents)

  "{cents / 100}.{Int(cents % 100).zero_pad(2)}"
}

// Writes a figure that's negative if it's a credit, such as -0.40.
pub fn format_signed(cents: i128) -> Text {
  claim result == written(cents)

  if cents < 0 { "-{format(-cents)}" } else { format(cents) }
}

pub spec fn written(cents: Int) -> [u8] { fixed_point_text(cents, 2) }

expect format(0) == "0.00"
expect format(1205) == "12.05"
expect format(100_000_000_000_000_000_007) == "1000000000000000000.07"
expect format_signed(-40) == "-0.40"
expect format_signed(0) == "0.00"
expect format_signed(2310) == "23.10"

test "cents are written as an amount is" (amount: Amount) {
  expect format(amount.units) == "{amount}"
}

// A fee or a total in a file that a run wrote. It may be too large for an Amount.
pub data Figure { cents: Cents }

pub Figure is Shown, FromText {
  misfit = "must be a number from 0 with at most 2 decimal places"

  fn text(self) -> Text { format(@cents) }

  fn read(text: Str) -> Figure? {
    (whole, after_point) = text.cut('.')
    places = after_point else ""
    if whole.is_empty() or places.size > 2 { return none }
    digits = whole + places.pad_end(2, '0')
    if not digits.bytes.all(byte => byte.is_digit()) { return none }
    Figure { cents: i128.parse(digits) catch _ { return none } }
  }
}

expect Figure.read("12.5")?.cents == 1250
expect Figure.read("12")?.cents == 1200
expect Figure.read(each("", ".", "-0.01", "+1", "1.005", "1.-5", "1.2.", "1e3", "1,000")) is none
expect Figure.read("9".repeat(40)) is none

test "every figure that's written reads back" (cents: Cents) {
  expect Figure.read(format(cents)) == Figure { cents }
}
