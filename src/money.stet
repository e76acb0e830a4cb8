// Money as it's read, and as it's added up.

// An amount in an input file.
pub type Amount = Decimal(2) where it >= 0

// A fee or a total. It's twice as wide as an Amount, so no input that fits in memory overflows it.
pub type Cents = i128 where it >= 0

// Writes cents as an Amount is written, such as 12.05.
pub fn format(cents: Cents) -> Text {
  claim result == written(cents)

  "{cents / 100}.{Int(cents % 100).zero_pad(2)}"
}

pub spec fn written(cents: Int) -> [u8] { fixed_point_text(cents, 2) }

expect format(0) == "0.00"
expect format(1205) == "12.05"
expect format(100_000_000_000_000_000_007) == "1000000000000000000.07"

test "cents are written as an amount is" (amount: Amount) {
  expect format(amount.units) == "{amount}"
}
