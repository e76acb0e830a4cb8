// Payments for the tests to share.
import time { YearMonth }
import ./clearing { ClearingTime }
import ./money { Amount }
import ./payments { Id, Payment }
import ./pricing { Priced }
import ./runs { Run }
import ./tiers { Schedule, Tier }

pub fn payment(id: Id, merchant: Id, cleared_at: Str, amount: Amount) -> Payment {
  cleared = ClearingTime.read(cleared_at) else panic("a sample's time is valid")
  Payment { id, merchant, cleared_at: cleared, amount }
}

pub fn month_named(text: Str) -> YearMonth {
  YearMonth.parse(text) else panic("a sample's month is valid")
}

// Generated payments come from a small world, so that they often share a month, a time or an id.
pub data Sample { id: SampleId, merchant: Merchant, cleared: Cleared, cents: SampleCents }

pub type SampleId = Int where 0 <= it <= 11
pub type SampleCents = Int where 0 <= it <= 1500
pub type Merchant = acme | bolt

const end_of_2026 = "2026-12-31T23:59:59.999999999Z"

// A model can order these by `rank`, with no need to read a time.
pub table Cleared | written: Str                 | utc: Str               | month: Str | rank: Int {
  leap_second     | "2026-12-31T23:59:60Z"       | end_of_2026            | "2026-12"  | -1
  leap_in_tokyo   | "2027-01-01T08:59:60.5+0900" | end_of_2026            | "2026-12"  | -1
  last_nanosecond | end_of_2026                  | end_of_2026            | "2026-12"  | -1
  first           | "2027-01-01T00:00:00Z"       | "2027-01-01T00:00:00Z" | "2027-01"  | 0
  noon            | "2027-01-15T12:00:00Z"       | "2027-01-15T12:00:00Z" | "2027-01"  | 1
  noon_in_paris   | "2027-01-15T13:00:00+01:00"  | "2027-01-15T12:00:00Z" | "2027-01"  | 1
  last            | "2027-02-01T08:59:59+09:00"  | "2027-01-31T23:59:59Z" | "2027-01"  | 2
  february        | "2027-02-01T00:00:00Z"       | "2027-02-01T00:00:00Z" | "2027-02"  | 3
  leap_february   | "2028-02-01T00:00:00Z"       | "2028-02-01T00:00:00Z" | "2028-02"  | 4
  leap_day        | "2028-03-01T08:59:59+09:00"  | "2028-02-29T23:59:59Z" | "2028-02"  | 5
  march           | "2028-02-29T19:00:00-05:00"  | "2028-03-01T00:00:00Z" | "2028-03"  | 6
}

pub fn Sample.payment(self) -> Payment {
  payment("{@id}", @merchant.name, @cleared.written, Amount.units(@cents))
}

pub fn Sample.repeats(self, other: Sample) -> Bool {
  @merchant == other.merchant and @id == other.id
}

// The spec's rule, worked out the slow way.
pub fn Sample.earlier_cents(self, all: [Sample]) -> Int {
  earlier = all.filter(
    other => other.merchant == @merchant
      and other.cleared.month == @cleared.month
      and (other.cleared.rank, "{other.id}") < (@cleared.rank, "{@id}")
  )
  earlier.sum(other => Int(other.cents))
}

pub fn three_tiers() -> Schedule {
  Schedule([
    Tier { from_volume: 0, percent: 3, fixed_fee: 0.10 },
    Tier { from_volume: 10, percent: 2.5, fixed_fee: 0.10 },
    Tier { from_volume: 15, percent: 1, fixed_fee: 0 },
  ]) catch _ {
    panic("these tiers are valid")
  }
}

// The model's tier and fee under that schedule.
pub fn Sample.tier_and_fee(self, all: [Sample]) -> (Int, Int) {
  match @earlier_cents(all) {
    0..=999 => (1, (@cents * 30 + 500) / 1000 + 10)
    1000..=1499 => (2, (@cents * 25 + 500) / 1000 + 10)
    else => (3, (@cents * 10 + 500) / 1000)
  }
}

pub fn run_of(rows: [Priced]) -> Run {
  var run = Run()
  for row in rows {
    if not run.add(row) { panic("a sample run has no repeats") }
  }

  run
}
