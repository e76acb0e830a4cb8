const base = Tier { from_volume: 0, percent: 2.9, fixed_fee: 0.30 }
const middle = Tier { from_volume: 1000, percent: 2.5, fixed_fee: 0.30 }
const top = Tier { from_volume: 5000, percent: 2, fixed_fee: 0 }

test "a fee is the rounded percentage plus the fixed part" {
  expect base.fee(100) == 320
  expect base.fee(0) == 30
  expect top.fee(0.24) == 0
  expect top.fee(0.25) == 1
}

test "the largest amount and fee don't overflow" {
  largest: Amount = 92_233_720_368_547_758.07
  expect Tier { from_volume: 0, percent: 100, fixed_fee: largest }.fee(largest)
    == 18_446_744_073_709_551_614
}

test "a tier begins exactly at its threshold" {
  schedule = Schedule([base, middle, top])
  expect schedule.tier_at(0) == 0
  expect schedule.tier_at(99_999) == 0
  expect schedule.tier_at(100_000) == 1
  expect schedule.tier_at(499_999) == 1
  expect schedule.tier_at(500_000) == 2
}

test "a table with a gap, out of order or with a rising fee is refused" {
  expect Schedule([]) fails :no_base_tier
  expect Schedule([middle, top]) fails :no_base_tier
  expect Schedule([base, top, middle]) fails :unsorted
  expect Schedule([base, middle, middle]) fails :unsorted
  expect Schedule([base, Tier { ..middle, percent: 3 }]) fails :rising_fee
  expect Schedule([base, Tier { ..middle, fixed_fee: 0.31 }]) fails :rising_fee
}
