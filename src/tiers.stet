// The table of tiers, and the fee that it sets for a payment.
import csv
import ./money { Amount, Cents }

pub type Percent = Decimal(4) where 0 <= it <= 100

// A Percent counts in millionths of the whole.
const million = 1_000_000

// A tier applies once the month's volume has reached `from_volume`.
pub data Tier { from_volume: Amount, percent: Percent, fixed_fee: Amount }
pub Tier is csv.Csv

pub fn Tier.fee(self, amount: Amount) -> Cents {
  // The percentage is rounded to the nearest cent, and half a cent goes up.
  claim -million
    < 2 * ((result - @fixed_fee.units) * million - amount.units * @percent.units)
    <= million

  // Apart from its fixed part, a fee is never more than the payment.
  claim result <= amount.units + @fixed_fee.units

  (i128(amount.units) * @percent.units + million / 2) / million + @fixed_fee.units
}

pub table Flaw | message: Str {
  no_base_tier | "the first tier must be from a volume of 0"
  unsorted     | "each tier must be from a higher volume than the one before"
  rising_fee   | "a tier can't have a higher percent or fixed fee than the one before"
}

pub type Schedule { pub readonly tiers: List<Tier> }
  claim is_valid(@tiers)

spec fn is_valid(tiers: [Tier]) -> Bool {
  tiers.size > 0 and tiers[0].from_volume == 0 and every high in 0..tiers.size {
    every low in 0..high {
      tiers[low].from_volume < tiers[high].from_volume
        and tiers[low].percent >= tiers[high].percent
        and tiers[low].fixed_fee >= tiers[high].fixed_fee
    }
  }
}

pub fn Schedule.new(take tiers: List<Tier>) -> Schedule {
  claim succeeds == is_valid(old tiers)
  claim if succeeds { result.tiers == old tiers }

  if tiers.is_empty() or tiers[0].from_volume != 0 { fail Flaw.no_base_tier }
  for at in 1..tiers.size {
    low = tiers[at - 1]
    high = tiers[at]
    if high.from_volume <= low.from_volume { fail Flaw.unsorted }
    if high.percent > low.percent or high.fixed_fee > low.fixed_fee { fail Flaw.rising_fee }
  }

  Schedule { tiers }
}

// Returns the position of a payment's tier. The payment's own amount plays no part, which keeps the
// payment that crosses a threshold at the lower tier.
pub fn Schedule.tier_at(self, earlier_volume: Cents) -> Size {
  // It's the highest tier that the earlier volume has reached.
  claim result < @tiers.size
  claim every at, tier in @tiers { (at <= result) == (tier.from_volume.units <= earlier_volume) }
  claim result == tier_after(self, earlier_volume)

  @tiers.partition_point(tier => tier.from_volume.units <= earlier_volume) - 1
}

pub fn Schedule.fee(self, amount: Amount, earlier_volume: Cents) -> Cents {
  claim result == fee_after(self, earlier_volume, amount)

  @tiers[@tier_at(earlier_volume)].fee(amount)
}

// The spec's rule for a tier, which is the number of thresholds that the volume has reached.
pub spec fn tier_after(schedule: Schedule, volume: Int) -> Int {
  schedule.tiers[1..].count(tier => tier.from_volume.units <= volume)
}

// The fee for a payment that comes after this much volume.
pub spec fn fee_after(schedule: Schedule, volume: Int, amount: Amount) -> Int {
  tier = schedule.tiers[tier_after(schedule, volume)]
  (amount.units * tier.percent.units + 500_000) / 1_000_000 + tier.fixed_fee.units
}

pub proof fn more_volume_never_costs_more(
  schedule: Schedule,
  amount: Amount,
  less: Cents,
  more: Cents,
) {
  require less <= more

  claim schedule.tiers[schedule.tier_at(more)].fee(amount)
    <= schedule.tiers[schedule.tier_at(less)].fee(amount)
}
