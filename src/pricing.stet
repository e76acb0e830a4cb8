// Prices a batch's payments, and adds the priced payments up for each merchant and month.
import ./money { Cents }
import ./payments { Account, Payment }
import ./tiers { Schedule }

// `tier` is a position in the schedule, counted from 0.
pub data Priced { payment: Payment, earlier_volume: Cents, tier: Size, fee: Cents }

pub fn price_batch(
  schedule: Schedule,
  payments: [Payment],
  earlier_volumes: [Cents],
) -> List<Priced> {
  require earlier_volumes.size == payments.size

  // Each payment is priced once, in its place, at the tier that its earlier volume had reached.
  claim result.size == payments.size
  claim every at, priced in result {
    priced.payment == payments[at]
      and priced.earlier_volume == earlier_volumes[at]
      and priced.tier == schedule.tier_at(earlier_volumes[at])
      and priced.fee == schedule.tiers[priced.tier].fee(payments[at].amount)
  }

  List.filled_by(payments.size, at => price(schedule, payments[at], earlier_volumes[at]))
}

fn price(schedule: Schedule, payment: Payment, earlier_volume: Cents) -> Priced {
  tier = schedule.tier_at(earlier_volume)
  Priced { payment, earlier_volume, tier, fee: schedule.tiers[tier].fee(payment.amount) }
}

pub data Totals { payments: Int = 0, volume: Cents = 0, fees: Cents = 0 }

pub type Summary {
  pub readonly totals: Map<Account, Totals>,
  pub readonly priced: ProofOnly<List<Priced>>,
}
  // Each merchant's summary equals the sum of its priced payments.
  claim every account: Account {
    is_sum(@totals.get(account) else Totals {}, @priced, account)
  }

spec fn is_sum(totals: Totals, all: [Priced], account: Account) -> Bool {
  own = all.filter(priced => priced.payment.account() == account)
  totals.payments == own.size
    and totals.volume == own.sum(priced => priced.payment.amount.units)
    and totals.fees == own.sum(priced => priced.fee)
}

pub fn Summary.new() -> Summary {
  claim result.priced.size == 0

  Summary { totals: Map(), priced: proof_only([]) }
}

pub fn Summary.add(edit self, priced: Priced) {
  claim @priced == old @priced + [priced]

  edit totals = @totals.get_or_insert(priced.payment.account(), Totals {})
  totals.payments += 1
  totals.volume += priced.payment.amount.units
  totals.fees += priced.fee
  @priced = proof_only(@priced + [priced])
}

// Whether the priced payments add up to just the volumes that the bookkeeper tracked.
pub fn Summary.agrees_with(self, tracked_volumes: Map<Account, Cents>) -> Bool {
  @totals.size == tracked_volumes.size
    and @totals.all((account, totals) => tracked_volumes.get(account) == totals.volume)
}
