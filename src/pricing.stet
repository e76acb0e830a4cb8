// Prices a batch's payments, and adds the priced payments up for each merchant and month.
import ./money { Cents }
import ./payments { Account, Payment }
import ./tiers { Schedule, fee_after }

// `tier` is a position in the schedule, counted from 0.
pub data Priced { payment: Payment, earlier_volume: Cents, tier: Size, fee: Cents }

// A priced file, either of this run or of an earlier one.
pub trait HasRows { priced(self) -> [Priced] }

pub spec fn rows_of<F: HasRows>(files: [F]) -> [Priced] { files.flat_map(file => file.priced()) }

pub fn price_batch(
  schedule: Schedule,
  payments: [Payment],
  earlier_volumes: [Cents],
) -> List<Priced> {
  require earlier_volumes.size == payments.size

  // Each payment is priced once, in its place, at the tier that its earlier volume had reached.
  claim result.size == payments.size
  claim every at, priced in result {
    priced.payment == payments[at]
      and priced.earlier_volume == earlier_volumes[at]
      and priced.tier == schedule.tier_at(earlier_volumes[at])
      and priced.fee == schedule.tiers[priced.tier].fee(payments[at].amount)
  }

  List.filled_by(payments.size, at => price(schedule, payments[at], earlier_volumes[at]))
}

fn price(schedule: Schedule, payment: Payment, earlier_volume: Cents) -> Priced {
  tier = schedule.tier_at(earlier_volume)
  Priced { payment, earlier_volume, tier, fee: schedule.tiers[tier].fee(payment.amount) }
}

pub data Totals { payments: Int = 0, volume: Cents = 0, fees: Cents = 0 }

// The fee that the spec sets for a payment, if these are all of the payments.
pub spec fn fee_due(schedule: Schedule, all: [Payment], payment: Payment) -> Int {
  fee_after(schedule, payments.earlier_volume(all, payment), payment.amount)
}

// The summary that the spec sets for these payments.
pub spec fn are_totals_due(
  totals: Map<Account, Totals>,
  schedule: Schedule,
  all: [Payment],
) -> Bool {
  every account: Account {
    totals.has(account) == all.any(payment => payment.account() == account)
      and are_own_totals(totals.get(account) else Totals {}, account, schedule, all)
  }
}

pub spec fn are_own_totals(
  totals: Totals,
  account: Account,
  schedule: Schedule,
  all: [Payment],
) -> Bool {
  own = all.filter(payment => payment.account() == account)
  totals.payments == own.size
    and totals.volume == own.sum(payment => payment.amount.units)
    and totals.fees == own.sum(payment => fee_due(schedule, all, payment))
}

pub type Summary {
  pub readonly totals: Map<Account, Totals>,
  pub readonly priced: ProofOnly<List<Priced>>,
}
  // Each merchant's summary equals the sum of its priced payments.
  claim is_summary_of(@totals, @priced)

pub spec fn is_summary_of(totals: Map<Account, Totals>, all: [Priced]) -> Bool {
  every account: Account {
    totals.has(account) == all.any(priced => priced.payment.account() == account)
      and is_sum(totals.get(account) else Totals {}, all, account)
  }
}

spec fn is_sum(totals: Totals, all: [Priced], account: Account) -> Bool {
  own = all.filter(priced => priced.payment.account() == account)
  totals.payments == own.size
    and totals.volume == own.sum(priced => priced.payment.amount.units)
    and totals.fees == own.sum(priced => priced.fee)
}

pub fn Summary.new() -> Summary {
  claim result.priced.size == 0

  Summary { totals: Map(), priced: proof_only([]) }
}

pub fn Summary.add(edit self, priced: Priced) {
  claim @priced == old @priced + [priced]

  edit totals = @totals.get_or_insert(priced.payment.account(), Totals {})
  totals.payments += 1
  totals.volume += priced.payment.amount.units
  totals.fees += priced.fee
  @priced = proof_only(@priced + [priced])
}

pub fn summarize<F: HasRows>(files: [F]) -> Summary {
  claim result.priced == rows_of(files)

  var summary = Summary()
  for done, file in files {
    for at, row in file.priced() {
      invariant summary.priced == rows_of(files[..done]) + file.priced()[..at]

      summary.add(row)
    }
  }

  summary
}

// Whether the priced payments add up to just these counts, volumes and fees. They're the books' for
// this run, and the saved summary's for an earlier one.
pub fn Summary.agrees_with(self, expected: Map<Account, Totals>) -> Bool {
  claim result == every account: Account { @totals.get(account) == expected.get(account) }

  @totals == expected
}
