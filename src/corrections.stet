// Which of an earlier run's fees have to be corrected, and why.
import ./money { Cents }
import ./payments { Account, Id }
import ./pricing { Priced }
import ./runs { Run }

pub type Reason = removed | moved | amended | repriced

// `account` has the earlier run's month. Tiers are counted from 0.
pub data Correction {
  account: Account,
  id: Id,
  reason: Reason,
  old_tier: Size,
  new_tier: Size?,
  old_fee: Cents,
  new_fee: Cents,
}

pub fn Correction.difference(self) -> i128 { @new_fee - @old_fee }

pub fn between(earlier: Run, current: Run) -> List<Correction> {
  claim are_corrections(result, earlier, current)

  var found = earlier.rows.filter_map((_, before) => correct(before, current))
  prove found == earlier.rows.values().filter_map(before => due(before, current))
  found.sort_with(is_before)
  found
}

// These are just the corrections that are due, sorted by merchant, month and id.
pub spec fn are_corrections(listed: [Correction], earlier: Run, current: Run) -> Bool {
  is_permutation(listed, earlier.rows.values().filter_map(before => due(before, current)))
    and listed.sorted(is_in_order)
}

pub spec fn is_in_order(one: Correction, another: Correction) -> Bool {
  (one.account.merchant, one.account.month, one.id)
    < (another.account.merchant, another.account.month, another.id)
}

// The correction that one earlier payment is due, if any. README.md has the table of reasons.
pub spec fn due(before: Priced, current: Run) -> Correction? {
  after = current.rows.get(before.payment.key())
  reason = try reason_due(before, after)
  is_gone = reason is :removed | :moved
  Correction {
    account: before.payment.account(),
    id: before.payment.id,
    reason,
    old_tier: before.tier,
    new_tier: if is_gone { none } else { after?.tier },
    old_fee: before.fee,
    new_fee: if is_gone { 0 } else { after?.fee else 0 },
  }
}

spec fn reason_due(before: Priced, current: Priced?) -> Reason? {
  after = current else return :removed
  was_amended = after.payment.amount != before.payment.amount
    or after.payment.cleared_at != before.payment.cleared_at
  if after.payment.account().month != before.payment.account().month { return :moved }
  if after.fee != before.fee and was_amended { return :amended }
  if after.fee != before.fee { return :repriced }
  none
}

fn is_before(one: Correction, another: Correction) -> Bool {
  if one.account == another.account { one.id < another.id } else { one.account < another.account }
}

// Returns none if this earlier payment's fee stands.
fn correct(before: Priced, current: Run) -> Correction? {
  claim result == due(before, current)

  after = current.rows.get(before.payment.key()) else return full_credit(before, :removed)
  if after.payment.account() != before.payment.account() { return full_credit(before, :moved) }
  if after.fee == before.fee { return none }

  reason: Reason = if after.payment == before.payment { :repriced } else { :amended }
  Correction { ..full_credit(before, reason), new_tier: after.tier, new_fee: after.fee }
}

fn full_credit(before: Priced, reason: Reason) -> Correction {
  Correction {
    account: before.payment.account(),
    id: before.payment.id,
    reason,
    old_tier: before.tier,
    new_tier: none,
    old_fee: before.fee,
    new_fee: 0,
  }
}
