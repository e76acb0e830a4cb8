// Which of an earlier run's fees have to be corrected, and why.
import ./money { Cents }
import ./payments { Account, Id }
import ./pricing { Priced }
import ./runs { Run }

pub type Reason = removed | moved | amended | repriced

// `account` has the earlier run's month. Tiers are counted from 0.
pub data Correction {
  account: Account,
  id: Id,
  reason: Reason,
  old_tier: Size,
  new_tier: Size?,
  old_fee: Cents,
  new_fee: Cents,
}

pub fn Correction.difference(self) -> i128 { @new_fee - @old_fee }

// They're sorted by merchant, month and id.
pub fn between(earlier: Run, current: Run) -> List<Correction> {
  var found = List<Correction>()
  for key, before in earlier.rows {
    if correct(before, current.rows.get(key)) is some(correction) { found.push(correction) }
  }

  found.sort_with(is_before)
  found
}

fn is_before(one: Correction, another: Correction) -> Bool {
  if one.account == another.account { one.id < another.id } else { one.account < another.account }
}

// Takes a payment's row in the earlier run and in this one. Returns none if its fee stands.
fn correct(before: Priced, current: read Priced?) -> Correction? {
  after = current else return full_credit(before, :removed)
  if after.payment.account() != before.payment.account() { return full_credit(before, :moved) }
  if after.fee == before.fee { return none }

  reason: Reason = if after.payment == before.payment { :repriced } else { :amended }
  Correction { ..full_credit(before, reason), new_tier: after.tier, new_fee: after.fee }
}

fn full_credit(before: Priced, reason: Reason) -> Correction {
  Correction {
    account: before.payment.account(),
    id: before.payment.id,
    reason,
    old_tier: before.tier,
    new_tier: none,
    old_fee: before.fee,
    new_fee: 0,
  }
}
