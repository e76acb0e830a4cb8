// The rules that must hold of any bill. They follow from how billing.stet says that one is made.
import time { YearMonth }
import ./billing {
  Bill, added_count, differences_in, fees_added, fees_in, has_account, is_added_to, is_bill_for,
  is_only_for,
}
import ./corrections { Correction, are_corrections, due, is_in_order }
import ./months { are_all_in }
import ./payments { Account, PaymentKey }
import ./pricing { Priced }
import ./runs { Run }

// What this run charges for an earlier payment in the month that it was billed in.
spec fn fee_now(before: Priced, current: Run) -> Int {
  after = current.rows.get(before.payment.key()) else return 0
  if after.payment.account() == before.payment.account() { after.fee } else { 0 }
}

// No fee changes unseen, and no payment is corrected twice.
pub proof fn a_changed_fee_is_listed_once(
  listed: [Correction],
  earlier: Run,
  current: Run,
  before: Priced,
) {
  require are_corrections(listed, earlier, current) and earlier.rows.values().has(before)

  claim listed.count(correction => is_for(correction, before)) <= 1
  claim if current.rows.get(before.payment.key())?.fee != before.fee {
    any correction in listed {
      is_for(correction, before)
        and correction.old_fee == before.fee
        and correction.new_fee == fee_now(before, current)
    }
  }

  no_more_corrections_than_rows(earlier.rows.values(), current, before)
}

proof fn no_more_corrections_than_rows(rows: [Priced], current: Run, before: Priced) {
  claim rows.filter_map(row => due(row, current)).count(correction => is_for(correction, before))
    <= rows.count(row => row.payment.key() == before.payment.key())
}

spec fn is_for(correction: Correction, row: Priced) -> Bool {
  correction.account.merchant == row.payment.merchant and correction.id == row.payment.id
}

// A merchant is never billed more or less than this run's fees, whatever was billed before.
pub proof fn a_bill_makes_up_the_difference(
  bill: Bill,
  earlier: Run,
  current: Run,
  account: Account,
) {
  require is_bill_for(bill, earlier, current)

  claim fees_in(earlier, account) + to_bill_in(bill, account) == fees_in(current, account)

  earlier_rows = earlier.rows.values()
  current_rows = current.rows.values()
  permutation_sum(
    bill.corrections,
    earlier_rows.filter_map(before => due(before, current)),
    each => if each.account == account { each.new_fee - each.old_fee } else { 0 },
  )
  corrections_bring_fees_up_to_date(earlier_rows, current, account)

  // The payments that stayed in this account have the same fees, counted from either run.
  prove every before in earlier_rows {
    fee_kept(before, current, account) == current_rows.sum(row => fee_if_same(before, row, account))
  } by {
    sum_of_one_row(current_rows, before.payment.key(), row => fee_if_same(before, row, account))
  }

  prove every row in current_rows {
    fee_not_added(row, earlier, account)
      == earlier_rows.sum(before => fee_if_same(before, row, account))
  } by {
    sum_of_one_row(earlier_rows, row.payment.key(), before => fee_if_same(before, row, account))
  }

  sum_by_rows_or_columns(
    earlier_rows,
    current_rows,
    (before, row) => fee_if_same(before, row, account),
    before => fee_kept(before, current, account),
    row => fee_not_added(row, earlier, account),
  )
  prove fees_in(current, account)
    == fees_added(current.rows.values(), earlier, account)
      + current_rows.sum(row => fee_not_added(row, earlier, account))
}

proof fn corrections_bring_fees_up_to_date(earlier_rows: [Priced], current: Run, account: Account) {
  claim earlier_rows.sum(row => if row.payment.account() == account { row.fee } else { 0 })
      + differences_in(earlier_rows.filter_map(before => due(before, current)), account)
    == earlier_rows.sum(before => fee_kept(before, current, account))
}

proof fn sum_of_one_row(rows: [Priced], key: PaymentKey, term: fn(Priced) -> Int) {
  require rows.all_distinct(row => row.payment.key())
  require every row in rows { row.payment.key() == key or term(row) == 0 }

  claim every row in rows {
    if row.payment.key() == key { rows.sum(term) == term(row) }
  }

  claim rows.any(row => row.payment.key() == key) or rows.sum(term) == 0
}

spec fn fee_kept(before: Priced, current: Run, account: Account) -> Int {
  if before.payment.account() == account { fee_now(before, current) } else { 0 }
}

spec fn fee_not_added(row: Priced, earlier: Run, account: Account) -> Int {
  if row.payment.account() == account and not is_added_to(account, row, earlier) {
    row.fee
  } else {
    0
  }
}

spec fn fee_if_same(before: Priced, row: Priced, account: Account) -> Int {
  is_same = before.payment.key() == row.payment.key()
    and before.payment.account() == account
    and row.payment.account() == account
  if is_same { row.fee } else { 0 }
}

pub spec fn to_bill_in(bill: Bill, account: Account) -> Int {
  line = bill.lines.get(account) else return 0
  line.added_fees + line.corrections
}

// If both runs keep to one month, then so do the bill and its corrections.
pub proof fn a_bill_has_no_other_month(bill: Bill, earlier: Run, current: Run, month: YearMonth?) {
  require is_bill_for(bill, earlier, current)

  claim if are_all_in(earlier.rows.values(), month) and are_all_in(current.rows.values(), month) {
    is_only_for(bill, month)
  }
}

// The same rows give the same corrections and bill, however either run's were split or ordered.
pub proof fn there_is_one_bill(
  bill: Bill,
  earlier: Run,
  current: Run,
  other_bill: Bill,
  other_earlier: Run,
  other_current: Run,
) {
  require is_bill_for(bill, earlier, current)
    and is_bill_for(other_bill, other_earlier, other_current)
  require is_permutation(earlier.rows.values(), other_earlier.rows.values())
  require is_permutation(current.rows.values(), other_current.rows.values())

  claim bill.corrections == other_bill.corrections
  claim every account: Account { bill.lines.get(account) == other_bill.lines.get(account) }

  order_does_not_change_lookups(earlier, other_earlier)
  order_does_not_change_lookups(current, other_current)
  there_is_one_list_of_corrections(
    bill.corrections, earlier, current, other_bill.corrections, other_earlier, other_current,
  )
  prove every account: Account { bill.lines.get(account) == other_bill.lines.get(account) } by {
    prove every row: Priced {
      is_added_to(account, row, earlier) == is_added_to(account, row, other_earlier)
    }

    prove added_count(current.rows.values(), earlier, account)
      == added_count(other_current.rows.values(), other_earlier, account)
    prove fees_added(current.rows.values(), earlier, account)
      == fees_added(other_current.rows.values(), other_earlier, account)
  }
}

proof fn order_does_not_change_lookups(one: Run, another: Run) {
  require is_permutation(one.rows.values(), another.rows.values())

  claim every key: PaymentKey { one.rows.get(key) == another.rows.get(key) }
}

proof fn there_is_one_list_of_corrections(
  listed: [Correction],
  earlier: Run,
  current: Run,
  other_listed: [Correction],
  other_earlier: Run,
  other_current: Run,
) {
  require are_corrections(listed, earlier, current)
    and are_corrections(other_listed, other_earlier, other_current)
  require is_permutation(earlier.rows.values(), other_earlier.rows.values())
  require every key: PaymentKey { current.rows.get(key) == other_current.rows.get(key) }

  claim listed == other_listed

  // The two lists have the same members, and with no ties there's only one way to sort those.
  no_corrections_tie(listed, earlier, current)
  no_corrections_tie(other_listed, other_earlier, other_current)
  prove every row: Priced { due(row, current) == due(row, other_current) }
  same_members_sorted(listed, other_listed, is_in_order)
}

proof fn no_corrections_tie(listed: [Correction], earlier: Run, current: Run) {
  require are_corrections(listed, earlier, current)

  claim listed.strictly_sorted(is_in_order)

  distinct_rows_have_distinct_corrections(earlier.rows.values(), current)
}

proof fn distinct_rows_have_distinct_corrections(rows: [Priced], current: Run) {
  require rows.all_distinct(row => row.payment.key())

  claim rows
    .filter_map(before => due(before, current))
    .all_distinct(correction => (correction.account.merchant, correction.id))

  last = rows.last() else return
  others = rows[..rows.size - 1]
  distinct_rows_have_distinct_corrections(others, current)
  prove every correction in others.filter_map(before => due(before, current)) {
    not is_for(correction, last)
  }
}
