// What to bill each merchant, given what an earlier run has already billed.
import time { YearMonth }
import ./corrections { Correction, are_corrections }
import ./money { Cents }
import ./months { is_chosen }
import ./payments { Account }
import ./pricing { Priced }
import ./runs { Run }

// One merchant's bill for one month. A negative figure is a credit.
pub data Line {
  fees_before: Cents = 0,
  added_payments: Int = 0,
  added_fees: Cents = 0,
  corrections: i128 = 0,
}

pub fn Line.to_bill(self) -> i128 { @added_fees + @corrections }

pub type Bill { pub readonly corrections: List<Correction>, pub readonly lines: Map<Account, Line> }

pub fn Bill.new(earlier: Run, current: Run) -> Bill {
  claim is_bill_for(result, earlier, current)

  found = corrections.between(earlier, current)
  var lines = opening_lines(earlier)
  add_payments(edit lines, earlier, current)
  add_corrections(edit lines, found)
  prove every correction in found { has_account(earlier, correction.account) }
  prove every account: Account {
    has_account(current, account) == (added_count(current.rows.values(), earlier, account) > 0)
      or has_account(earlier, account)
  }

  Bill { corrections: found, lines }
}

fn opening_lines(earlier: Run) -> Map<Account, Line> {
  claim every account: Account {
    line = line_of(result, account)
    result.has(account) == has_account(earlier, account)
      and line.fees_before == fees_in(earlier, account)
      and line.added_payments == 0
      and line.added_fees == 0
      and line.corrections == 0
  }

  var lines = Map<Account, Line>()
  for _, before in earlier.rows {
    lines.get_or_insert(before.payment.account(), Line {}).fees_before += before.fee
  }

  lines
}

fn add_payments(edit lines: Map<Account, Line>, earlier: Run, current: Run) {
  claim have_added(lines, old lines, current.rows.values(), earlier)

  for _, row in current.rows {
    invariant have_added(
      lines,
      old lines,
      current.rows.values()[..current.rows.size - _rest.size()],
      earlier,
    )

    if not is_added(row, earlier) { continue }
    edit line = lines.get_or_insert(row.payment.account(), Line {})
    line.added_payments += 1
    line.added_fees += row.fee
  }
}

spec fn have_added(
  lines: Map<Account, Line>,
  before: Map<Account, Line>,
  rows: [Priced],
  earlier: Run,
) -> Bool {
  every account: Account {
    line = line_of(lines, account)
    start = line_of(before, account)
    lines.has(account) == (before.has(account) or added_count(rows, earlier, account) > 0)
      and line.fees_before == start.fees_before
      and line.added_payments == start.added_payments + added_count(rows, earlier, account)
      and line.added_fees == start.added_fees + fees_added(rows, earlier, account)
      and line.corrections == start.corrections
  }
}

fn add_corrections(edit lines: Map<Account, Line>, found: [Correction]) {
  claim every account: Account {
    line = line_of(lines, account)
    start = line_of(old lines, account)
    lines.has(account) == ((old lines).has(account) or found.any(each => each.account == account))
      and line.fees_before == start.fees_before
      and line.added_payments == start.added_payments
      and line.added_fees == start.added_fees
      and line.corrections == start.corrections + differences_in(found, account)
  }

  for correction in found {
    lines.get_or_insert(correction.account, Line {}).corrections += correction.difference()
  }
}

// A bill has the corrections that are due, and a line for each merchant and month in either run.
// That line has the earlier fees, the payments that were added, and the sum of its corrections.
pub spec fn is_bill_for(bill: Bill, earlier: Run, current: Run) -> Bool {
  are_corrections(bill.corrections, earlier, current) and every account: Account {
    line = line_of(bill.lines, account)
    bill.lines.has(account) == (has_account(earlier, account) or has_account(current, account))
      and line.fees_before == fees_in(earlier, account)
      and line.added_payments == added_count(current.rows.values(), earlier, account)
      and line.added_fees == fees_added(current.rows.values(), earlier, account)
      and line.corrections == differences_in(bill.corrections, account)
  }
}

pub spec fn is_only_for(bill: Bill, chosen: YearMonth?) -> Bool {
  (every account, _ in bill.lines { is_chosen(account.month, chosen) })
    and every correction in bill.corrections { is_chosen(correction.account.month, chosen) }
}

pub spec fn line_of(lines: Map<Account, Line>, account: Account) -> Line {
  lines.get(account) else Line {}
}

pub spec fn added_count(rows: [Priced], earlier: Run, account: Account) -> Int {
  rows.count(row => is_added_to(account, row, earlier))
}

pub spec fn fees_added(rows: [Priced], earlier: Run, account: Account) -> Int {
  rows.sum(row => if is_added_to(account, row, earlier) { row.fee } else { 0 })
}

pub spec fn has_account(run: Run, account: Account) -> Bool {
  run.rows.values().any(row => row.payment.account() == account)
}

pub spec fn fees_in(run: Run, account: Account) -> Int {
  run.rows.values().sum(row => if row.payment.account() == account { row.fee } else { 0 })
}

pub spec fn is_added_to(account: Account, row: Priced, earlier: Run) -> Bool {
  row.payment.account() == account
    and not (earlier.rows.get(row.payment.key()) is some(before)
      and before.payment.account() == account)
}

pub spec fn differences_in(listed: [Correction], account: Account) -> Int {
  listed.sum(each => if each.account == account { each.new_fee - each.old_fee } else { 0 })
}

// A payment is added if the earlier run didn't have it in that month.
fn is_added(row: Priced, earlier: Run) -> Bool {
  claim result == is_added_to(row.payment.account(), row, earlier)

  before = earlier.rows.get(row.payment.key()) else return true
  before.payment.account() != row.payment.account()
}

// Adds up all of the lines.
pub fn Bill.total(self) -> Line {
  claim result.added_fees == @lines.values().sum(line => line.added_fees)
  claim result.corrections == @lines.values().sum(line => line.corrections)

  lines = @lines.values()
  Line {
    fees_before: lines.sum(line => line.fees_before),
    added_payments: lines.sum(line => line.added_payments),
    added_fees: lines.sum(line => line.added_fees),
    corrections: lines.sum(line => line.corrections),
  }
}
