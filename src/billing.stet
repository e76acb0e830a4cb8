// What to bill each merchant, given what an earlier run has already billed.
import ./corrections { Correction }
import ./money { Cents }
import ./payments { Account }
import ./pricing { Priced }
import ./runs { Run }

// One merchant's bill for one month. A negative figure is a credit.
pub data Line {
  fees_before: Cents = 0,
  added_payments: Int = 0,
  added_fees: Cents = 0,
  corrections: i128 = 0,
}

pub fn Line.to_bill(self) -> i128 { @added_fees + @corrections }

pub type Bill { pub readonly corrections: List<Correction>, pub readonly lines: Map<Account, Line> }

pub fn Bill.new(earlier: Run, current: Run) -> Bill {
  var lines = Map<Account, Line>()
  for _, before in earlier.rows {
    lines.get_or_insert(before.payment.account(), Line {}).fees_before += before.fee
  }

  for _, row in current.rows {
    if not is_added(row, earlier) { continue }
    edit line = lines.get_or_insert(row.payment.account(), Line {})
    line.added_payments += 1
    line.added_fees += row.fee
  }

  found = corrections.between(earlier, current)
  for correction in found {
    lines.get_or_insert(correction.account, Line {}).corrections += correction.difference()
  }

  Bill { corrections: found, lines }
}

// A payment is added if the earlier run didn't have it in that month.
fn is_added(row: Priced, earlier: Run) -> Bool {
  before = earlier.rows.get(row.payment.key()) else return true
  before.payment.account() != row.payment.account()
}

// Adds up all of the lines.
pub fn Bill.total(self) -> Line {
  lines = @lines.values()
  Line {
    fees_before: lines.sum(line => line.fees_before),
    added_payments: lines.sum(line => line.added_payments),
    added_fees: lines.sum(line => line.added_fees),
    corrections: lines.sum(line => line.corrections),
  }
}
