// Decides whether a run may be billed against an earlier one, and makes that bill.
import time { YearMonth }
import ./bill_rules
import ./billing { Bill, is_bill_for, is_only_for }
import ./earlier { EarlierRun }
import ./months { are_all_in }
import ./pricing { rows_of }
import ./reports { Report }
import ./runs { Run }

pub fn bill(before: EarlierRun, report: Report, month: YearMonth?, allow_removed: Bool) -> Bill {
  claim if succeeds { is_bill_since(result, before, report, allow_removed) }
  claim if succeeds and are_all_in(rows_of(report.batches), month) { is_only_for(result, month) }

  before.refuse_other_months(month)
  current = run_of(report)
  if not allow_removed { before.refuse_missing(current) }
  due = Bill(before.run, current)
  proof bill_rules.a_bill_has_no_other_month(due, before.run, current, month)
  due
}

// It's the bill between the earlier run and all of the report's rows. No earlier payment is dropped
// without --allow-removed.
pub spec fn is_bill_since(
  due: Bill,
  before: EarlierRun,
  report: Report,
  allow_removed: Bool,
) -> Bool {
  any current: Run {
    current.rows.values() == rows_of(report.batches)
      and is_bill_for(due, before.run, current)
      and (allow_removed or current.has_all_of(before.run))
  }
}

fn run_of(report: Report) -> Run {
  claim result.rows.values() == rows_of(report.batches)

  (run, repeats) = runs.join(report.batches)
  if not repeats.is_empty() { panic("the workers refuse a repeated payment") }
  run
}
