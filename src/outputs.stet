// Writes a priced batch and the summary as CSV.
import csv
import ./money
import ./pricing { Priced, Summary }

pub fn priced_file(batch: [Priced]) -> Text {
  var out = new_writer()
  out.write_row(["payment_id", "merchant", "cleared_at", "amount", "earlier_volume", "tier", "fee"])
  for priced in batch {
    out.write_cell(priced.payment.id)
    out.write_cell(priced.payment.merchant)
    out.write_cell("{priced.payment.cleared_at}")
    out.write_cell("{priced.payment.amount}")
    out.write_cell(money.format(priced.earlier_volume))
    out.write_cell("{priced.tier + 1}")
    out.write_cell(money.format(priced.fee))
    out.end_row()
  }

  out.take_text()
}

// The rows are sorted, so that they don't show which merchant came up first.
pub fn summary_file(summary: Summary) -> Text {
  var out = new_writer()
  out.write_row(["merchant", "month", "payments", "volume", "fees"])
  for account in summary.totals.keys().sorted() {
    totals = summary.totals[account]
    out.write_cell(account.merchant)
    out.write_cell("{account.month}")
    out.write_cell("{totals.payments}")
    out.write_cell(money.format(totals.volume))
    out.write_cell(money.format(totals.fees))
    out.end_row()
  }

  out.take_text()
}

// A writer for spreadsheets would alter some ids, which then wouldn't match the clearing files.
fn new_writer() -> csv.Writer { csv.Writer.for_programs(',', line_ending: :lf) }
