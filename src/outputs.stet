// Writes a priced batch, the summary, the corrections and the bill as CSV, and the lines to print.
import csv
import time { YearMonth }
import ./billing { Line }
import ./corrections { Correction }
import ./money
import ./payments { Account, Payment }
import ./pricing { Priced, Summary, Totals }

pub fn priced_file(batch: [Priced]) -> Text {
  claim result == priced_text(batch)

  var out = new_writer()
  out.write_row(["payment_id", "merchant", "cleared_at", "amount", "earlier_volume", "tier", "fee"])
  for at, priced in batch {
    invariant is_ready(out) and out.pending_text() == priced_text(batch[..at])

    write_priced(edit out, priced)
  }

  out.take_text()
}

fn write_priced(edit out: csv.Writer, priced: Priced) {
  proved require is_ready(out)

  claim is_ready(out) and out.pending_text() == (old out).pending_text() + priced_line(priced)

  spec start = out.pending_text()
  out.write_cell(priced.payment.id)
  out.write_cell(priced.payment.merchant)
  out.write_cell("{priced.payment.cleared_at}")
  out.write_cell("{priced.payment.amount}")
  prove out.pending_text() == start + payment_cells(priced.payment) + "\n"
  out.write_cell(money.format(priced.earlier_volume))
  out.write_cell("{priced.tier + 1}")
  out.write_cell(money.format(priced.fee))
  out.end_row()
}

pub spec fn priced_text(batch: [Priced]) -> [u8] {
  opaque
  priced_header() + batch.flat_map(priced => priced_line(priced))
}

spec fn priced_header() -> [u8] {
  csv.format_row(
    ["payment_id", "merchant", "cleared_at", "amount", "earlier_volume", "tier", "fee"],
    7,
    ',',
  ) + "\n"
}

spec fn payment_cells(payment: Payment) -> [u8] {
  first_cell(payment.id)
    + next_cell(payment.merchant)
    + next_cell("{payment.cleared_at.instant}")
    + next_cell(money.written(payment.amount.units))
}

spec fn priced_line(priced: Priced) -> [u8] {
  payment_cells(priced.payment)
    + next_cell(money.written(priced.earlier_volume))
    + next_cell(signed_decimal(priced.tier + 1))
    + next_cell(money.written(priced.fee))
    + "\n"
}

// The rows are sorted, so that they don't show which merchant came up first.
pub fn summary_file(summary: Summary) -> Text {
  claim result == summary_text(summary.totals)

  var out = new_writer()
  out.write_row(["merchant", "month", "payments", "volume", "fees"])
  accounts = summary.totals.keys().sorted()
  for at, account in accounts {
    invariant is_ready(out)
      and out.pending_text()
        == summary_header() + accounts[..at].flat_map(
          done => summary_line(done, summary.totals.get(done) else Totals {})
        )

    write_totals(edit out, account, summary.totals[account])
  }

  out.take_text()
}

fn write_totals(edit out: csv.Writer, account: Account, totals: Totals) {
  proved require is_ready(out)

  claim is_ready(out)
    and out.pending_text() == (old out).pending_text() + summary_line(account, totals)

  out.write_cell(account.merchant)
  out.write_cell("{account.month}")
  out.write_cell("{totals.payments}")
  out.write_cell(money.format(totals.volume))
  out.write_cell(money.format(totals.fees))
  out.end_row()
}

pub spec fn summary_text(totals: Map<Account, Totals>) -> [u8] {
  opaque
  summary_header() + totals.keys()
    .sorted()
    .flat_map(account => summary_line(account, totals.get(account) else Totals {}))
}

spec fn summary_header() -> [u8] {
  csv.format_row(["merchant", "month", "payments", "volume", "fees"], 5, ',') + "\n"
}

spec fn summary_line(account: Account, totals: Totals) -> [u8] {
  first_cell(account.merchant)
    + next_cell("{account.month}")
    + next_cell(signed_decimal(totals.payments))
    + next_cell(money.written(totals.volume))
    + next_cell(money.written(totals.fees))
    + "\n"
}

const correction_columns: List<Text> = [
  "merchant", "month", "payment_id", "reason", "old_tier", "new_tier", "old_fee", "new_fee",
  "difference",
]

pub fn corrections_file(all: [Correction]) -> Text {
  claim result == corrections_text(all)

  var out = new_writer()
  out.write_row(correction_columns)
  for at, correction in all {
    invariant is_ready(out) and out.pending_text() == corrections_text(all[..at])

    write_correction(edit out, correction)
  }

  out.take_text()
}

fn write_correction(edit out: csv.Writer, correction: Correction) {
  proved require is_ready(out)

  claim is_ready(out)
    and out.pending_text() == (old out).pending_text() + correction_line(correction)

  spec start = out.pending_text()
  out.write_cell(correction.account.merchant)
  out.write_cell("{correction.account.month}")
  out.write_cell(correction.id)
  out.write_cell(correction.reason.name)
  prove out.pending_text() == start + reason_cells(correction) + "\n"
  out.write_cell("{correction.old_tier + 1}")
  out.write_cell(if correction.new_tier is some(tier) { "{tier + 1}" } else { "" })
  prove out.pending_text() == start + reason_cells(correction) + tier_cells(correction) + "\n"
  out.write_cell(money.format(correction.old_fee))
  out.write_cell(money.format(correction.new_fee))
  out.write_cell(money.format_signed(correction.difference()))
  out.end_row()
}

spec fn corrections_text(all: [Correction]) -> [u8] {
  opaque
  csv.format_row(correction_columns, 9, ',')
    + "\n"
    + all.flat_map(correction => correction_line(correction))
}

spec fn reason_cells(correction: Correction) -> [u8] {
  first_cell(correction.account.merchant)
    + next_cell("{correction.account.month}")
    + next_cell(correction.id)
    + next_cell(correction.reason.name)
}

spec fn tier_cells(correction: Correction) -> [u8] {
  next_cell(signed_decimal(correction.old_tier + 1))
    + next_cell(if correction.new_tier is some(tier) { signed_decimal(tier + 1) } else { [] })
}

spec fn correction_line(correction: Correction) -> [u8] {
  reason_cells(correction)
    + tier_cells(correction)
    + next_cell(money.written(correction.old_fee))
    + next_cell(money.written(correction.new_fee))
    + next_cell(money.written(correction.new_fee - correction.old_fee))
    + "\n"
}

const bill_columns: List<Text> = [
  "merchant", "month", "fees_before", "added_payments", "added_fees", "corrections", "to_bill",
]

// The rows are sorted as the summary's are.
pub fn bill_file(lines: Map<Account, Line>) -> Text {
  claim result == bill_text(lines, lines.keys().sorted())

  var out = new_writer()
  out.write_row(bill_columns)
  accounts = lines.keys().sorted()
  for at, account in accounts {
    invariant is_ready(out) and out.pending_text() == bill_text(lines, accounts[..at])

    write_line(edit out, account, lines[account])
  }

  out.take_text()
}

fn write_line(edit out: csv.Writer, account: Account, line: Line) {
  proved require is_ready(out)

  claim is_ready(out) and out.pending_text() == (old out).pending_text() + bill_line(account, line)

  spec start = out.pending_text()
  out.write_cell(account.merchant)
  out.write_cell("{account.month}")
  out.write_cell(money.format(line.fees_before))
  out.write_cell("{line.added_payments}")
  prove out.pending_text() == start + opening_cells(account, line) + "\n"
  out.write_cell(money.format(line.added_fees))
  out.write_cell(money.format_signed(line.corrections))
  out.write_cell(money.format_signed(line.to_bill()))
  out.end_row()
}

spec fn bill_text(lines: Map<Account, Line>, accounts: [Account]) -> [u8] {
  opaque
  csv.format_row(bill_columns, 7, ',')
    + "\n"
    + accounts.flat_map(account => bill_line(account, lines.get(account) else Line {}))
}

spec fn opening_cells(account: Account, line: Line) -> [u8] {
  first_cell(account.merchant)
    + next_cell("{account.month}")
    + next_cell(money.written(line.fees_before))
    + next_cell(signed_decimal(line.added_payments))
}

spec fn bill_line(account: Account, line: Line) -> [u8] {
  opening_cells(account, line)
    + next_cell(money.written(line.added_fees))
    + next_cell(money.written(line.corrections))
    + next_cell(money.written(line.added_fees + line.corrections))
    + "\n"
}

// A line for each month that had payments left out, oldest first.
pub fn left_out_lines(counts: Map<YearMonth, Int>) -> Text {
  claim result == counts.keys().sorted().flat_map(month => left_out_line(month, counts))

  var text = ""
  for month in counts.keys().sorted() { text.add("left out {counts[month]} from {month}\n") }
  text
}

spec fn left_out_line(month: YearMonth, counts: Map<YearMonth, Int>) -> [u8] {
  "left out " + signed_decimal(counts.get(month) else 0) + " from " + "{month}".bytes + "\n"
}

// The one line that's printed for a bill.
pub fn bill_total(total: Line) -> Text {
  "added {money.format(total.added_fees)}, corrections {money.format_signed(total.corrections)}, "
    + "to bill {money.format_signed(total.to_bill())}\n"
}

// A cell is quoted if it needs to be, and is otherwise unaltered.
spec fn first_cell(cell: [u8]) -> [u8] { csv.format_cell_in_row(cell, true, ',') }
spec fn next_cell(cell: [u8]) -> [u8] { "," + csv.format_cell_in_row(cell, false, ',') }

spec fn is_ready(out: csv.Writer) -> Bool {
  out.is_between_rows()
    and not out.escapes_formulas()
    and out.separator_byte() == ','
    and out.row_ending() == :lf
}

// A writer for spreadsheets would alter some ids, which then wouldn't match the clearing files.
fn new_writer() -> csv.Writer { csv.Writer.for_programs(',', line_ending: :lf) }
