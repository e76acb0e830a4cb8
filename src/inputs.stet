// Reads the table of tiers, the clearing files and an earlier run's files, which are all CSV.
import csv
import format { Flat }
import system
import ./money { Figure }
import ./payments { Account, Payment }
import ./pricing { Priced, Totals }
import ./refusals { Refusal }
import ./tiers { Schedule, Tier }

pub fn parse_schedule(text: Str) -> Schedule {
  claim if succeeds { has_a_line_for_each(result.tiers.size, text) }

  Schedule(parse_lines<Tier>(text)) catch tiers.Flaw(flaw) { fail Refusal { reason: flaw.message } }
}

pub fn parse_batch(text: Str) -> List<Payment> {
  // A batch that's cut off anywhere but just after a line break gives no payments.
  claim if succeeds { text.bytes.last() == '\n' }
  claim if succeeds { has_a_line_for_each(result.size, text) }

  // What's left of a row can still be valid CSV, as when 1250.00 is cut to 12.
  if not text.ends_with("\n") {
    fail Refusal { reason: "it may be cut off, since a batch must end with a line break" }
  }

  parse_lines<Payment>(text)
}

// Reads one row from each line. CSV lets a quoted cell run over several lines, but then two stray
// quotes would swallow the rows between them.
fn parse_lines<Row: csv.Csv + Owned>(text: Str) -> List<Row> {
  claim if succeeds { has_a_line_for_each(result.size, text) }

  var reader = csv.named_line_reader(','), rows = List<Row>(), has_header = false
  reader.max_row_bytes = system.no_limit
  lines = text.lines()
  for at, line in lines {
    invariant lines[..at].count(each => not is_empty_row(each))
      == rows.size + if has_header { 1 } else { 0 }

    if is_empty_row(line) {
      add_whole_row(edit reader, "", at + 1)  // The reader skips a blank line, but counts it.
      continue
    }

    add_whole_row(edit reader, line, at + 1)
    if has_header {
      rows.push(reader.decode<Row>() catch e { fail Refusal { reason: "{e}" } })
    } else {
      check_columns<Row>(line, at)
      has_header = true
    }
  }

  if has_header { return rows }
  check_columns<Row>("", 0)
  panic("an empty header has none of the columns")
}

fn add_whole_row(edit reader: csv.LineReader, line: Str, line_number: Size) {
  outcome = reader.add_line(line)
  if reader.is_mid_row() or line.has('\r') {
    fail Refusal {
      reason: "a cell has a line break (LF or CR) in it, or a quote isn't closed, "
        + "on line {line_number}",
    }
  }

  if outcome is :invalid(kind) {
    fail Refusal { reason: "{csv.ParseError { line: line_number, kind }}" }
  }
}

// Reads the header as a file with no rows. That file gets its own byte-order mark, so that a second
// one isn't dropped, and blank lines so that a message has the right line number.
fn check_columns<Row: csv.Csv + Owned>(header: Str, lines_above: Size) {
  _ = parse_rows<Row>("\u{feff}{"\n".repeat(lines_above)}{header}")
}

// Apart from its empty rows, the text has one line for the header and one for each row.
spec fn has_a_line_for_each(row_count: Int, text: Str) -> Bool {
  text.lines().count(line => not is_empty_row(line)) == 1 + row_count
}

fn is_empty_row(line: Str) -> Bool {
  // No line that could hold a payment or a tier is taken for an empty row.
  claim if result {
    every byte in line.bytes { byte is ',' | '"' }
  }

  line.split(',').all(cell => cell is "" | "\"\"")
}

data PricedRow { payment: Flat<Payment>, earlier_volume: Figure, tier: TierNumber, fee: Fee }
PricedRow is csv.Csv

type TierNumber = Size where it >= 1

// A fee is at most all of a payment plus a fixed part. Larger ones could overflow a total.
type Fee = Figure where it.cents <= 2 * i128(Int.max_value()), "is more than any tier can charge"

pub fn parse_priced_file(text: Str) -> List<Priced> {
  claim if succeeds { text.bytes.last() == '\n' }

  parse_saved_rows<PricedRow>(text).map(row => Priced {
    payment: row.payment.value,
    earlier_volume: row.earlier_volume.cents,
    tier: row.tier - 1,
    fee: row.fee.cents,
  })
}

data SummaryRow { account: Flat<Account>, payments: Size, volume: Figure, fees: Figure }
SummaryRow is csv.Csv

pub fn parse_summary(text: Str) -> List<(Account, Totals)> {
  claim if succeeds { text.bytes.last() == '\n' }

  parse_saved_rows<SummaryRow>(text).map(
    row => (
      row.account.value,
      Totals { payments: row.payments, volume: row.volume.cents, fees: row.fees.cents },
    )
  )
}

fn parse_saved_rows<Row: csv.Csv + Owned>(text: Str) -> List<Row> {
  if not text.ends_with("\n") {
    fail Refusal { reason: "it may be cut off, since it doesn't end with a line break" }
  }

  parse_rows<Row>(text)
}

fn parse_rows<Row: csv.Csv + Owned>(text: Str) -> List<Row> {
  csv.decode<Row>(text, ',') catch e { fail Refusal { reason: "{e}" } }
}
