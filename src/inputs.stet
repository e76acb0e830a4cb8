// Parses the table of tiers and the clearing files, which are CSV with one row on each line.
// saved_files.stet parses an earlier run's files.
import csv
import system
import ./payments { Payment }
import ./refusals { Refusal }
import ./tiers { Schedule, Tier }

pub fn parse_schedule(text: Str) -> Schedule {
  claim if succeeds { has_a_line_for_each(result.tiers.size, text) }

  Schedule(parse_line_by_line<Tier>(text)) catch tiers.Flaw(flaw) {
    fail Refusal { reason: flaw.message }
  }
}

pub fn parse_batch(text: Str) -> List<Payment> {
  // A batch that's cut off anywhere but just after a line break gives no payments.
  claim if succeeds { text.bytes.last() == '\n' }
  claim if succeeds { has_a_line_for_each(result.size, text) }

  // What's left of a row can still be valid CSV, as when 1250.00 is cut to 12.
  if not text.ends_with("\n") {
    fail Refusal { reason: "it may be cut off, since a batch must end with a line break" }
  }

  parse_line_by_line<Payment>(text)
}

// Reads one row from each line. CSV lets a quoted cell run over several lines, but then two stray
// quotes would swallow the rows between them.
fn parse_line_by_line<Row: csv.Csv + Owned>(text: Str) -> List<Row> {
  claim if succeeds { has_a_line_for_each(result.size, text) }

  var reader = csv.named_line_reader(','), rows = List<Row>(), has_header = false
  reader.max_row_bytes = system.no_limit
  lines = text.lines()
  for at, line in lines {
    invariant lines[..at].count(each => not is_empty_row(each))
      == rows.size + if has_header { 1 } else { 0 }

    if is_empty_row(line) {
      add_whole_row(edit reader, "", at + 1)  // The reader skips a blank line, but counts it.
      continue
    }

    add_whole_row(edit reader, line, at + 1)
    if has_header {
      rows.push(reader.decode<Row>() catch e { fail Refusal { reason: "{e}" } })
    } else {
      check_header<Row>(text, at)
      has_header = true
    }
  }

  if not has_header {
    first_column = csv.column_names<Row>()[0]
    fail Refusal { reason: "{first_column}: there's no column with this name, on line 1" }
  }

  rows
}

fn add_whole_row(edit reader: csv.LineReader, line: Str, line_number: Size) {
  outcome = reader.add_line(line)
  if reader.is_mid_row() or line.has('\r') {
    fail Refusal {
      reason: "a cell has a line break (LF or CR) in it, or a quote isn't closed, "
        + "on line {line_number}",
    }
  }

  if outcome is :invalid(kind) {
    fail Refusal { reason: "{csv.ParseError { line: line_number, kind }}" }
  }
}

// A LineReader only notices a missing column when it decodes a row, and there may be none. So this
// decodes the top of the file, down to its header.
fn check_header<Row: csv.Csv + Owned>(text: Str, empty_rows_above: Size) {
  options = csv.Options { skip_lines: empty_rows_above, max_row_bytes: system.no_limit }
  _ = csv.decode_with<Row>(first_lines(text, empty_rows_above + 1), options) catch e {
    fail Refusal { reason: "{e}" }
  }
}

fn first_lines(text: Str, count: Int) -> Str {
  var rest = text
  for _ in 0..count { rest = rest.cut('\n').1 else "" }
  text[..text.size - rest.size]
}

// Apart from its empty rows, the text has one line for the header and one for each row.
spec fn has_a_line_for_each(row_count: Int, text: Str) -> Bool {
  text.lines().count(line => not is_empty_row(line)) == 1 + row_count
}

fn is_empty_row(line: Str) -> Bool {
  // No line that could hold a payment or a tier is taken for an empty row.
  claim if result {
    every byte in line.bytes { byte is ',' | '"' }
  }

  line.split(',').all(cell => cell is "" | "\"\"")
}
