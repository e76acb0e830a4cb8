import tasks
import ./headers
import ./samples { payment }

fn batch_error(text: Str) -> Text {
  _ = parse_batch(text) catch e { return e.reason }
  "accepted"
}

fn schedule_error(rows: Str) -> Text {
  _ = parse_schedule(headers.tiers + rows) catch e { return e.reason }
  "accepted"
}

fn line_break_on(line: Int) -> Text {
  "a cell has a line break (LF or CR) in it, or a quote isn't closed, on line {line}"
}

test "columns are found by name, and others are ignored" {
  text = "\u{feff}amount,note,cleared_at,merchant,payment_id\r\n"
    + "12.5,hello,2027-01-05T11:00:00.000000001+01:00,\"Acme, Inc.\",007\r\n"
  expect parse_batch(text)
    == [payment("007", "Acme, Inc.", "2027-01-05T10:00:00.000000001Z", 12.50)]
  expect parse_batch(headers.batch).is_empty()
}

test "two ignored columns can't share a name, unless it's empty" {
  expect batch_error("note,note,{headers.batch}") == "two columns have the same name, on line 1"
  expect batch_error(",,{headers.batch}") == "accepted"
}

test "a missing column's message names the columns that weren't used" {
  missing = "payment_id: there's no column with this name"
  expect batch_error(",,\nid,merchant,cleared_at,amount\n")
    == "{missing} (no field matches 'id'), on line 2"
  expect batch_error("a,b,c,d,amount\n")
    == "{missing} (no field matches 'a' or 'b' or 'c' or some more), on line 1"
}

test "only a byte-order mark that starts the file is dropped" {
  mark = "\u{feff}"
  (above, line) = each((mark, 1), ("\n", 2))
  expect batch_error("{above}{mark}{headers.batch}")
    == "payment_id: there's no column with this name (no field matches '{mark}payment_id'), "
      + "on line {line}"
  expect batch_error("{above}{mark}\"note\",{headers.batch}")
    .starts_with("an unquoted cell contains a quote, on line {line}")
}

test "an amount may have a sign, a bare point, further zeros or spaces around it" {
  (written, cents) = each(("5.", 500), (".5", 50), ("+5", 500), (" 5 ", 500), ("1.250", 125))
  expect parse_batch("{headers.batch}1,acme,2027-01-05T10:00:00Z,{written}\n")[0].amount.units
    == cents
}

test "a bad payment is refused, with its line and column" {
  expect batch_error("\n") == "payment_id: there's no column with this name, on line 1"
  expect batch_error("payment_id,merchant,amount\n")
    == "cleared_at: there's no column with this name, on line 1"
  expect batch_error("{headers.batch}1,acme,2027-01-05T10:00:00Z\n")
    == "a row has a different number of cells than the header, on line 2"
  expect batch_error("{headers.batch}1,acme,2027-01-05T10:00:00Z,-1\n")
    == "amount: must be at least 0, on line 2"
  expect batch_error("{headers.batch}1,acme,2027-01-05T10:00:00Z,1.005\n")
    == "amount: must be a number with at most 2 decimal places, on line 2"
  expect batch_error("{headers.batch}1,acme,2027-01-05T10:00:00Z,92233720368547758.08\n")
    == "amount: must be a number with at most 2 decimal places, on line 2"
  expect batch_error("{headers.batch}1,acme,2027-01-05T10:00:00,1\n")
    == "cleared_at: must be a date and time, such as 2026-01-02T03:04:05Z, on line 2"
  expect batch_error("{headers.batch}1,acme,2027-02-30T10:00:00Z,1\n")
    == "cleared_at: must be a date and time, such as 2026-01-02T03:04:05Z, on line 2"
  expect batch_error("{headers.batch},acme,2027-01-05T10:00:00Z,1\n")
    == "payment_id: can't be empty, or begin or end with a space, on line 2"
  expect batch_error("{headers.batch}1,acme ,2027-01-05T10:00:00Z,1\n")
    == "merchant: can't be empty, or begin or end with a space, on line 2"
}

test "a no-break or zero-width space can't split a merchant or hide a repeat" {
  first = "{headers.batch}1,acme,2027-01-05T10:00:00Z,1200\n"
  expect batch_error("{first}2,acme\u{a0},2027-01-06T10:00:00Z,100\n")
    == "merchant: can't be empty, or begin or end with a space, on line 3"

  // A byte-order mark ends up here when two files are joined.
  expect batch_error("{first}\u{feff}1,acme,2027-01-05T10:00:00Z,1200\n")
    == "payment_id: can't be empty, or begin or end with a space, on line 3"
}

// The last cell is the one that can be cut and still look whole, so each column takes a turn there.
test "wherever a batch is cut, it's refused unless that's just after a row" {
  ending = each("\n", "\r\n")
  last = each(0..5)
  var rows: List<List<Str>> = [
    ["payment_id", "merchant", "cleared_at", "amount", "note"],
    ["p10", "acme", "2027-01-04T10:00:00+01:00", "1250.00", ""],
    ["p20", "\"Acme, Inc.\"", "2027-01-04T15:00:00Z", "\"400\"", "\"40\"\" screen\""],
  ]

  for edit row in rows { row.swap(last, 4) }
  lines = rows.map(row => row.join(",") + ending)
  whole = lines.join("")
  all = parse_batch(whole)
  expect all.size == 2

  row_ends = List.filled_by(lines.size, at => lines[..at + 1].sum(line => line.size))
  for size in 0..=whole.size {
    part = whole[..size]
    if row_ends.find(size) is some(payment_count) {
      expect parse_batch(part) == all[..payment_count]
    } else {
      expect batch_error(part) == "it may be cut off, since a batch must end with a line break"
    }
  }
}

test "a batch that's cut after a line break inside a cell is refused" {
  ending = each("\n", "\r\n")
  expect batch_error("{headers.batch}p1,\"Acme,{ending}") == line_break_on(2)
}

test "empty rows count in line numbers, and the first bad line is the one reported" {
  start = ",,\n\n{headers.batch}\"\"\n,,,,,\n"
  bad_amount = "1,acme,2027-01-05T10:00:00Z,-1\n"
  broken = "\"2\n\",acme,2027-01-05T10:00:00Z,1\n"
  expect batch_error(start + bad_amount + broken) == "amount: must be at least 0, on line 6"
  expect batch_error(start + broken + bad_amount) == line_break_on(6)
  expect batch_error(start + "1,acme\n")
    == "a row has a different number of cells than the header, on line 6"
  expect batch_error(",,\n\npayment_id,merchant,amount\n")
    == "cleared_at: there's no column with this name, on line 3"
  expect batch_error(",,,\n\"\"\n") == "payment_id: there's no column with this name, on line 1"
}

test "a row with anything in a cell isn't skipped" {
  row = each(" ", ", ,,", "\"\"\"\",,,", "\",\",,,", "\u{feff}", ",,,,note", "\"", ",,\r,")
  expect batch_error("{headers.batch}{row}\n").contains("on line 2")
}

test "a quote inside a cell isn't taken for a line break" {
  expect batch_error(
    "{headers.batch}1,40\",2027-01-05T10:00:00Z,1\n2,\"TV,2027-01-05T10:00:00Z,1\n"
  ).starts_with("an unquoted cell contains a quote, on line 2")
}

test "a line may be of any length" {
  id = "p".repeat(2 << 20)
  expect parse_batch("{headers.batch}{id},acme,2027-01-05T10:00:00Z,1\n")[0].id == id
}

// A file is drawn as lines. The first that isn't an empty row is its header.
data Layout { lines: List<DrawnLine>, has_mark: Bool, is_note_first: Bool }
data DrawnLine { contents: Contents, ends_with_crlf: Bool }
type Contents = empty_row(are_quoted: List<Bool>) | filled(Note) | broken(BrokenNote)

table Note | cell: Str {
  empty    | ""
  words    | "Big TV"
  commas   | "\",Big, TV,\""
  quotes   | "\"screen 40\"\"\""
}

table BrokenNote | cell: Str {
  quoted_lf      | "\"Big\nTV\""
  quoted_crlf    | "\"Big\r\nTV\""
  quoted_cr      | "\"Big\rTV\""
  unquoted_cr    | "Big\rTV"
  around_commas  | "\"\n,,\n\""
  stray_quote    | "\"Big TV"
}

// Checks that `read` gives a row for each line under the header, or names the first broken line.
// `row` writes the cells of the row with a given number, and `read` returns those numbers.
fn check_layout(
  layout: Layout,
  columns: Str,
  row: fn(Int) -> Text,
  read: fn(Str) -> List<Int> fails Refusal,
) {
  var text = Text(if layout.has_mark { "\u{feff}" } else { "" })
  var filled_count = 0, broken_lines = List<Int>()

  // Most long files would be refused, so each is also tried without its broken lines.
  lines = each(layout.lines, layout.lines.filter(line => line.contents is not :broken(_)))
  for at, line in lines {
    if line.contents is :broken(_) { broken_lines.push(at + 1) }
    note: Str? = match line.contents {
      :filled(whole) => whole.cell
      :broken(broken) => broken.cell
      :empty_row(are_quoted) => {
        text += are_quoted.map(is_quoted => if is_quoted { "\"\"" } else { "" }).join(",")
        none
      }
    }

    if note is some(cell) {
      cells = if filled_count == 0 { Text(columns) } else { row(filled_count - 1) }
      text += if layout.is_note_first { "{cell},{cells}" } else { "{cells},{cell}" }
      filled_count += 1
    }

    text += if line.ends_with_crlf { "\r\n" } else { "\n" }
  }

  if broken_lines.first() is some(number) {
    expected = line_break_on(number)
    expect read(text) fails Refusal { reason: expected }
  } else if filled_count == 0 {
    expect read(text) fails Refusal { .. }
  } else {
    expect read(text) == List.filled_by(filled_count - 1, at => at)
  }
}

test "each line of a batch is its header, an empty row or one payment" (layout: Layout) {
  check_layout(
    layout,
    headers.batch.trim_end(),
    number => "p{number},acme,2027-01-05T10:00:00Z,{number}",
    text => parse_batch(text).map(sale => sale.amount.units / 100),
  )
}

test "each line of the table is its header, an empty row or one tier" (layout: Layout) {
  // A table needs a header and a tier.
  last = DrawnLine { contents: :filled(:words), ends_with_crlf: false }
  check_layout(
    Layout { ..layout, lines: layout.lines + [last, last] },
    headers.tiers.trim_end(),
    number => "{number},2.9,0.30",
    text => parse_schedule(text).tiers.map(tier => tier.from_volume.units / 100),
  )
}

test "a table of tiers is read" {
  expect parse_schedule(headers.tiers + "0,2.9,0.30\n1000,2.4999,0\n").tiers == [
    Tier { from_volume: 0, percent: 2.9, fixed_fee: 0.30 },
    Tier { from_volume: 1000, percent: 2.4999, fixed_fee: 0 },
  ]
}

test "a bad table of tiers is refused" {
  expect schedule_error("") == "the first tier must be from a volume of 0"
  expect schedule_error("0,100.01,0\n") == "percent: must be 0 to 100, on line 2"
  expect schedule_error("0,2,-0.01\n") == "fixed_fee: must be at least 0, on line 2"
}

test "a damaged batch is read or refused, with no panic or hang" (position: u16, new_byte: u8?) {
  var bytes = copy "{headers.batch}1,\"Acme, Inc.\",2027-01-05T10:00:00.5+01:00,12.50\n".bytes
  at = Int(position) % bytes.size
  if new_byte is some(byte) { bytes[at] = byte } else { bytes.truncate(at) }
  ending = each("", "\n")  // Without a line break, a cut row would never reach the CSV reader.
  _ = tasks.isolated(
    limits: tasks.Limits { cpu: :total(1s), memory: 1 << 28 },
    () => batch_error(bytes.utf8_lossy() + ending),
  )
}
