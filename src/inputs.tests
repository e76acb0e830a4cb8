import tasks
import ./samples { payment }

const header = "payment_id,merchant,cleared_at,amount\n"

fn batch_error(text: Str) -> Text {
  _ = parse_batch(text) catch e { return e.reason }
  "accepted"
}

fn schedule_error(rows: Str) -> Text {
  _ = parse_schedule("from_volume,percent,fixed_fee\n{rows}") catch e { return e.reason }
  "accepted"
}

test "columns are found by name, and others are ignored" {
  text = "\u{feff}amount,note,cleared_at,merchant,payment_id\r\n"
    + "12.5,hello,2027-01-05T11:00:00.000000001+01:00,\"Acme, Inc.\",007\r\n"
  expect parse_batch(text)
    == [payment("007", "Acme, Inc.", "2027-01-05T10:00:00.000000001Z", 12.50)]
  expect parse_batch(header).is_empty()
}

test "a bad payment is refused, with its line and column" {
  expect batch_error("\n") == "payment_id: there's no column with this name, on line 1"
  expect batch_error("payment_id,merchant,amount\n")
    == "cleared_at: there's no column with this name, on line 1"
  expect batch_error("{header}1,acme,2027-01-05T10:00:00Z\n")
    == "a row has a different number of cells than the header, on line 2"
  expect batch_error("{header}1,acme,2027-01-05T10:00:00Z,-1\n")
    == "amount: must be at least 0, on line 2"
  expect batch_error("{header}1,acme,2027-01-05T10:00:00Z,1.005\n")
    == "amount: must be a number with at most 2 decimal places, on line 2"
  expect batch_error("{header}1,acme,2027-01-05T10:00:00Z,92233720368547758.08\n")
    == "amount: must be a number with at most 2 decimal places, on line 2"
  expect batch_error("{header}1,acme,2027-01-05T10:00:00,1\n")
    == "cleared_at: must be a date and time, such as 2026-01-02T03:04:05Z, on line 2"
  expect batch_error("{header}1,acme,2027-02-30T10:00:00Z,1\n")
    == "cleared_at: must be a date and time, such as 2026-01-02T03:04:05Z, on line 2"
  expect batch_error("{header},acme,2027-01-05T10:00:00Z,1\n")
    == "payment_id: can't be empty, or begin or end with a space, on line 2"
  expect batch_error("{header}1,acme ,2027-01-05T10:00:00Z,1\n")
    == "merchant: can't be empty, or begin or end with a space, on line 2"
}

test "a no-break or zero-width space can't split a merchant or hide a repeat" {
  first = "{header}1,acme,2027-01-05T10:00:00Z,1200\n"
  expect batch_error("{first}2,acme\u{a0},2027-01-06T10:00:00Z,100\n")
    == "merchant: can't be empty, or begin or end with a space, on line 3"

  // A byte-order mark ends up here when two files are joined.
  expect batch_error("{first}\u{feff}1,acme,2027-01-05T10:00:00Z,1200\n")
    == "payment_id: can't be empty, or begin or end with a space, on line 3"
}

// The last cell is the one that can be cut and still look whole, so each column takes a turn there.
test "wherever a batch is cut, it's refused unless that's just after a row" {
  ending = each("\n", "\r\n")
  last = each(0..5)
  var rows: List<List<Str>> = [
    ["payment_id", "merchant", "cleared_at", "amount", "note"],
    ["p10", "acme", "2027-01-04T10:00:00+01:00", "1250.00", ""],
    ["p20", "\"Acme,\nInc.\"", "2027-01-04T15:00:00Z", "\"400\"", "\"two\r\nlines\""],
  ]

  for edit row in rows { row.swap(last, 4) }
  lines = rows.map(row => row.join(",") + ending)
  whole = lines.join("")
  all = parse_batch(whole)
  expect all.size == 2

  row_ends = List.filled_by(lines.size, at => lines[..at + 1].sum(line => line.size))
  for size in 0..=whole.size {
    part = whole[..size]
    if row_ends.find(size) is some(payment_count) {
      expect parse_batch(part) == all[..payment_count]
    } else if part.ends_with("\n") {
      expect batch_error(part).contains("quote")  // This line break is inside a cell.
    } else {
      expect batch_error(part) == "it may be cut off, since a batch must end with a line break"
    }
  }
}

test "a table of tiers is read" {
  expect parse_schedule("from_volume,percent,fixed_fee\n0,2.9,0.30\n1000,2.4999,0\n").tiers == [
    Tier { from_volume: 0, percent: 2.9, fixed_fee: 0.30 },
    Tier { from_volume: 1000, percent: 2.4999, fixed_fee: 0 },
  ]
}

test "a bad table of tiers is refused" {
  expect schedule_error("") == "the first tier must be from a volume of 0"
  expect schedule_error("0,100.01,0\n") == "percent: must be 0 to 100, on line 2"
  expect schedule_error("0,2,-0.01\n") == "fixed_fee: must be at least 0, on line 2"
}

test "a damaged batch is read or refused, with no panic or hang" (position: u16, new_byte: u8?) {
  var bytes = copy "{header}1,\"Acme, Inc.\",2027-01-05T10:00:00.5+01:00,12.50\n".bytes
  at = Int(position) % bytes.size
  if new_byte is some(byte) { bytes[at] = byte } else { bytes.truncate(at) }
  ending = each("", "\n")  // Without a line break, a cut row would never reach the CSV reader.
  _ = tasks.isolated(
    limits: tasks.Limits { cpu: :total(1s), memory: 1 << 28 },
    () => batch_error(bytes.utf8_lossy() + ending),
  )
}
