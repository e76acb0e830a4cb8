import ./headers
import ./money { Amount, Cents }
import ./outputs
import ./payments { Id }
import ./pricing { Summary }
import ./samples { payment }
import ./tiers { Tier }

fn priced_error(text: Str) -> Text {
  _ = parse_priced_file(text) catch e { return e.reason }
  "accepted"
}

fn summary_error(text: Str) -> Text {
  _ = parse_summary(text) catch e { return e.reason }
  "accepted"
}

fn expect_to_read_back(rows: List<Priced>) {
  expect parse_priced_file(outputs.priced_file(rows)) == rows

  var summary = Summary()
  for row in rows { summary.add(row) }
  expect Map.of_pairs(parse_summary(outputs.summary_file(summary))) == summary.totals
}

test "any priced row and its summary read back" (
  id: Text,
  merchant: Text,
  amount: Amount,
  earlier_volume: Cents,
  fee: Amount,
) {
  sale = payment(Id.of(id) else "p1", Id.of(merchant) else "acme", "2027-01-05T10:00:00Z", amount)
  expect_to_read_back([Priced { payment: sale, earlier_volume, tier: 0, fee: fee.units }])
}

test "an id or a merchant reads back, whatever character is in it" {
  codes = List.filled_by(256, at => at) + [0x2028, 0xfeff, 0xfffd, 0x1f600, 0x10ffff]
  chars = codes.filter_map(code => Char.of(u32(code)))
  names = chars.flat_map(char => ["{char}", "a{char}b", "\\{char}"]).filter_map(name => Id.of(name))
  expect_to_read_back(names.map(name => Priced {
    payment: payment(name, name, "2027-01-05T10:00:00Z", 1),
    earlier_volume: 0,
    tier: 0,
    fee: 3,
  }))
}

test "the largest fees and totals read back, at the first and last times" {
  largest = Amount.units(Int.max_value())
  cleared_at = each("0000-01-01T00:59:60+01:00", "2016-12-31T23:59:60Z", "9999-12-31T23:59:59.9Z")
  fee = Tier { from_volume: 0, percent: 100, fixed_fee: largest }.fee(largest)
  expect_to_read_back(List.filled_by(3, at => Priced {
    payment: payment("{at}", "acme", cleared_at, largest),
    earlier_volume: i128(largest.units) * at,
    tier: at,
    fee,
  }))
}

test "a bad priced row is refused, with its line and column" {
  start = "{headers.priced}p1,acme,2027-01-05T10:00:00Z"
  not_a_figure = "must be a number from 0 with at most 2 decimal places, on line 2"
  expect priced_error("{start},1.00,0.00,1,0.33\n") == "accepted"
  expect priced_error("{start},-1.00,0.00,1,0.33\n") == "amount: must be at least 0, on line 2"
  expect priced_error("{start},1.00,,1,0.33\n") == "earlier_volume: {not_a_figure}"
  expect priced_error("{start},1.00,0.00,0,0.33\n") == "tier: must be at least 1, on line 2"
  expect priced_error("{start},1.00,0.00,1,-0.33\n") == "fee: {not_a_figure}"
  expect priced_error("{start},1.00,0.00,1,184467440737095516.15\n")
    == "fee: is more than any tier can charge, on line 2"
  expect priced_error("{start},1.00,0.00,1\n")
    == "a row has a different number of cells than the header, on line 2"
  expect priced_error(headers.batch)
    == "earlier_volume: there's no column with this name, on line 1"
  expect priced_error("earlier_volume,tier,fee\n")
    == "payment_id: there's no column with this name, on line 1"
}

test "a bad row of a summary is refused, with its line and column" {
  expect summary_error("{headers.summary}acme,2027-01,1,1.00,0.33\n") == "accepted"
  expect summary_error("{headers.summary}acme,2027-13,1,1.00,0.33\n").starts_with("month: ")
  expect summary_error("{headers.summary}acme,2027-01,-1,1.00,0.33\n").starts_with("payments: ")
  expect summary_error("{headers.summary}acme,2027-01,1,1.00,0.333\n")
    == "fees: must be a number from 0 with at most 2 decimal places, on line 2"
}

test "an earlier run's file is refused without its final line break" {
  cut_off = "it may be cut off, since it doesn't end with a line break"
  expect priced_error("{headers.priced}p1,acme,2027-01-05T10:00:00Z,1.00,0.00,1,0.33") == cut_off
  expect summary_error("{headers.summary}acme,2027-01,1,1.00,0.33") == cut_off
  expect priced_error("") == cut_off and summary_error("") == cut_off
}
