import ./billing { Bill }
import ./headers
import ./payments { Payment }
import ./samples { month_named, payment, run_of }
import ./runs { Run }

fn at_base_tier(payment: Payment, fee: u16) -> Priced {
  Priced { payment, earlier_volume: 0, tier: 0, fee }
}

test "a priced file has times in UTC, and tiers counted from 1" {
  sale = payment("007", "Acme, Inc.", "2027-01-05T11:00:00.25+01:00", 12.5)
  row = Priced { payment: sale, earlier_volume: 100_005, tier: 1, fee: 31 }
  expect priced_file([row]) == headers.priced + """
    007,"Acme, Inc.",2027-01-05T10:00:00.25Z,12.50,1000.05,2,0.31

    """
}

test "the summary is sorted by merchant, and then by month" {
  var summary = Summary()
  summary.add(at_base_tier(payment("1", "bolt", "2026-11-05T10:00:00Z", 1), 3))
  summary.add(at_base_tier(payment("2", "acme", "2027-01-05T10:00:00Z", 2), 6))
  summary.add(at_base_tier(payment("3", "acme", "2026-12-05T10:00:00Z", 4), 12))
  summary.add(at_base_tier(payment("4", "acme", "2027-01-06T10:00:00Z", 8), 24))
  expect summary_file(summary) == headers.summary + """
    acme,2026-12,1,4.00,0.12
    acme,2027-01,2,10.00,0.30
    bolt,2026-11,1,1.00,0.03

    """
}

test "corrections and the bill show credits, and never a negative zero" {
  cheaper = payment("007", "Acme, Inc.", "2027-01-05T10:00:00Z", 100)
  dearer = payment("=1", "Acme, Inc.", "2027-01-06T10:00:00Z", 100)
  free = payment("1", "bolt", "2027-01-05T10:00:00Z", 0)
  withdrawn = payment("2", "bolt", "2026-12-05T10:00:00Z", 1)
  bill = Bill(
    run_of([
      at_base_tier(free, 0),
      at_base_tier(withdrawn, 33),
      Priced { ..at_base_tier(dearer, 280), tier: 1 },
      at_base_tier(cheaper, 320),
    ]),
    run_of([
      at_base_tier(payment("3", "Acme, Inc.", "2027-01-07T10:00:00Z", 0), 30),
      at_base_tier(dearer, 320),
      Priced { ..at_base_tier(cheaper, 280), tier: 1 },
    ]),
  )

  expect corrections_file(bill.corrections) == headers.corrections + """
    "Acme, Inc.",2027-01,007,repriced,1,2,3.20,2.80,-0.40
    "Acme, Inc.",2027-01,=1,repriced,2,1,2.80,3.20,0.40
    bolt,2026-12,2,removed,1,,0.33,0.00,-0.33
    bolt,2027-01,1,removed,1,,0.00,0.00,0.00

    """
  expect bill_file(bill.lines) == headers.bill + """
    "Acme, Inc.",2027-01,6.00,1,0.30,0.00,0.30
    bolt,2026-12,0.33,0,0.00,-0.33,-0.33
    bolt,2027-01,0.00,0,0.00,0.00,0.00

    """
  expect bill_total(bill.total()) == "added 0.30, corrections -0.33, to bill -0.03\n"
}

test "an empty bill still has its headers" {
  bill = Bill(Run(), Run())
  expect corrections_file(bill.corrections) == headers.corrections
  expect bill_file(bill.lines) == headers.bill
  expect bill_total(bill.total()) == "added 0.00, corrections 0.00, to bill 0.00\n"
}

test "what's left out is listed oldest first, in plain digits" {
  counts: Map<YearMonth, Int> = Map.of_pairs([
    (month_named("2027-01"), 1292),
    (month_named("0999-10"), 1_000_000),
    (month_named("2026-12"), 1),
  ])

  expect left_out_lines(counts)
    == "left out 1000000 from 0999-10\nleft out 1 from 2026-12\nleft out 1292 from 2027-01\n"
}
