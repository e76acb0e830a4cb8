// Billing against an earlier run, with --since.
import server/scenarios { CommandResult, read_file, write_file }
import ../headers
import ../main {
  after_two_nights, cut_off, failure, price_into_out, printed, tier_table, tuesday, with_tool,
}

test "--since adds the corrections and the bill, and changes no other file" with scenarios {
  after_two_nights(() => {
    expect read_file("night2/corrections.csv")
      == headers.corrections + "acme,2027-01,p3,repriced,1,2,3.20,2.80,-0.40\n"
    expect read_file("night2/bill.csv")
      == headers.bill
        + "acme,2027-01,15.10,1,23.50,-0.40,23.10\nbolt,2027-01,0.00,1,1.75,0.00,1.75\n"

    expect price_into_out("in/mon.csv in/tue.csv") == CommandResult {}
    expect read_file("out/corrections.csv") is none and read_file("out/bill.csv") is none
    for name in ["priced/mon.csv", "priced/tue.csv", "summary.csv"] {
      expect read_file("night2/{name}") == read_file("out/{name}")
    }
  })
}

test "the same payments in other files leave nothing to bill" with scenarios {
  after_two_nights(() => {
    write_file(
      "all.csv",
      headers.batch + """
        p1,acme,2027-01-03T12:00:00+01:00,800
        p2,acme,2027-01-04T15:00:00Z,400.00
        p4,bolt,2027-01-05T09:00:00Z,50.00
        p3,acme,2027-01-04T16:00:00Z,100.00

        """,
    )
    expect price_into_out("--since night2 --workers 3 all.csv")
      == printed(["added 0.00, corrections 0.00, to bill 0.00"])
    expect read_file("out/corrections.csv") == headers.corrections
    expect read_file("out/bill.csv")
      == headers.bill + "acme,2027-01,38.20,0,0.00,0.00,0.00\nbolt,2027-01,1.75,0,0.00,0.00,0.00\n"
  })
}

test "a payment that's resent with another month or amount is corrected" with scenarios {
  after_two_nights(() => {
    write_file(
      "resent.csv",
      headers.batch + """
        p1,acme,2026-12-31T23:00:00Z,800.00
        p2,acme,2027-01-04T15:00:00Z,1200.00
        p3,acme,2027-01-04T16:00:00Z,100.00
        p4,bolt,2027-01-05T09:00:00Z,50.00

        """,
    )
    expect price_into_out("--since night2 resent.csv")
      == printed(["added 23.50, corrections -0.30, to bill 23.20"])
    expect read_file("out/corrections.csv") == headers.corrections + """
      acme,2027-01,p1,moved,1,,23.50,0.00,-23.50
      acme,2027-01,p2,amended,1,1,11.90,35.10,23.20

      """
    expect read_file("out/bill.csv") == headers.bill + """
      acme,2026-12,0.00,1,23.50,0.00,23.50
      acme,2027-01,38.20,0,0.00,-0.30,-0.30
      bolt,2027-01,1.75,0,0.00,0.00,0.00

      """
  })
}

test "earlier fees are taken as written when the table of tiers is corrected" with scenarios {
  after_two_nights(() => {
    write_file("tiers.csv", tier_table.replace("2.9", "2.8"))
    expect price_into_out("--since night2 in/mon.csv in/tue.csv")
      == printed(["added 0.00, corrections -1.25, to bill -1.25"])
  })
}

test "a forgotten batch is only credited with --allow-removed" with scenarios {
  after_two_nights(() => {
    expect price_into_out("--since night2 in/mon.csv") == failure(
      1,
      "this run is missing 2 earlier payments, starting with p1 of acme in night2/priced/tue.csv "
        + "(to credit what's missing, give --allow-removed)",
    )
    expect read_file("out/summary.csv") is none

    expect price_into_out("--since night2 --allow-removed in/mon.csv")
      == printed(["added 0.00, corrections -24.85, to bill -24.85"])
    expect read_file("out/corrections.csv") == headers.corrections + """
      acme,2027-01,p1,removed,1,,23.50,0.00,-23.50
      acme,2027-01,p3,repriced,2,1,2.80,3.20,0.40
      bolt,2027-01,p4,removed,1,,1.75,0.00,-1.75

      """
    expect read_file("out/bill.csv")
      == headers.bill
        + "acme,2027-01,38.20,0,0.00,-23.10,-23.10\nbolt,2027-01,1.75,0,0.00,-1.75,-1.75\n"
  })
}

test "an earlier run that has a payment twice is refused, though its summary adds up"
    with scenarios {
  with_tool(() => {
    row = "p1,acme,2027-01-03T11:00:00Z,800.00"
    write_file("mon.csv", "{headers.batch}{row}\n")
    write_file("old/summary.csv", headers.summary + "acme,2027-01,2,1600.00,47.00\n")
    write_file("old/priced/a.csv", "{headers.priced}{row},0.00,1,23.50\n")
    write_file("old/priced/b.csv", "{headers.priced}{row},0.00,1,23.50\n")
    expect price_into_out("--since old mon.csv") == failure(
      1,
      "payment p1 of acme appears more than once, in old/priced/a.csv, old/priced/b.csv",
    )
    expect read_file("out/summary.csv") is none
  })
}

test "a bad batch is reported first, then a damaged earlier run, then what's missing"
    with scenarios {
  after_two_nights(() => {
    write_file("old/priced/mon.csv", read_file("night2/priced/mon.csv") else panic("it was saved"))
    write_file("old/summary.csv", read_file("night2/summary.csv") else panic("it was saved"))
    write_file("cut.csv", tuesday.trim_end())
    damaged = failure(1, "old/summary.csv: the summary doesn't match the priced files' rows")
    expect price_into_out("--since old cut.csv") == cut_off("cut.csv")
    expect price_into_out("--since old in/tue.csv") == damaged
    expect price_into_out("--since old --allow-removed in/mon.csv in/tue.csv") == damaged
    expect price_into_out("--since night0 in/mon.csv")
      == failure(1, "night0/summary.csv: no such file or folder")
    expect read_file("out/summary.csv") is none
  })
}
