// Pricing and billing one month, with --month.
import server/scenarios { CommandResult, read_file, run_command, write_file }
import ../headers
import ../main { cut_off, failure, february, price_month, printed, with_tool }

const january = headers.batch + """
  j1,acme,2027-01-30T10:00:00Z,900.00
  j2,acme,2027-01-31T20:00:00Z,200.00
  j3,acme,2027-01-31T22:00:00Z,100.00

  """

// In UTC, j4 cleared in January, f2 in February and d1 in December.
const first_of_february = headers.batch + """
  f1,acme,2027-02-01T09:00:00Z,1000.00
  j4,acme,2027-02-01T00:30:00+01:00,40.00
  f2,bolt,2027-01-31T23:30:00-01:00,50.00
  j0,acme,2027-01-29T08:00:00Z,100.00
  d1,bolt,2026-12-31T23:59:60Z,10.00

  """

fn at_the_turn_of_the_month(scene: fn()) {
  with_tool(() => {
    write_file("jan.csv", january)
    write_file("feb1.csv", first_of_february)
    write_file("feb2.csv", headers.batch + "f3,acme,2027-02-02T09:00:00Z,200.00\n")
    scene()
  })
}

fn other_month(month: Str, folder: Str, chosen: Str) -> CommandResult {
  failure(
    1,
    "{folder}: the earlier run has payments from {month}, "
      + "so a run for just {chosen} can't be billed against it",
  )
}

test "--month prices one month, and says what it left out" with scenarios {
  at_the_turn_of_the_month(() => {
    expect price_month("2027-02", "--out out jan.csv feb1.csv")
      == printed(["left out 1 from 2026-12", "left out 5 from 2027-01"])
    expect read_file("out/priced/jan.csv") == headers.priced
    expect read_file("out/priced/feb1.csv") == headers.priced + """
      f1,acme,2027-02-01T09:00:00Z,1000.00,0.00,1,29.30
      f2,bolt,2027-02-01T00:30:00Z,50.00,0.00,1,1.75

      """
    expect read_file("out/summary.csv")
      == headers.summary + "acme,2027-02,1,1000.00,29.30\nbolt,2027-02,1,50.00,1.75\n"
  })
}

test "a month with no payments saves just headers" with scenarios {
  at_the_turn_of_the_month(() => {
    expect price_month(each("2028-02", "0000-01", "9999-12"), "--out out feb2.csv feb1.csv jan.csv")
      == printed(["left out 1 from 2026-12", "left out 5 from 2027-01", "left out 3 from 2027-02"])
    expect read_file("out/summary.csv") == headers.summary
    for name in ["jan.csv", "feb1.csv", "feb2.csv"] {
      expect read_file("out/priced/{name}") == headers.priced
    }
  })
}

test "a fault in another month still refuses the run, and no count is printed" with scenarios {
  at_the_turn_of_the_month(() => {
    write_file(
      "bad.csv",
      headers.batch + "f4,acme,2027-02-03T09:00:00Z,20.00\nj5,acme,2027-01-31T09:00:00Z,-20.00\n",
    )
    write_file("cut.csv", january.trim_end())
    write_file("resent.csv", january)
    expect price_month("2027-02", "--out out feb1.csv bad.csv")
      == failure(1, "bad.csv: amount: must be at least 0, on line 3")
    expect price_month("2027-02", "--out out feb1.csv cut.csv") == cut_off("cut.csv")
    expect price_month("2027-02", "--out out feb1.csv jan.csv resent.csv")
      == failure(1, "payment j1 of acme appears more than once, in jan.csv, resent.csv")
    expect read_file("out/summary.csv") is none
    expect price_month("2027-02", "--out in feb1.csv")
      == failure(3, "can't save the output: in: it already exists")
  })
}

test "a payment that's in two months is refused, though --month would price just one"
    with scenarios {
  with_tool(() => {
    write_file("jan.csv", headers.batch + "p1,acme,2027-01-31T23:00:00Z,100.00\n")
    write_file("feb.csv", headers.batch + "p1,acme,2027-02-01T01:00:00Z,100.00\n")
    expect price_month("2027-02", "--out out jan.csv feb.csv")
      == failure(1, "payment p1 of acme appears more than once, in feb.csv, jan.csv")
    expect read_file("out/summary.csv") is none
  })
}

test "late payments are billed against their own month's last run" with scenarios {
  at_the_turn_of_the_month(() => {
    expect price_month("2027-01", "--out january1 jan.csv") == CommandResult {}
    expect price_month("2027-01", "--since january1 --out january2 feb1.csv jan.csv") == printed([
      "left out 1 from 2026-12",
      "left out 2 from 2027-02",
      "added 4.50, corrections -0.80, to bill 3.70",
    ])
    expect read_file("january2/priced/feb1.csv") == headers.priced + """
      j4,acme,2027-01-31T23:30:00Z,40.00,1300.00,2,1.30
      j0,acme,2027-01-29T08:00:00Z,100.00,0.00,1,3.20

      """
    expect read_file("january2/bill.csv") == headers.bill + "acme,2027-01,35.30,2,4.50,-0.80,3.70\n"
  })
}

test "a month's nightly bills need only the batches that have its payments" with scenarios {
  at_the_turn_of_the_month(() => {
    expect price_month("2027-02", "--out february1 jan.csv feb1.csv").exit_code == 0
    expect price_month("2027-02", "--since february1 --out february2 feb1.csv feb2.csv")
      == printed([
        "left out 1 from 2026-12",
        "left out 2 from 2027-01",
        "added 5.30, corrections 0.00, to bill 5.30",
      ])
    expect price_month("2027-02", "--since february2 --out february3 feb1.csv") == failure(
      1,
      "this run is missing 1 earlier payment, starting with f3 of acme in "
        + "february2/priced/feb2.csv (to credit what's missing, give --allow-removed)",
    )
  })
}

test "a payment that's resent into another month is only credited with --allow-removed"
    with scenarios {
  at_the_turn_of_the_month(() => {
    expect price_month("2027-01", "--out january1 jan.csv") == CommandResult {}
    write_file("jan.csv", january.replace("2027-01-31T22", "2027-02-01T22"))
    expect price_month("2027-01", "--since january1 --out out jan.csv") == failure(
      1,
      "this run is missing 1 earlier payment, starting with j3 of acme in january1/priced/jan.csv "
        + "(to credit what's missing, give --allow-removed)",
    )
    expect price_month("2027-01", "--since january1 --allow-removed --out out jan.csv")
      == printed(["left out 1 from 2027-02", "added 0.00, corrections -2.80, to bill -2.80"])
    expect read_file("out/corrections.csv")
      == headers.corrections + "acme,2027-01,j3,removed,2,,2.80,0.00,-2.80\n"
  })
}

test "an earlier run with no payments suits any month" with scenarios {
  at_the_turn_of_the_month(() => {
    expect price_month("2027-03", "--out empty jan.csv") == printed(["left out 3 from 2027-01"])
    expect price_month("2027-01", "--since empty --out out jan.csv")
      == printed(["added 35.30, corrections 0.00, to bill 35.30"])
  })
}

test "--month refuses an earlier run that has another month, even with --allow-removed"
    with scenarios {
  flag = each("--allow-removed", "")
  with_tool(() => {
    write_file("feb.csv", february)
    batches = "in/mon.csv in/tue.csv feb.csv"
    expect run_command("--tiers tiers.csv --out all {batches}") == CommandResult {}
    expect price_month("2027-02", "--since all {flag} --out out {batches}")
      == other_month("2027-01", "all", "2027-02")
    expect price_month("2027-01", "--since all {flag} --out out {batches}")
      == other_month("2027-02", "all", "2027-01")
    expect read_file("out/summary.csv") is none
  })
}

test "the oldest other month is reported, after any damage and before what's missing"
    with scenarios {
  at_the_turn_of_the_month(() => {
    expect run_command("--tiers tiers.csv --out all feb1.csv jan.csv") == CommandResult {}
    expect price_month("2027-02", "--since all --out out feb2.csv")
      == other_month("2026-12", "all", "2027-02")
    expect price_month("2026-12", "--since all --out out feb2.csv")
      == other_month("2027-01", "all", "2026-12")

    write_file("all/summary.csv", headers.summary)
    expect price_month("2027-02", "--since all --out out feb2.csv")
      == failure(1, "all/summary.csv: the summary doesn't match the priced files' rows")
  })
}
