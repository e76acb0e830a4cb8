// What the command makes of its command line.
import shlex
import server/scenarios { read_file, run_command, write_file }
import ../main {
  after_two_nights, failure, february, price_into_out, price_month, printed, with_tool,
}

const wrong_months: [Str] = [
  "2027-13", "2027-00", "2027-1", "27-01", "202701", "2027/01", "2027-01-01", "02027-01", "+027-01",
  "-027-01", "2027-+1", "2027- 1", " 2027-01", "2027-01 ", "2027-01\n", "２０２７-01", "",
]

test "a wrong command line exits with 2" with scenarios {
  with_tool(() => {
    expect price_into_out("")
      == failure(2, "too few arguments for BATCH...: expected at least 1 (see --help)")
    expect price_into_out("in/mon.csv --workers 0")
      == failure(2, "--workers must be at least 1 (see --help)")
  })
}

test "--allow-removed without --since is a wrong command line" with scenarios {
  with_tool(() => {
    expect price_into_out("--allow-removed in/mon.csv")
      == failure(2, "--allow-removed needs --since (see --help)")
  })
}

test "a month that isn't YYYY-MM is a wrong command line" with scenarios {
  with_tool(() => {
    for month in wrong_months {
      expect price_month(shlex.quote(month), "--out out in/mon.csv")
        == failure(2, "--month must be a year and month, such as 2026-01 (see --help)")
    }
  })
}

test "any option that takes a value is refused if it's given twice" with scenarios {
  values = Map.of_pairs([
    ("--tiers", "tiers.csv"),
    ("--out", "out"),
    ("--workers", "2"),
    ("--month", "2027-01"),
    ("--since", "night1"),
  ])

  after_two_nights(() => {
    once = values.map((name, value) => "{name} {value}").join(" ")
    for name, value in values {
      for again in ["{name} {value}", "{name}={value}"] {
        refused = failure(2, "{name} was given twice (see --help)")
        expect run_command("{once} in/mon.csv {again}") == refused
        expect run_command("{again} {once} in/mon.csv") == refused
      }
    }

    expect read_file("out/summary.csv") is none
    expect run_command("{once} in/mon.csv").exit_code == 0
  })
}

test "two --since options don't bill a month again" with scenarios {
  after_two_nights(() => {
    write_file("feb.csv", february)
    batches = "in/mon.csv in/tue.csv feb.csv"
    expect price_month("2027-01", "--since night2 --out night3-jan {batches}").exit_code == 0
    expect price_month("2027-02", "--out night3-feb feb.csv").exit_code == 0
    expect price_into_out("--since night3-jan --since night3-feb {batches}")
      == failure(2, "--since was given twice (see --help)")
    expect read_file("out/summary.csv") is none
  })
}

test "--allow-removed may be given twice" with scenarios {
  after_two_nights(() => {
    expect price_into_out("--since night2 --allow-removed in/mon.csv --allow-removed")
      == printed(["added 0.00, corrections -24.85, to bill -24.85"])
  })
}
