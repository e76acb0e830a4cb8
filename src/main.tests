// These tests run the real main on a simulated machine.
import server/scenarios {
  CommandResult, check_all_or_nothing, check_concurrent, main_host, read_file, run_command,
  write_file,
}
import shlex
import sim
import ./headers

const tier_table = headers.tiers + """
  0,2.9,0.30
  1000,2.5,0.30
  5000,2.0,0.10

  """

const monday = headers.batch + """
  p3,acme,2027-01-04T16:00:00Z,100.00
  p2,acme,2027-01-04T15:00:00Z,400.00

  """

// p1 arrives last, though it cleared first.
const tuesday = headers.batch + """
  p4,bolt,2027-01-05T09:00:00Z,50.00
  p1,acme,2027-01-03T11:00:00Z,800.00

  """

fn with_tool(scene: fn()) {
  scenarios.run(
    main,
    autostart: false,
    files: [("tiers.csv", tier_table), ("in/mon.csv", monday), ("in/tue.csv", tuesday)],
    scene,
  )
}

fn price_into_out(arguments: Str) -> CommandResult {
  run_command("--tiers tiers.csv --out out {arguments}")
}

fn failure(exit_code: Int, message: Str) -> CommandResult {
  CommandResult { exit_code, stderr: "tier-pricer: {message}\n" }
}

test "it writes a priced file for each batch, and the summary" with scenarios {
  arguments = each(
    "in/mon.csv in/tue.csv",
    "in/tue.csv in/mon.csv --workers 1",
    "in/tue.csv in/mon.csv --workers 9223372036854775807",
  )

  with_tool(() => {
    expect price_into_out(arguments) == CommandResult {}
    expect read_file("out/priced/mon.csv") == headers.priced + """
      p3,acme,2027-01-04T16:00:00Z,100.00,1200.00,2,2.80
      p2,acme,2027-01-04T15:00:00Z,400.00,800.00,1,11.90

      """
    expect read_file("out/priced/tue.csv") == headers.priced + """
      p4,bolt,2027-01-05T09:00:00Z,50.00,0.00,1,1.75
      p1,acme,2027-01-03T11:00:00Z,800.00,0.00,1,23.50

      """
    expect read_file("out/summary.csv") == headers.summary + """
      acme,2027-01,3,1300.00,38.20
      bolt,2027-01,1,50.00,1.75

      """
  })
}

test "a payment in a leap second is billed in the month that it cleared in" with scenarios {
  with_tool(() => {
    write_file(
      "leap.csv",
      headers.batch + """
        p1,acme,2016-12-30T10:00:00Z,1000.00
        p2,acme,2016-12-31T23:59:60Z,100.00
        p3,acme,2017-01-01T00:00:00Z,100.00

        """,
    )
    expect price_into_out("leap.csv") == CommandResult {}
    expect read_file("out/priced/leap.csv") == headers.priced + """
      p1,acme,2016-12-30T10:00:00Z,1000.00,0.00,1,29.30
      p2,acme,2016-12-31T23:59:59.999999999Z,100.00,1000.00,2,2.80
      p3,acme,2017-01-01T00:00:00Z,100.00,0.00,1,3.20

      """
    expect read_file("out/summary.csv") == headers.summary + """
      acme,2016-12,2,1100.00,32.10
      acme,2017-01,1,100.00,3.20

      """
  })
}

test "an empty batch gets a priced file, even if it's named like the summary" with scenarios {
  with_tool(() => {
    write_file("summary.csv", headers.batch)
    expect price_into_out("summary.csv") == CommandResult {}
    expect read_file("out/priced/summary.csv") == headers.priced
    expect read_file("out/summary.csv") == headers.summary
  })
}

// A script with Windows line endings leaves a CR at the end of the names that it makes.
test "a batch whose name ends in a CR is priced" with scenarios {
  with_tool(() => {
    write_file("mon.csv\r", monday)
    expect price_into_out("'mon.csv\r'") == CommandResult {}
    expect read_file("out/priced/mon.csv\r") is not none
  })
}

test "a priced file has its batch's name, whatever character is in it" with scenarios {
  // No file's name has a NUL or a slash.
  codes = List.filled_by(255, at => at + 1) + [0x2028, 0x202e, 0xfeff, 0x1f600]
  chars = codes.filter_map(code => Char.of(u32(code))).filter(char => char != '/')
  names = chars.map(char => "{char}batch{char}")
  with_tool(() => {
    for at, name in names {
      row = "{at},acme,2027-01-05T10:00:00Z,0"
      write_file("in/{name}", headers.batch + "{row}\n")
    }

    expect price_into_out(names.map(name => shlex.quote("in/{name}")).join(" ")) == CommandResult {}
    for at, name in names {
      expect read_file("out/priced/{name}") is some(text)
        and text.ends_with("\n{at},acme,2027-01-05T10:00:00Z,0.00,0.00,1,0.30\n")
    }
  })
}

test "bad input exits with 1, and nothing is written" with scenarios {
  with_tool(() => {
    write_file("resent.csv", monday)
    write_file("mon.csv", tuesday)
    write_file("latin1.csv", [0xe9])
    write_file("bad-tiers.csv", headers.tiers + "10,1,0\n")
    expect price_into_out("in/mon.csv resent.csv")
      == failure(1, "payment p2 of acme appears more than once, in mon.csv, resent.csv")
    expect price_into_out("in/mon.csv mon.csv") == failure(1, "two batches are named mon.csv")
    expect price_into_out("in/mon.csv in/wed.csv")
      == failure(1, "in/wed.csv: no such file or folder")
    expect price_into_out("in/mon.csv latin1.csv") == failure(1, "latin1.csv: it isn't UTF-8 text")
    expect run_command("--tiers bad-tiers.csv --out out in/mon.csv")
      == failure(1, "bad-tiers.csv: the first tier must be from a volume of 0")
    expect read_file("out/priced/mon.csv") is none and read_file("out/summary.csv") is none
  })
}

fn cut_off(name: Str) -> CommandResult {
  failure(1, "{name}: it may be cut off, since a batch must end with a line break")
}

const whole_batch = headers.batch + """
  p1,acme,2027-01-04T10:00:00Z,400.00
  p2,acme,2027-01-04T15:00:00Z,1250.00

  """

test "a batch that's cut off is refused, and is priced once it's sent whole" with scenarios {
  lost = each("50.00\n", ":00:00Z,1250.00\n", "\n")
  with_tool(() => {
    write_file("mon.csv", whole_batch.trim_suffix(lost))
    write_file("tue.csv", headers.batch + "p3,acme,2027-01-05T10:00:00Z,100\n")
    expect price_into_out("mon.csv tue.csv") == cut_off("mon.csv")
    expect read_file("out/priced/tue.csv") is none and read_file("out/summary.csv") is none

    write_file("resent.csv", whole_batch)
    expect price_into_out("resent.csv tue.csv") == CommandResult {}
    expect read_file("out/summary.csv") == headers.summary + "acme,2027-01,3,1750.00,51.25\n"
  })
}

test "a cut-off batch is reported before its bad rows, but in its turn by name" with scenarios {
  with_tool(() => {
    bad_rows = headers.batch + "p3,acme,2027-01-05T10:00:00Z,ten\n"
    write_file("fri.csv", bad_rows)
    write_file("mon.csv", whole_batch.trim_end())
    write_file("sat.csv", headers.batch.trim_end())
    write_file("sun.csv", bad_rows + "p4")
    write_file("tue.csv", bad_rows)
    expect price_into_out("sat.csv") == cut_off("sat.csv")
    expect price_into_out("sun.csv") == cut_off("sun.csv")
    expect price_into_out("--workers 2 tue.csv mon.csv") == cut_off("mon.csv")
    expect price_into_out("--workers 2 mon.csv fri.csv")
      == failure(1, "fri.csv: amount: must be a number with at most 2 decimal places, on line 2")
  })
}

test "a batch may end with CRLF, and the table of tiers needs no final line break" with scenarios {
  with_tool(() => {
    write_file("tiers.csv", tier_table.trim_end())
    write_file("mon.csv", whole_batch.replace("\n", "\r\n"))
    write_file("tue.csv", headers.batch)
    expect price_into_out("mon.csv tue.csv") == CommandResult {}
    expect read_file("out/summary.csv") == headers.summary + "acme,2027-01,2,1650.00,48.45\n"
  })
}

fn line_break(name: Str, line: Int) -> CommandResult {
  failure(
    1,
    "{name}: a cell has a line break (LF or CR) in it, or a quote isn't closed, on line {line}",
  )
}

const stray_quotes = """
  payment_id,merchant,cleared_at,amount,note
  p1,acme,2027-01-03T11:00:00Z,800.00,"Big TV
  p2,acme,2027-01-04T15:00:00Z,400.00,screen 40"
  p3,acme,2027-01-04T16:00:00Z,100.00,

  """

test "stray quotes can't swallow a payment or a tier" with scenarios {
  with_tool(() => {
    write_file("notes.csv", stray_quotes)
    write_file("cut.csv", stray_quotes.trim_end())
    expect price_into_out("notes.csv") == line_break("notes.csv", 2)
    expect price_into_out("cut.csv") == cut_off("cut.csv")

    write_file(
      "tiers.csv",
      """
        from_volume,percent,fixed_fee,note
        0,2.9,0.30,"list
        1000,2.5,0.30,silver"
        5000,2.0,0.10,

        """,
    )
    expect price_into_out("in/mon.csv in/tue.csv") == line_break("tiers.csv", 2)
    expect read_file("out/summary.csv") is none
  })
}

test "a batch's cell may have commas and quotes, and an earlier run's may have a line break"
    with scenarios {
  with_tool(() => {
    write_file(
      "mon.csv",
      "payment_id,merchant,cleared_at,amount,note\n"
        + "p9,acme,2027-01-04T16:00:00Z,100.00,\"Big TV, screen 40\"\"\"\n",
    )
    merchant = each("acme", "\"ac\r\nme\"")
    write_file("old/summary.csv", headers.summary + "{merchant},2027-01,1,100.00,3.20\n")
    write_file(
      "old/priced/mon.csv",
      headers.priced + "\"p\n9\",{merchant},2027-01-04T16:00:00Z,100.00,0.00,1,3.20\n",
    )
    expect price_into_out("--since old --allow-removed mon.csv")
      == printed(["added 3.20, corrections -3.20, to bill 0.00"])
  })
}

test "a spreadsheet's blank row is skipped above the header, or with too few cells" with scenarios {
  batch = each(",,,\n" + monday, monday + ",,\n")
  with_tool(() => {
    write_file("mon.csv", batch)
    expect price_into_out("mon.csv") == CommandResult {}
    expect read_file("out/summary.csv") == headers.summary + "acme,2027-01,2,500.00,15.10\n"
  })
}

test "blank rows in the tiers and the batches don't change the bill" with scenarios {
  after_two_nights(() => {
    write_file("tiers.csv", ",,\n{tier_table},,,,\n")
    write_file("mon.csv", ",,,\n{monday},,\n")
    write_file(
      "tue.csv",
      ("\n,\n\"\",\"\"\n" + tuesday.replace("p1,", ",,,,,,\np1,")).replace("\n", "\r\n"),
    )
    expect price_into_out("--since night1 mon.csv tue.csv")
      == printed(["added 25.25, corrections -0.40, to bill 24.85"])
  })
}

test "of two folders given as batches, the first is reported as a folder" with scenarios {
  with_tool(() => {
    write_file("a/mon.csv", monday)
    write_file("b/tue.csv", tuesday)
    expect price_into_out("a/") == failure(1, "a/: it's a folder")
    expect price_into_out("a/ b/") == failure(1, "a/: it's a folder")
  })
}

const folders: [Str] = ["a", "a/", "b/", "b//", "a/.", "b/.", "a/d", "b/d", "a/d/..", "b/d/.."]
const other_nameless_paths: [Str] = ["missing/", "tiers.csv/"]

test "two paths that aren't files are refused as one of them is alone" with scenarios {
  paths = folders + other_nameless_paths
  with_tool(() => {
    write_file("a/d/mon.csv", monday)
    write_file("b/d/tue.csv", tuesday)
    alone = paths.map(path => price_into_out(path))
    for at, folder in folders { expect alone[at] == failure(1, "{folder}: it's a folder") }

    var misreported = List<Text>()
    for one in 0..paths.size {
      for other in one..paths.size {
        arguments = "{paths[other]} {paths[one]}"
        together = price_into_out(arguments)
        if together != alone[one] and together != alone[other] { misreported.push(arguments) }
      }
    }

    expect misreported == []
  })
}

test "a wrong command line exits with 2" with scenarios {
  with_tool(() => {
    expect price_into_out("")
      == failure(2, "too few arguments for BATCH...: expected at least 1 (see --help)")
    expect price_into_out("in/mon.csv --workers 0")
      == failure(2, "--workers must be at least 1 (see --help)")
  })
}

test "two --since options don't bill a month again" with scenarios {
  after_two_nights(() => {
    write_file("feb.csv", february)
    batches = "in/mon.csv in/tue.csv feb.csv"
    expect price_month("2027-01", "--since night2 --out night3-jan {batches}").exit_code == 0
    expect price_month("2027-02", "--out night3-feb feb.csv").exit_code == 0
    expect price_into_out("--since night3-jan --since night3-feb {batches}")
      == failure(2, "--since was given twice (see --help)")
    expect read_file("out/summary.csv") is none
  })
}

test "any option that takes a value is refused if it's given twice" with scenarios {
  values = Map.of_pairs([
    ("--tiers", "tiers.csv"),
    ("--out", "out"),
    ("--workers", "2"),
    ("--month", "2027-01"),
    ("--since", "night1"),
  ])

  after_two_nights(() => {
    once = values.map((name, value) => "{name} {value}").join(" ")
    for name, value in values {
      for again in ["{name} {value}", "{name}={value}"] {
        refused = failure(2, "{name} was given twice (see --help)")
        expect run_command("{once} in/mon.csv {again}") == refused
        expect run_command("{again} {once} in/mon.csv") == refused
      }
    }

    expect read_file("out/summary.csv") is none
    expect run_command("{once} in/mon.csv").exit_code == 0
  })
}

test "--allow-removed may be given twice" with scenarios {
  after_two_nights(() => {
    expect price_into_out("--since night2 --allow-removed in/mon.csv --allow-removed")
      == printed(["added 0.00, corrections -24.85, to bill -24.85"])
  })
}

test "a folder that has files in it is left alone" with scenarios {
  with_tool(() => {
    expect run_command("--tiers tiers.csv --out in in/mon.csv")
      == failure(3, "can't save the output: in: it already exists")
    expect read_file("in/mon.csv") == monday and read_file("in/summary.csv") is none
  })
}

test "an empty folder is filled, but the folder that holds it isn't made" with scenarios {
  with_tool(() => {
    main_host().edit_disk(disk => disk.folders["out"] = true)
    expect main_host().edit_disk(disk => disk.is_folder("out"))
    expect price_into_out("in/mon.csv") == CommandResult {}
    expect read_file("out/summary.csv") == headers.summary + "acme,2027-01,2,500.00,15.10\n"
    expect run_command("--tiers tiers.csv --out missing/out in/mon.csv")
      == failure(3, "can't save the output: missing/out: no such file or folder")
  })
}

test "whatever fails, all of the output is there or none of it" with scenarios {
  with_tool(() => check_all_or_nothing("--tiers tiers.csv --out out in/mon.csv in/tue.csv"))
}

test "two runs into one folder don't mix their files" with scenarios {
  with_tool(
    () => check_concurrent(
      "--tiers tiers.csv --out out in/mon.csv",
      "--tiers tiers.csv --out out in/mon.csv in/tue.csv",
    )
  )
}

// Monday is priced into night1, and then both days are billed into night2.
fn after_two_nights(scene: fn()) {
  with_tool(() => {
    expect run_command("--tiers tiers.csv --out night1 in/mon.csv") == CommandResult {}
    expect run_command("--tiers tiers.csv --since night1 --out night2 in/tue.csv in/mon.csv")
      == printed(["added 25.25, corrections -0.40, to bill 24.85"])
    scene()
  })
}

test "--since adds the corrections and the bill, and changes no other file" with scenarios {
  after_two_nights(() => {
    expect read_file("night2/corrections.csv")
      == headers.corrections + "acme,2027-01,p3,repriced,1,2,3.20,2.80,-0.40\n"
    expect read_file("night2/bill.csv")
      == headers.bill
        + "acme,2027-01,15.10,1,23.50,-0.40,23.10\nbolt,2027-01,0.00,1,1.75,0.00,1.75\n"

    expect price_into_out("in/mon.csv in/tue.csv") == CommandResult {}
    expect read_file("out/corrections.csv") is none and read_file("out/bill.csv") is none
    for name in ["priced/mon.csv", "priced/tue.csv", "summary.csv"] {
      expect read_file("night2/{name}") == read_file("out/{name}")
    }
  })
}

test "the same payments in other files leave nothing to bill" with scenarios {
  after_two_nights(() => {
    write_file(
      "all.csv",
      headers.batch + """
        p1,acme,2027-01-03T12:00:00+01:00,800
        p2,acme,2027-01-04T15:00:00Z,400.00
        p4,bolt,2027-01-05T09:00:00Z,50.00
        p3,acme,2027-01-04T16:00:00Z,100.00

        """,
    )
    expect price_into_out("--since night2 --workers 3 all.csv")
      == printed(["added 0.00, corrections 0.00, to bill 0.00"])
    expect read_file("out/corrections.csv") == headers.corrections
    expect read_file("out/bill.csv")
      == headers.bill + "acme,2027-01,38.20,0,0.00,0.00,0.00\nbolt,2027-01,1.75,0,0.00,0.00,0.00\n"
  })
}

test "a forgotten batch is only credited with --allow-removed" with scenarios {
  after_two_nights(() => {
    expect price_into_out("--since night2 in/mon.csv") == failure(
      1,
      "this run is missing 2 earlier payments, starting with p1 of acme in night2/priced/tue.csv "
        + "(to credit what's missing, give --allow-removed)",
    )
    expect read_file("out/summary.csv") is none

    expect price_into_out("--since night2 --allow-removed in/mon.csv")
      == printed(["added 0.00, corrections -24.85, to bill -24.85"])
    expect read_file("out/corrections.csv") == headers.corrections + """
      acme,2027-01,p1,removed,1,,23.50,0.00,-23.50
      acme,2027-01,p3,repriced,2,1,2.80,3.20,0.40
      bolt,2027-01,p4,removed,1,,1.75,0.00,-1.75

      """
    expect read_file("out/bill.csv")
      == headers.bill
        + "acme,2027-01,38.20,0,0.00,-23.10,-23.10\nbolt,2027-01,1.75,0,0.00,-1.75,-1.75\n"
  })
}

test "a payment that's resent with another month or amount is corrected" with scenarios {
  after_two_nights(() => {
    write_file(
      "resent.csv",
      headers.batch + """
        p1,acme,2026-12-31T23:00:00Z,800.00
        p2,acme,2027-01-04T15:00:00Z,1200.00
        p3,acme,2027-01-04T16:00:00Z,100.00
        p4,bolt,2027-01-05T09:00:00Z,50.00

        """,
    )
    expect price_into_out("--since night2 resent.csv")
      == printed(["added 23.50, corrections -0.30, to bill 23.20"])
    expect read_file("out/corrections.csv") == headers.corrections + """
      acme,2027-01,p1,moved,1,,23.50,0.00,-23.50
      acme,2027-01,p2,amended,1,1,11.90,35.10,23.20

      """
    expect read_file("out/bill.csv") == headers.bill + """
      acme,2026-12,0.00,1,23.50,0.00,23.50
      acme,2027-01,38.20,0,0.00,-0.30,-0.30
      bolt,2027-01,1.75,0,0.00,0.00,0.00

      """
  })
}

test "earlier fees are taken as written when the table of tiers is corrected" with scenarios {
  after_two_nights(() => {
    write_file("tiers.csv", tier_table.replace("2.9", "2.8"))
    expect price_into_out("--since night2 in/mon.csv in/tue.csv")
      == printed(["added 0.00, corrections -1.25, to bill -1.25"])
  })
}

test "a bad batch is reported first, then a damaged earlier run, then what's missing"
    with scenarios {
  after_two_nights(() => {
    write_file("old/priced/mon.csv", read_file("night2/priced/mon.csv") else panic("it was saved"))
    write_file("old/summary.csv", read_file("night2/summary.csv") else panic("it was saved"))
    write_file("cut.csv", tuesday.trim_end())
    damaged = failure(1, "old/summary.csv: the summary doesn't match the priced files' rows")
    expect price_into_out("--since old cut.csv") == cut_off("cut.csv")
    expect price_into_out("--since old in/tue.csv") == damaged
    expect price_into_out("--since old --allow-removed in/mon.csv in/tue.csv") == damaged
    expect price_into_out("--since night0 in/mon.csv")
      == failure(1, "night0/summary.csv: no such file or folder")
    expect read_file("out/summary.csv") is none
  })
}

test "--allow-removed without --since is a wrong command line" with scenarios {
  with_tool(() => {
    expect price_into_out("--allow-removed in/mon.csv")
      == failure(2, "--allow-removed needs --since (see --help)")
  })
}

test "nothing is saved in the earlier run's folder, and no total is printed unsaved"
    with scenarios {
  after_two_nights(() => {
    for out in ["night1", "night1/next", "night1/priced/next", "in/../night1/next"] {
      expect run_command("--tiers tiers.csv --since night1 --out {out} in/mon.csv")
        == failure(3, "can't save the output: {out}: it's in the earlier run's folder")
      expect read_file("{out}/bill.csv") is none
    }

    expect run_command("--tiers tiers.csv --since night1 --out night2 in/mon.csv")
      == failure(3, "can't save the output: night2: it already exists")
  })
}

test "whatever fails, the bill is saved with the rest of the output or not at all" with scenarios {
  // This tries a fault at each file operation, and --since adds many of those. With --thorough, a
  // slow machine could take longer than the usual limit.
  set_time_limit(120s)
  after_two_nights(
    () => check_all_or_nothing("--tiers tiers.csv --since night1 --out out in/mon.csv in/tue.csv")
  )
}

// This is example/feb.csv, whose first payment is a late one.
const february = headers.batch + """
  p5,acme,2027-01-31T22:00:00Z,200.00
  p6,acme,2027-02-01T09:00:00Z,300.00

  """

const january = headers.batch + """
  j1,acme,2027-01-30T10:00:00Z,900.00
  j2,acme,2027-01-31T20:00:00Z,200.00
  j3,acme,2027-01-31T22:00:00Z,100.00

  """

// In UTC, j4 cleared in January, f2 in February and d1 in December.
const first_of_february = headers.batch + """
  f1,acme,2027-02-01T09:00:00Z,1000.00
  j4,acme,2027-02-01T00:30:00+01:00,40.00
  f2,bolt,2027-01-31T23:30:00-01:00,50.00
  j0,acme,2027-01-29T08:00:00Z,100.00
  d1,bolt,2026-12-31T23:59:60Z,10.00

  """

fn at_the_turn_of_the_month(scene: fn()) {
  with_tool(() => {
    write_file("jan.csv", january)
    write_file("feb1.csv", first_of_february)
    write_file("feb2.csv", headers.batch + "f3,acme,2027-02-02T09:00:00Z,200.00\n")
    scene()
  })
}

fn price_month(month: Str, arguments: Str) -> CommandResult {
  run_command("--tiers tiers.csv --month {month} {arguments}")
}

fn printed(lines: [Str]) -> CommandResult { CommandResult { stdout: lines.join("\n") + "\n" } }

test "--month prices one month, and says what it left out" with scenarios {
  at_the_turn_of_the_month(() => {
    expect price_month("2027-02", "--out out jan.csv feb1.csv")
      == printed(["left out 1 from 2026-12", "left out 5 from 2027-01"])
    expect read_file("out/priced/jan.csv") == headers.priced
    expect read_file("out/priced/feb1.csv") == headers.priced + """
      f1,acme,2027-02-01T09:00:00Z,1000.00,0.00,1,29.30
      f2,bolt,2027-02-01T00:30:00Z,50.00,0.00,1,1.75

      """
    expect read_file("out/summary.csv")
      == headers.summary + "acme,2027-02,1,1000.00,29.30\nbolt,2027-02,1,50.00,1.75\n"
  })
}

test "a month with no payments saves just headers" with scenarios {
  at_the_turn_of_the_month(() => {
    expect price_month(each("2028-02", "0000-01", "9999-12"), "--out out feb2.csv feb1.csv jan.csv")
      == printed(["left out 1 from 2026-12", "left out 5 from 2027-01", "left out 3 from 2027-02"])
    expect read_file("out/summary.csv") == headers.summary
    for name in ["jan.csv", "feb1.csv", "feb2.csv"] {
      expect read_file("out/priced/{name}") == headers.priced
    }
  })
}

test "late payments are billed against their own month's last run" with scenarios {
  at_the_turn_of_the_month(() => {
    expect price_month("2027-01", "--out january1 jan.csv") == CommandResult {}
    expect price_month("2027-01", "--since january1 --out january2 feb1.csv jan.csv") == printed([
      "left out 1 from 2026-12",
      "left out 2 from 2027-02",
      "added 4.50, corrections -0.80, to bill 3.70",
    ])
    expect read_file("january2/priced/feb1.csv") == headers.priced + """
      j4,acme,2027-01-31T23:30:00Z,40.00,1300.00,2,1.30
      j0,acme,2027-01-29T08:00:00Z,100.00,0.00,1,3.20

      """
    expect read_file("january2/bill.csv") == headers.bill + "acme,2027-01,35.30,2,4.50,-0.80,3.70\n"
  })
}

test "a month's nightly bills need only the batches that have its payments" with scenarios {
  at_the_turn_of_the_month(() => {
    expect price_month("2027-02", "--out february1 jan.csv feb1.csv").exit_code == 0
    expect price_month("2027-02", "--since february1 --out february2 feb1.csv feb2.csv")
      == printed([
        "left out 1 from 2026-12",
        "left out 2 from 2027-01",
        "added 5.30, corrections 0.00, to bill 5.30",
      ])
    expect price_month("2027-02", "--since february2 --out february3 feb1.csv") == failure(
      1,
      "this run is missing 1 earlier payment, starting with f3 of acme in "
        + "february2/priced/feb2.csv (to credit what's missing, give --allow-removed)",
    )
  })
}

test "a payment that's resent into another month is only credited with --allow-removed"
    with scenarios {
  at_the_turn_of_the_month(() => {
    expect price_month("2027-01", "--out january1 jan.csv") == CommandResult {}
    write_file("jan.csv", january.replace("2027-01-31T22", "2027-02-01T22"))
    expect price_month("2027-01", "--since january1 --out out jan.csv") == failure(
      1,
      "this run is missing 1 earlier payment, starting with j3 of acme in january1/priced/jan.csv "
        + "(to credit what's missing, give --allow-removed)",
    )
    expect price_month("2027-01", "--since january1 --allow-removed --out out jan.csv")
      == printed(["left out 1 from 2027-02", "added 0.00, corrections -2.80, to bill -2.80"])
    expect read_file("out/corrections.csv")
      == headers.corrections + "acme,2027-01,j3,removed,2,,2.80,0.00,-2.80\n"
  })
}

fn other_month(month: Str, folder: Str, chosen: Str) -> CommandResult {
  failure(
    1,
    "{folder}: the earlier run has payments from {month}, "
      + "so a run for just {chosen} can't be billed against it",
  )
}

test "--month refuses an earlier run that has another month, even with --allow-removed"
    with scenarios {
  flag = each("--allow-removed", "")
  with_tool(() => {
    write_file("feb.csv", february)
    batches = "in/mon.csv in/tue.csv feb.csv"
    expect run_command("--tiers tiers.csv --out all {batches}") == CommandResult {}
    expect price_month("2027-02", "--since all {flag} --out out {batches}")
      == other_month("2027-01", "all", "2027-02")
    expect price_month("2027-01", "--since all {flag} --out out {batches}")
      == other_month("2027-02", "all", "2027-01")
    expect read_file("out/summary.csv") is none
  })
}

test "the oldest other month is reported, after any damage and before what's missing"
    with scenarios {
  at_the_turn_of_the_month(() => {
    expect run_command("--tiers tiers.csv --out all feb1.csv jan.csv") == CommandResult {}
    expect price_month("2027-02", "--since all --out out feb2.csv")
      == other_month("2026-12", "all", "2027-02")
    expect price_month("2026-12", "--since all --out out feb2.csv")
      == other_month("2027-01", "all", "2026-12")

    write_file("all/summary.csv", headers.summary)
    expect price_month("2027-02", "--since all --out out feb2.csv")
      == failure(1, "all/summary.csv: the summary doesn't match the priced files' rows")
  })
}

test "an earlier run with no payments suits any month" with scenarios {
  at_the_turn_of_the_month(() => {
    expect price_month("2027-03", "--out empty jan.csv") == printed(["left out 3 from 2027-01"])
    expect price_month("2027-01", "--since empty --out out jan.csv")
      == printed(["added 35.30, corrections 0.00, to bill 35.30"])
  })
}

test "a fault in another month still refuses the run, and no count is printed" with scenarios {
  at_the_turn_of_the_month(() => {
    write_file(
      "bad.csv",
      headers.batch + "f4,acme,2027-02-03T09:00:00Z,20.00\nj5,acme,2027-01-31T09:00:00Z,-20.00\n",
    )
    write_file("cut.csv", january.trim_end())
    write_file("resent.csv", january)
    expect price_month("2027-02", "--out out feb1.csv bad.csv")
      == failure(1, "bad.csv: amount: must be at least 0, on line 3")
    expect price_month("2027-02", "--out out feb1.csv cut.csv") == cut_off("cut.csv")
    expect price_month("2027-02", "--out out feb1.csv jan.csv resent.csv")
      == failure(1, "payment j1 of acme appears more than once, in jan.csv, resent.csv")
    expect read_file("out/summary.csv") is none
    expect price_month("2027-02", "--out in feb1.csv")
      == failure(3, "can't save the output: in: it already exists")
  })
}

const wrong_months: [Str] = [
  "2027-13", "2027-00", "2027-1", "27-01", "202701", "2027/01", "2027-01-01", "02027-01", "+027-01",
  "-027-01", "2027-+1", "2027- 1", " 2027-01", "2027-01 ", "2027-01\n", "２０２７-01", "",
]

test "a month that isn't YYYY-MM is a wrong command line" with scenarios {
  with_tool(() => {
    for month in wrong_months {
      expect price_month(shlex.quote(month), "--out out in/mon.csv")
        == failure(2, "--month must be a year and month, such as 2026-01 (see --help)")
    }
  })
}

// The run is paused before each of its file operations in turn, and the file is rewritten then.
// test/replaced.py does it in the middle of a real read.
test "a batch or a table that changes during a run is priced as one version, or refused"
    with scenarios {
  (path, before, after, new_totals) = each(
    ("in/mon.csv", monday, monday.replace("00.00", "01.00"), "2,502.00,15.16"),
    ("in/mon.csv", monday, monday.replace("00.00", "0"), "2,50.00,2.05"),
    ("in/mon.csv", monday, monday + "p5,acme,2027-01-05T10:00:00Z,100\n", "3,600.00,18.30"),
    ("tiers.csv", tier_table, tier_table.replace("2.9", "2.8"), "2,500.00,14.60"),
    ("tiers.csv", tier_table, tier_table.replace("0.30", "1.300"), "2,500.00,17.10"),
  )

  with_tool(() => {
    var outcomes = List<Text>(), operation = 0
    loop {
      operation += 1
      write_file(path, before)
      (run, rewrite) = sim.pause_at_file_operation(
        operation,
        1m,
        () => run_command("--tiers tiers.csv --out out{operation} in/mon.csv"),
        _ => write_file(path, after),
      )

      if rewrite is none { break }
      if read_file("out{operation}/summary.csv") is some(summary) {
        expect run == CommandResult {}
        outcomes.push(summary.trim_prefix("{headers.summary}acme,2027-01,").trim_end())
      } else {
        expect run == failure(1, "{path}: it changed while it was being read")
        outcomes.push("refused")
      }
    }

    outcomes.dedup()
    expect outcomes == [new_totals, "refused", "2,500.00,15.10"]
  })
}

fn write_empty_earlier_run() {
  write_file("old/summary.csv", headers.summary)
  write_file("old/priced/none.csv", headers.priced)
}

test "a tie across batches goes by id as text, and a payment of 0.00 pays the fixed part"
    with scenarios {
  with_tool(() => {
    write_empty_earlier_run()
    write_file(
      "a.csv",
      headers.batch + "9,acme,2027-01-05T10:00:00Z,100.20\n9,bolt,2027-01-05T10:00:00Z,0.00\n",
    )
    write_file("b.csv", headers.batch + "10,acme,2027-01-05T11:00:00+01:00,1000.00\n")
    expect price_into_out("--since old a.csv b.csv")
      == printed(["added 32.41, corrections 0.00, to bill 32.41"])
    expect read_file("out/summary.csv")
      == headers.summary + "acme,2027-01,2,1100.20,32.11\nbolt,2027-01,1,0.00,0.30\n"

    expect run_command("--tiers tiers.csv --since out --out out/next a.csv b.csv")
      == failure(3, "can't save the output: out/next: it's in the earlier run's folder")
    expect read_file("out/next/summary.csv") is none
  })
}

test "a spreadsheet's export is priced, with its unnamed columns and loose amounts" with scenarios {
  with_tool(() => {
    write_empty_earlier_run()
    write_file(
      "sheet.csv",
      "\u{feff},,,,,\r\namount,cleared_at,merchant,payment_id,,\r\n"
        + "1.250,2027-01-04T10:00:00Z,acme,p1,,\r\n +5. ,2027-01-04T11:00:00Z,acme,p2,,\r\n",
    )
    expect price_into_out("--since old sheet.csv")
      == printed(["added 0.79, corrections 0.00, to bill 0.79"])
    expect read_file("out/summary.csv") == headers.summary + "acme,2027-01,2,6.25,0.79\n"
  })
}

test "a payment that's in two months is refused, though --month would price just one"
    with scenarios {
  with_tool(() => {
    write_file("jan.csv", headers.batch + "p1,acme,2027-01-31T23:00:00Z,100.00\n")
    write_file("feb.csv", headers.batch + "p1,acme,2027-02-01T01:00:00Z,100.00\n")
    expect price_month("2027-02", "--out out jan.csv feb.csv")
      == failure(1, "payment p1 of acme appears more than once, in feb.csv, jan.csv")
    expect read_file("out/summary.csv") is none
  })
}

test "an earlier run that has a payment twice is refused, though its summary adds up"
    with scenarios {
  with_tool(() => {
    row = "p1,acme,2027-01-03T11:00:00Z,800.00"
    write_file("mon.csv", "{headers.batch}{row}\n")
    write_file("old/summary.csv", headers.summary + "acme,2027-01,2,1600.00,47.00\n")
    write_file("old/priced/a.csv", "{headers.priced}{row},0.00,1,23.50\n")
    write_file("old/priced/b.csv", "{headers.priced}{row},0.00,1,23.50\n")
    expect price_into_out("--since old mon.csv") == failure(
      1,
      "payment p1 of acme appears more than once, in old/priced/a.csv, old/priced/b.csv",
    )
    expect read_file("out/summary.csv") is none
  })
}

test "two batches with one name, a missing column or a rising fee refuses the run" with scenarios {
  with_tool(() => {
    write_file("east/mon.csv", headers.batch + "p1,acme,2027-01-03T11:00:00Z,800.00\n")
    write_file("west/mon.csv", headers.batch + "p4,bolt,2027-01-05T09:00:00Z,50.00\n")
    expect price_into_out("east/mon.csv west/mon.csv")
      == failure(1, "two batches are named mon.csv")

    write_file("mon.csv", ",,\n\npayment_id,merchant,amount\np1,acme,800.00\n")
    expect price_into_out("mon.csv")
      == failure(1, "mon.csv: cleared_at: there's no column with this name, on line 3")

    write_file("tiers.csv", headers.tiers + "0,2.9,0.30\n1000,2.5,0.31\n")
    expect price_into_out("east/mon.csv") == failure(
      1,
      "tiers.csv: a tier can't have a higher percent or fixed fee than the one before",
    )
    expect read_file("out/summary.csv") is none
  })
}
