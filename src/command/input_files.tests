// Which batches and tables of tiers the command accepts, and how it refuses the others.
import sim
import server/scenarios { CommandResult, read_file, run_command, write_file }
import ../headers
import ../main {
  after_two_nights, cut_off, failure, monday, price_into_out, printed, tier_table, tuesday,
  with_tool, write_empty_earlier_run,
}

const whole_batch = headers.batch + """
  p1,acme,2027-01-04T10:00:00Z,400.00
  p2,acme,2027-01-04T15:00:00Z,1250.00

  """

const stray_quotes = """
  payment_id,merchant,cleared_at,amount,note
  p1,acme,2027-01-03T11:00:00Z,800.00,"Big TV
  p2,acme,2027-01-04T15:00:00Z,400.00,screen 40"
  p3,acme,2027-01-04T16:00:00Z,100.00,

  """

const folders: [Str] = ["a", "a/", "b/", "b//", "a/.", "b/.", "a/d", "b/d", "a/d/..", "b/d/.."]
const other_nameless_paths: [Str] = ["missing/", "tiers.csv/"]

fn line_break(name: Str, line: Int) -> CommandResult {
  failure(
    1,
    "{name}: a cell has a line break (LF or CR) in it, or a quote isn't closed, on line {line}",
  )
}

test "a batch may end with CRLF, and the table of tiers needs no final line break" with scenarios {
  with_tool(() => {
    write_file("tiers.csv", tier_table.trim_end())
    write_file("mon.csv", whole_batch.replace("\n", "\r\n"))
    write_file("tue.csv", headers.batch)
    expect price_into_out("mon.csv tue.csv") == CommandResult {}
    expect read_file("out/summary.csv") == headers.summary + "acme,2027-01,2,1650.00,48.45\n"
  })
}

test "a spreadsheet's export is priced, with its unnamed columns and loose amounts" with scenarios {
  with_tool(() => {
    write_empty_earlier_run()
    write_file(
      "sheet.csv",
      "\u{feff},,,,,\r\namount,cleared_at,merchant,payment_id,,\r\n"
        + "1.250,2027-01-04T10:00:00Z,acme,p1,,\r\n +5. ,2027-01-04T11:00:00Z,acme,p2,,\r\n",
    )
    expect price_into_out("--since old sheet.csv")
      == printed(["added 0.79, corrections 0.00, to bill 0.79"])
    expect read_file("out/summary.csv") == headers.summary + "acme,2027-01,2,6.25,0.79\n"
  })
}

test "a spreadsheet's blank row is skipped above the header, or with too few cells" with scenarios {
  batch = each(",,,\n" + monday, monday + ",,\n")
  with_tool(() => {
    write_file("mon.csv", batch)
    expect price_into_out("mon.csv") == CommandResult {}
    expect read_file("out/summary.csv") == headers.summary + "acme,2027-01,2,500.00,15.10\n"
  })
}

test "blank rows in the tiers and the batches don't change the bill" with scenarios {
  after_two_nights(() => {
    write_file("tiers.csv", ",,\n{tier_table},,,,\n")
    write_file("mon.csv", ",,,\n{monday},,\n")
    write_file(
      "tue.csv",
      ("\n,\n\"\",\"\"\n" + tuesday.replace("p1,", ",,,,,,\np1,")).replace("\n", "\r\n"),
    )
    expect price_into_out("--since night1 mon.csv tue.csv")
      == printed(["added 25.25, corrections -0.40, to bill 24.85"])
  })
}

test "a batch's cell may have commas and quotes, and an earlier run's may have a line break"
    with scenarios {
  with_tool(() => {
    write_file(
      "mon.csv",
      "payment_id,merchant,cleared_at,amount,note\n"
        + "p9,acme,2027-01-04T16:00:00Z,100.00,\"Big TV, screen 40\"\"\"\n",
    )
    merchant = each("acme", "\"ac\r\nme\"")
    write_file("old/summary.csv", headers.summary + "{merchant},2027-01,1,100.00,3.20\n")
    write_file(
      "old/priced/mon.csv",
      headers.priced + "\"p\n9\",{merchant},2027-01-04T16:00:00Z,100.00,0.00,1,3.20\n",
    )
    expect price_into_out("--since old --allow-removed mon.csv")
      == printed(["added 3.20, corrections -3.20, to bill 0.00"])
  })
}

test "bad input exits with 1, and nothing is written" with scenarios {
  with_tool(() => {
    write_file("resent.csv", monday)
    write_file("mon.csv", tuesday)
    write_file("latin1.csv", [0xe9])
    write_file("bad-tiers.csv", headers.tiers + "10,1,0\n")
    expect price_into_out("in/mon.csv resent.csv")
      == failure(1, "payment p2 of acme appears more than once, in mon.csv, resent.csv")
    expect price_into_out("in/mon.csv mon.csv") == failure(1, "two batches are named mon.csv")
    expect price_into_out("in/mon.csv in/wed.csv")
      == failure(1, "in/wed.csv: no such file or folder")
    expect price_into_out("in/mon.csv latin1.csv") == failure(1, "latin1.csv: it isn't UTF-8 text")
    expect run_command("--tiers bad-tiers.csv --out out in/mon.csv")
      == failure(1, "bad-tiers.csv: the first tier must be from a volume of 0")
    expect read_file("out/priced/mon.csv") is none and read_file("out/summary.csv") is none
  })
}

test "two batches with one name, a missing column or a rising fee refuses the run" with scenarios {
  with_tool(() => {
    write_file("east/mon.csv", headers.batch + "p1,acme,2027-01-03T11:00:00Z,800.00\n")
    write_file("west/mon.csv", headers.batch + "p4,bolt,2027-01-05T09:00:00Z,50.00\n")
    expect price_into_out("east/mon.csv west/mon.csv")
      == failure(1, "two batches are named mon.csv")

    write_file("mon.csv", ",,\n\npayment_id,merchant,amount\np1,acme,800.00\n")
    expect price_into_out("mon.csv")
      == failure(1, "mon.csv: cleared_at: there's no column with this name, on line 3")

    write_file("tiers.csv", headers.tiers + "0,2.9,0.30\n1000,2.5,0.31\n")
    expect price_into_out("east/mon.csv") == failure(
      1,
      "tiers.csv: a tier can't have a higher percent or fixed fee than the one before",
    )
    expect read_file("out/summary.csv") is none
  })
}

test "a batch that's cut off is refused, and is priced once it's sent whole" with scenarios {
  lost = each("50.00\n", ":00:00Z,1250.00\n", "\n")
  with_tool(() => {
    write_file("mon.csv", whole_batch.trim_suffix(lost))
    write_file("tue.csv", headers.batch + "p3,acme,2027-01-05T10:00:00Z,100\n")
    expect price_into_out("mon.csv tue.csv") == cut_off("mon.csv")
    expect read_file("out/priced/tue.csv") is none and read_file("out/summary.csv") is none

    write_file("resent.csv", whole_batch)
    expect price_into_out("resent.csv tue.csv") == CommandResult {}
    expect read_file("out/summary.csv") == headers.summary + "acme,2027-01,3,1750.00,51.25\n"
  })
}

test "a cut-off batch is reported before its bad rows, but in its turn by name" with scenarios {
  with_tool(() => {
    bad_rows = headers.batch + "p3,acme,2027-01-05T10:00:00Z,ten\n"
    write_file("fri.csv", bad_rows)
    write_file("mon.csv", whole_batch.trim_end())
    write_file("sat.csv", headers.batch.trim_end())
    write_file("sun.csv", bad_rows + "p4")
    write_file("tue.csv", bad_rows)
    expect price_into_out("sat.csv") == cut_off("sat.csv")
    expect price_into_out("sun.csv") == cut_off("sun.csv")
    expect price_into_out("--workers 2 tue.csv mon.csv") == cut_off("mon.csv")
    expect price_into_out("--workers 2 mon.csv fri.csv")
      == failure(1, "fri.csv: amount: must be a number with at most 2 decimal places, on line 2")
  })
}

test "stray quotes can't swallow a payment or a tier" with scenarios {
  with_tool(() => {
    write_file("notes.csv", stray_quotes)
    write_file("cut.csv", stray_quotes.trim_end())
    expect price_into_out("notes.csv") == line_break("notes.csv", 2)
    expect price_into_out("cut.csv") == cut_off("cut.csv")

    write_file(
      "tiers.csv",
      """
        from_volume,percent,fixed_fee,note
        0,2.9,0.30,"list
        1000,2.5,0.30,silver"
        5000,2.0,0.10,

        """,
    )
    expect price_into_out("in/mon.csv in/tue.csv") == line_break("tiers.csv", 2)
    expect read_file("out/summary.csv") is none
  })
}

test "of two folders given as batches, the first is reported as a folder" with scenarios {
  with_tool(() => {
    write_file("a/mon.csv", monday)
    write_file("b/tue.csv", tuesday)
    expect price_into_out("a/") == failure(1, "a/: it's a folder")
    expect price_into_out("a/ b/") == failure(1, "a/: it's a folder")
  })
}

test "two paths that aren't files are refused as one of them is alone" with scenarios {
  paths = folders + other_nameless_paths
  with_tool(() => {
    write_file("a/d/mon.csv", monday)
    write_file("b/d/tue.csv", tuesday)
    alone = paths.map(path => price_into_out(path))
    for at, folder in folders { expect alone[at] == failure(1, "{folder}: it's a folder") }

    var misreported = List<Text>()
    for one in 0..paths.size {
      for other in one..paths.size {
        arguments = "{paths[other]} {paths[one]}"
        together = price_into_out(arguments)
        if together != alone[one] and together != alone[other] { misreported.push(arguments) }
      }
    }

    expect misreported == []
  })
}

// The run is paused before each of its file operations in turn, and the file is rewritten then.
// test/replaced.py does it in the middle of a real read.
test "a batch or a table that changes during a run is priced as one version, or refused"
    with scenarios {
  (path, before, after, new_totals) = each(
    ("in/mon.csv", monday, monday.replace("00.00", "01.00"), "2,502.00,15.16"),
    ("in/mon.csv", monday, monday.replace("00.00", "0"), "2,50.00,2.05"),
    ("in/mon.csv", monday, monday + "p5,acme,2027-01-05T10:00:00Z,100\n", "3,600.00,18.30"),
    ("tiers.csv", tier_table, tier_table.replace("2.9", "2.8"), "2,500.00,14.60"),
    ("tiers.csv", tier_table, tier_table.replace("0.30", "1.300"), "2,500.00,17.10"),
  )

  with_tool(() => {
    var outcomes = List<Text>(), operation = 0
    loop {
      operation += 1
      write_file(path, before)
      (run, rewrite) = sim.pause_at_file_operation(
        operation,
        1m,
        () => run_command("--tiers tiers.csv --out out{operation} in/mon.csv"),
        _ => write_file(path, after),
      )

      if rewrite is none { break }
      if read_file("out{operation}/summary.csv") is some(summary) {
        expect run == CommandResult {}
        outcomes.push(summary.trim_prefix("{headers.summary}acme,2027-01,").trim_end())
      } else {
        expect run == failure(1, "{path}: it changed while it was being read")
        outcomes.push("refused")
      }
    }

    outcomes.dedup()
    expect outcomes == [new_totals, "refused", "2,500.00,15.10"]
  })
}
