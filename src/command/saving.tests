// Where the command saves its output, and that it saves all of it or none.
import server/scenarios {
  CommandResult, check_all_or_nothing, check_concurrent, main_host, read_file, run_command,
}
import ../headers
import ../main { after_two_nights, failure, monday, price_into_out, with_tool }

test "an empty folder is filled, but the folder that holds it isn't made" with scenarios {
  with_tool(() => {
    main_host().edit_disk(disk => disk.folders["out"] = true)
    expect main_host().edit_disk(disk => disk.is_folder("out"))
    expect price_into_out("in/mon.csv") == CommandResult {}
    expect read_file("out/summary.csv") == headers.summary + "acme,2027-01,2,500.00,15.10\n"
    expect run_command("--tiers tiers.csv --out missing/out in/mon.csv")
      == failure(3, "can't save the output: missing/out: no such file or folder")
  })
}

test "a folder that has files in it is left alone" with scenarios {
  with_tool(() => {
    expect run_command("--tiers tiers.csv --out in in/mon.csv")
      == failure(3, "can't save the output: in: it already exists")
    expect read_file("in/mon.csv") == monday and read_file("in/summary.csv") is none
  })
}

test "nothing is saved in the earlier run's folder, and no total is printed unsaved"
    with scenarios {
  after_two_nights(() => {
    for out in ["night1", "night1/next", "night1/priced/next", "in/../night1/next"] {
      expect run_command("--tiers tiers.csv --since night1 --out {out} in/mon.csv")
        == failure(3, "can't save the output: {out}: it's in the earlier run's folder")
      expect read_file("{out}/bill.csv") is none
    }

    expect run_command("--tiers tiers.csv --since night1 --out night2 in/mon.csv")
      == failure(3, "can't save the output: night2: it already exists")
  })
}

test "whatever fails, all of the output is there or none of it" with scenarios {
  with_tool(() => check_all_or_nothing("--tiers tiers.csv --out out in/mon.csv in/tue.csv"))
}

test "whatever fails, the bill is saved with the rest of the output or not at all" with scenarios {
  // This tries a fault at each file operation, and --since adds many of those. With --thorough, a
  // slow machine could take longer than the usual limit.
  set_time_limit(120s)
  after_two_nights(
    () => check_all_or_nothing("--tiers tiers.csv --since night1 --out out in/mon.csv in/tue.csv")
  )
}

test "two runs into one folder don't mix their files" with scenarios {
  with_tool(
    () => check_concurrent(
      "--tiers tiers.csv --out out in/mon.csv",
      "--tiers tiers.csv --out out in/mon.csv in/tue.csv",
    )
  )
}
