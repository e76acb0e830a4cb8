// These tests run the real main on a simulated machine. This file has the helpers that they share,
// and the tests of the main job. The others are in command/, by subject.
import shlex
import server/scenarios { CommandResult, read_file, run_command, write_file }
import ./headers

pub const tier_table = headers.tiers + """
  0,2.9,0.30
  1000,2.5,0.30
  5000,2.0,0.10

  """

pub const monday = headers.batch + """
  p3,acme,2027-01-04T16:00:00Z,100.00
  p2,acme,2027-01-04T15:00:00Z,400.00

  """

// p1 arrives last, though it cleared first.
pub const tuesday = headers.batch + """
  p4,bolt,2027-01-05T09:00:00Z,50.00
  p1,acme,2027-01-03T11:00:00Z,800.00

  """

// This is example/feb.csv, whose first payment is a late one.
pub const february = headers.batch + """
  p5,acme,2027-01-31T22:00:00Z,200.00
  p6,acme,2027-02-01T09:00:00Z,300.00

  """

pub fn with_tool(scene: fn()) {
  scenarios.run(
    main,
    autostart: false,
    files: [("tiers.csv", tier_table), ("in/mon.csv", monday), ("in/tue.csv", tuesday)],
    scene,
  )
}

// Monday is priced into night1, and then both days are billed into night2.
pub fn after_two_nights(scene: fn()) {
  with_tool(() => {
    expect run_command("--tiers tiers.csv --out night1 in/mon.csv") == CommandResult {}
    expect run_command("--tiers tiers.csv --since night1 --out night2 in/tue.csv in/mon.csv")
      == printed(["added 25.25, corrections -0.40, to bill 24.85"])
    scene()
  })
}

pub fn write_empty_earlier_run() {
  write_file("old/summary.csv", headers.summary)
  write_file("old/priced/none.csv", headers.priced)
}

pub fn price_into_out(arguments: Str) -> CommandResult {
  run_command("--tiers tiers.csv --out out {arguments}")
}

pub fn price_month(month: Str, arguments: Str) -> CommandResult {
  run_command("--tiers tiers.csv --month {month} {arguments}")
}

pub fn printed(lines: [Str]) -> CommandResult { CommandResult { stdout: lines.join("\n") + "\n" } }

pub fn failure(exit_code: Int, message: Str) -> CommandResult {
  CommandResult { exit_code, stderr: "tier-pricer: {message}\n" }
}

pub fn cut_off(name: Str) -> CommandResult {
  failure(1, "{name}: it may be cut off, since a batch must end with a line break")
}

test "it writes a priced file for each batch, and the summary" with scenarios {
  arguments = each(
    "in/mon.csv in/tue.csv",
    "in/tue.csv in/mon.csv --workers 1",
    "in/tue.csv in/mon.csv --workers 9223372036854775807",
  )

  with_tool(() => {
    expect price_into_out(arguments) == CommandResult {}
    expect read_file("out/priced/mon.csv") == headers.priced + """
      p3,acme,2027-01-04T16:00:00Z,100.00,1200.00,2,2.80
      p2,acme,2027-01-04T15:00:00Z,400.00,800.00,1,11.90

      """
    expect read_file("out/priced/tue.csv") == headers.priced + """
      p4,bolt,2027-01-05T09:00:00Z,50.00,0.00,1,1.75
      p1,acme,2027-01-03T11:00:00Z,800.00,0.00,1,23.50

      """
    expect read_file("out/summary.csv") == headers.summary + """
      acme,2027-01,3,1300.00,38.20
      bolt,2027-01,1,50.00,1.75

      """
  })
}

test "a tie across batches goes by id as text, and a payment of 0.00 pays the fixed part"
    with scenarios {
  with_tool(() => {
    write_empty_earlier_run()
    write_file(
      "a.csv",
      headers.batch + "9,acme,2027-01-05T10:00:00Z,100.20\n9,bolt,2027-01-05T10:00:00Z,0.00\n",
    )
    write_file("b.csv", headers.batch + "10,acme,2027-01-05T11:00:00+01:00,1000.00\n")
    expect price_into_out("--since old a.csv b.csv")
      == printed(["added 32.41, corrections 0.00, to bill 32.41"])
    expect read_file("out/summary.csv")
      == headers.summary + "acme,2027-01,2,1100.20,32.11\nbolt,2027-01,1,0.00,0.30\n"

    expect run_command("--tiers tiers.csv --since out --out out/next a.csv b.csv")
      == failure(3, "can't save the output: out/next: it's in the earlier run's folder")
    expect read_file("out/next/summary.csv") is none
  })
}

test "a payment in a leap second is billed in the month that it cleared in" with scenarios {
  with_tool(() => {
    write_file(
      "leap.csv",
      headers.batch + """
        p1,acme,2016-12-30T10:00:00Z,1000.00
        p2,acme,2016-12-31T23:59:60Z,100.00
        p3,acme,2017-01-01T00:00:00Z,100.00

        """,
    )
    expect price_into_out("leap.csv") == CommandResult {}
    expect read_file("out/priced/leap.csv") == headers.priced + """
      p1,acme,2016-12-30T10:00:00Z,1000.00,0.00,1,29.30
      p2,acme,2016-12-31T23:59:59.999999999Z,100.00,1000.00,2,2.80
      p3,acme,2017-01-01T00:00:00Z,100.00,0.00,1,3.20

      """
    expect read_file("out/summary.csv") == headers.summary + """
      acme,2016-12,2,1100.00,32.10
      acme,2017-01,1,100.00,3.20

      """
  })
}

test "an empty batch gets a priced file, even if it's named like the summary" with scenarios {
  with_tool(() => {
    write_file("summary.csv", headers.batch)
    expect price_into_out("summary.csv") == CommandResult {}
    expect read_file("out/priced/summary.csv") == headers.priced
    expect read_file("out/summary.csv") == headers.summary
  })
}

// A script with Windows line endings leaves a CR at the end of the names that it makes.
test "a batch whose name ends in a CR is priced" with scenarios {
  with_tool(() => {
    write_file("mon.csv\r", monday)
    expect price_into_out("'mon.csv\r'") == CommandResult {}
    expect read_file("out/priced/mon.csv\r") is not none
  })
}

test "a priced file has its batch's name, whatever character is in it" with scenarios {
  // No file's name has a NUL or a slash.
  codes = List.filled_by(255, at => at + 1) + [0x2028, 0x202e, 0xfeff, 0x1f600]
  chars = codes.filter_map(code => Char.of(u32(code))).filter(char => char != '/')
  names = chars.map(char => "{char}batch{char}")
  with_tool(() => {
    for at, name in names {
      row = "{at},acme,2027-01-05T10:00:00Z,0"
      write_file("in/{name}", headers.batch + "{row}\n")
    }

    expect price_into_out(names.map(name => shlex.quote("in/{name}")).join(" ")) == CommandResult {}
    for at, name in names {
      expect read_file("out/priced/{name}") is some(text)
        and text.ends_with("\n{at},acme,2027-01-05T10:00:00Z,0.00,0.00,1,0.30\n")
    }
  })
}
