import sim
import system { FakeDisk }
import ./headers
import ./samples { run_of }

const p1 = "p1,acme,2027-01-03T11:00:00Z,800.00,0.00,1,23.50\n"
const p2 = "p2,acme,2026-12-04T15:00:00Z,400.00,0.00,1,11.90\n"
const p3 = "p3,acme,2027-01-04T16:00:00Z,100.00,800.00,1,3.20\n"
const a4 = "a4,bolt,2027-01-05T09:00:00Z,0.00,0.00,1,0.00\n"

const acme_totals = "acme,2026-12,1,400.00,11.90\nacme,2027-01,2,900.00,26.70\n"
const bolt_totals = "bolt,2027-01,1,0.00,0.00\n"

with Fs, Disk, FileInfo, FileControl = FakeDisk.new()

fn put(name: Str, text: Str) { Fs.files["old/{name}"] = copy text.bytes }

fn put_whole_run() {
  put("priced/mon.csv", headers.priced + p3 + p2)
  put("priced/tue.csv", headers.priced + a4 + p1)
  put("summary.csv", headers.summary + acme_totals + bolt_totals)
}

fn refusal(workers: WorkerCount = 2) -> Text {
  _ = read("old", workers) catch e { return e.reason }
  "accepted"
}

const mismatch = "old/summary.csv: the summary doesn't match the priced files' rows"

test "every file in the priced folder is read, and nothing else but the summary" {
  put("priced/.hidden", headers.priced + p3 + p2)
  put("priced/no-rows.csv", headers.priced)
  put("priced/summary.csv", headers.priced + a4 + p1)
  put("summary.csv", headers.summary + bolt_totals + acme_totals)
  put("priced/backup/mon.csv", headers.priced + p3)
  put("bill.csv", "anything")
  expect read("old", 2).run.rows.keys().map(key => key.id) == ["p3", "p2", "a4", "p1"]
}

test "a summary, a priced folder or a priced file that can't be read is named" {
  expect refusal() == "old/summary.csv: no such file or folder"
  put("summary.csv", headers.summary)
  expect refusal() == "old/priced: no such file or folder"
  Fs.files["old/priced/mon.csv"] = [0xe9, '\n']
  expect refusal() == "old/priced/mon.csv: it isn't UTF-8 text"
}

test "a run is refused wherever one of its files is cut" {
  put_whole_run()
  path = each("old/summary.csv", "old/priced/mon.csv", "old/priced/tue.csv")
  whole = copy Fs.files[path]
  for size in 0..whole.size {
    Fs.files[path] = copy whole[..size]
    expect refusal()
      == if whole[..size].ends_with("\n") {
        Text(mismatch)
      } else {
        "{path}: it may be cut off, since it doesn't end with a line break"
      }
  }
}

test "a summary has to give exactly the totals of the priced rows" {
  put_whole_run()
  expect refusal() == "accepted"
  for wrong in [
    acme_totals + "bolt,2027-01,2,0.00,0.00\n",
    acme_totals + "bolt,2027-01,1,0.01,0.00\n",
    acme_totals + "bolt,2027-01,1,0.00,0.01\n",
    acme_totals + "bolt,2027-02,1,0.00,0.00\n",
    acme_totals + bolt_totals + bolt_totals,
    acme_totals + bolt_totals + "bolt,2027-02,0,0.00,0.00\n",
    acme_totals + "bolt,2027-01,9,9.00,9.00\n" + bolt_totals,
    acme_totals + acme_totals.lines()[0] + "\n",
  ] {
    put("summary.csv", headers.summary + wrong)
    expect refusal() == mismatch
  }
}

test "a payment that's there twice is refused, even in two months that the summary has" {
  put_whole_run()
  put("priced/wed.csv", headers.priced + a4.replace("2027-01", "2027-02"))
  put("summary.csv", headers.summary + acme_totals + bolt_totals + "bolt,2027-02,1,0.00,0.00\n")
  expect refusal()
    == "payment a4 of bolt appears more than once, in old/priced/tue.csv, old/priced/wed.csv"
  put("priced/mon.csv", headers.priced + p3 + p3 + p2 + p2)
  expect refusal() == "payment p2 of acme appears more than once, in old/priced/mon.csv"
}

test "of two bad priced files, the first by name is reported" {
  put_whole_run()
  put("priced/sat.csv", headers.priced + "p5,acme,2027-01-09T10:00:00Z,1.00,0.00,0,0.33\n")
  put("priced/sun.csv", "")
  workers = each(1, 4)
  simulate(only: [], () => {
    expect refusal(workers) == "old/priced/sat.csv: tier: must be at least 1, on line 2"
  })
}

test "missing payments are counted, and the first by merchant and id is named" {
  put_whole_run()
  earlier = read("old", 2)
  earlier.refuse_missing(earlier.run)
  advice = "(to credit what's missing, give --allow-removed)"
  expect earlier.refuse_missing(Run()) fails Refusal {
    reason: "this run is missing 4 earlier payments, starting with p1 of acme in old/priced/tue.csv "
      + advice,
  }

  // p1 has only moved to another month.
  moved = p1.replace("2027-01", "2027-02")
  current = run_of(saved_files.parse_priced_file(headers.priced + moved + p2 + a4))
  expect earlier.refuse_missing(current) fails Refusal {
    reason: "this run is missing 1 earlier payment, starting with p3 of acme in old/priced/mon.csv "
      + advice,
  }
}

test "a large count of missing payments is written in plain digits" {
  rows = List.filled_by(1200, at => "{at},bolt,2027-01-05T09:00:00Z,0.00,0.00,1,0.00\n")
  put("priced/mon.csv", headers.priced + rows.join(""))
  put("summary.csv", headers.summary + "bolt,2027-01,1200,0.00,0.00\n")
  expect read("old", 1).refuse_missing(Run()) fails Refusal {
    reason: "this run is missing 1200 earlier payments, starting with 0 of bolt in "
      + "old/priced/mon.csv (to credit what's missing, give --allow-removed)",
  }
}
