// Reads the folder that an earlier run saved, and refuses it if it's damaged.
import io
import time { YearMonth }
import ./months { are_all_in }
import ./payments { Account, PaymentKey }
import ./places { Place }
import ./pool { WorkerCount, on_another_core }
import ./pricing { HasRows, Priced, Summary, Totals, is_summary_of, rows_of }
import ./refusals { Refusal }
import ./runs { Run }
import ./saved_files
import ./whole_file

// The folder and the files are only kept for messages.
pub type EarlierRun { pub readonly run: Run, folder: Text, files: List<SavedFile> }
  // The run has each row of the files, and no payment twice.
  claim @run.rows.values() == rows_of(@files)

type SavedFile { path: Text, rows: Frozen<List<Priced>> }

SavedFile is HasRows {
  fn priced(self) -> [Priced] {
    claim result == @rows.value

    @rows.value
  }
}

SavedFile is Place {
  fn label(self) -> Text { @path }
  fn has(self, key: PaymentKey) -> Bool { @rows.value.any(row => row.payment.key() == key) }
}

pub fn read(folder: Path, workers: WorkerCount) -> EarlierRun {
  // The summary that was read gives exactly the totals of the rows.
  claim if succeeds {
    any read_summary(_) returned summary { gives_totals_of(summary, result.run.rows.values()) }
  }

  summary_path: Path = "{folder}/summary.csv"
  summary = read_summary(summary_path)
  files = read_priced_files("{folder}/priced", workers)
  (run, repeats) = runs.join(files)
  places.refuse_repeats(repeats, files)
  if not is_summary_right(summary, pricing.summarize(files)) {
    fail Refusal { reason: "{summary_path}: the summary doesn't match the priced files' rows" }
  }

  EarlierRun { run, folder: "{folder}", files }
}

fn read_summary(path: Path) -> List<(Account, Totals)> {
  text = whole_file.read_text(path)
  saved_files.parse_summary(text) catch e { fail e.at("{path}") }
}

fn read_priced_files(folder: Path, workers: WorkerCount) -> List<SavedFile> {
  entries = io.list(folder) catch e { fail Refusal.of_io(e) }
  names = entries.filter(entry => entry.stat.kind is :file | :link).map(entry => entry.name)
  pool.results(pool.try_each(names, workers, name => read_priced_file("{folder}/{name}")))
}

fn read_priced_file(path: Path) -> SavedFile {
  text = whole_file.read_text(path)
  rows = on_another_core(() => Frozen.of(saved_files.parse_priced_file(text))) catch e {
    fail e.at("{path}")
  }

  SavedFile { path: "{path}", rows }
}

fn is_summary_right(written: [(Account, Totals)], due: Summary) -> Bool {
  claim if result { gives_totals_of(written, due.priced) }

  // The sizes differ if the summary has an account twice.
  written.size == due.totals.size and due.agrees_with(Map.of_pairs(written))
}

spec fn gives_totals_of(written: [(Account, Totals)], rows: [Priced]) -> Bool {
  any totals: Map<Account, Totals> {
    totals == Map.of_pairs(written) and totals.size == written.size and is_summary_of(totals, rows)
  }
}

// A month's run leaves the other months out, so it would credit all of their fees.
pub fn EarlierRun.refuse_other_months(self, chosen: YearMonth?) {
  claim succeeds == are_all_in(@run.rows.values(), chosen)

  month = chosen else return
  others = @run.rows.map((_, row) => row.payment.month()).filter(each => each != month)
  oldest = others.min() else return
  fail Refusal {
    reason: "the earlier run has payments from {oldest}, "
      + "so a run for just {month} can't be billed against it",
  }.at(@folder)
}

// A batch that was forgotten mustn't become a credit.
pub fn EarlierRun.refuse_missing(self, current: Run) {
  claim succeeds == current.has_all_of(@run)

  missing = @run.rows.filter_map((key, _) => if current.rows.has(key) { none } else { key })
  first = missing.min() else return
  noun = if missing.size == 1 { "payment" } else { "payments" }
  fail Refusal {
    reason: "this run is missing {missing.size} earlier {noun}, "
      + "starting with {first.id} of {first.merchant} in {places.list(first, @files)} "
      + "(to credit what's missing, give --allow-removed)",
  }
}
