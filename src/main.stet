// tier-pricer --tiers FILE --out FOLDER [--workers N] [--month YYYY-MM]
//   [--since FOLDER [--allow-removed]] BATCH...
//
// This module has the command line and the files. workers.stet does the pricing, earlier.stet reads
// an earlier run, and nightly.stet bills one against the other.
import cli
import cores
import file_trees
import io
import system
import time { YearMonth }
import ./batch_names
import ./billing { Bill, is_only_for }
import ./earlier
import ./inputs
import ./months { are_all_in }
import ./nightly
import ./outputs
import ./pool { WorkerCount }
import ./pricing { rows_of }
import ./refusals { Refusal }
import ./reports { Report }
import ./tiers { Schedule }
import ./whole_file
import ./workers

// Prices clearing files by each merchant's monthly volume. Give it all of a month's files at once.
data Options {
  tiers: cli.File,        // the table of tiers
  out: cli.File,          // a new or empty folder for the priced files and the summary
  workers: WorkerCount?,  // how many batches to work on at once, by default one for each core
  month: YearMonth?,      // price only the payments that cleared in this month, in UTC
  since: cli.File?,       // an earlier run's output, to say what to bill since then
  allow_removed: Bool,    // credit the earlier run's payments that this one doesn't have
  batches: BatchFiles,    // the clearing files, in any order
} where since is not none or not allow_removed, "--allow-removed needs --since"

fn Options.worker_count(self) -> WorkerCount { @workers else cores.count() }

type BatchFiles = List<cli.File> where it.size > 0

Options is cli.Cli {
  tiers as "--tiers FILE",
  out as "--out FOLDER",
  month as "--month YYYY-MM",
  since as "--since FOLDER",
  batches as "BATCH"
}

// Files are only read by the one function that looks for changes. They're only written as part of a
// whole folder, and only from a finished run's report.
claim never uses files except [
  whole_file.read_text,
  batch_names.why_not_a_file,
  io.list,
  io.stat,
  io.is_within,
  file_trees.save_tree_with,
  file_trees.TreeWriter.add_folder,
  file_trees.TreeWriter.add_file,
]

claim never uses file_trees.save_tree_with except [save]

claim before save(report, _, _) {
  last workers.price_all returned priced and identical(priced, report)
}

claim before save(report, bill, _) {
  last bill_if_asked(priced, _) returned due and identical(priced, report) and identical(due, bill)
}

// A run with --month never bills or credits any other month. A first night's bill is its summary,
// which has just the months of the priced rows.
claim before save(report, bill, _) {
  last cli.read<Options>(_, _, _, _, _) returned options
    and are_all_in(rows_of(report.batches), options.month)
    and if bill is some(due) { is_only_for(due, options.month) }
}

// The counts and the total are only printed once the run is saved.
claim before print_after_saving(_, _) { save returned _ }

fn main() -> u8 {
  claim save.calls.size <= 1

  // A script can trust the exit code. It's 0 just when the folder was saved, or for --help.
  claim (result == 0) == (save returned _ or cli.report returned 0)

  options = cli.read<Options>("tier-pricer", reject_repeats: true) catch e { return cli.report(e) }
  report = price(options) catch e { return report_error(1, e.reason) }
  bill = bill_if_asked(report, options) catch e { return report_error(1, e.reason) }
  refuse_out_in_earlier_run(options) catch e { return cannot_save(e.reason) }
  save(report, bill, options.out) catch e { return cannot_save("{e.operator_message()}") }

  counts = outputs.left_out_lines(report.left_out)
  print_after_saving(counts, if_lost: "the run was saved, but what it left out wasn't printed")
  if bill is some(saved) {
    total = outputs.bill_total(saved.total())
    print_after_saving(total, if_lost: "the bill was saved, but its total wasn't printed")
  }

  0
}

fn cannot_save(reason: Str) -> u8 { report_error(3, "can't save the output: {reason}") }

fn report_error(exit_code: u8, message: Str) -> u8 {
  io.report(exit_code, "tier-pricer: {system.unquoted_line(message)}")
}

fn price(options: Options) -> Report {
  claim if succeeds { are_all_in(rows_of(result.batches), options.month) }

  schedule = read_schedule(options.tiers)
  files = batch_names.by_name(options.batches)
  workers.price_all(
    schedule,
    options.month,
    files.keys(),
    options.worker_count(),
    name => read(files[name]),
  )
}

fn bill_if_asked(report: Report, options: Options) -> Bill? {
  claim if succeeds { (result is none) == (options.since is none) }

  // The bill is against the run that was read.
  claim if succeeds and result is some(bill) {
    any earlier.read(_, _) returned before {
      nightly.is_bill_since(bill, before, report, options.allow_removed)
    }
  }

  claim if succeeds and result is some(bill) {
    if are_all_in(rows_of(report.batches), options.month) { is_only_for(bill, options.month) }
  }

  folder = try options.since
  before = earlier.read(folder.path(), options.worker_count())
  nightly.bill(before, report, options.month, options.allow_removed)
}

fn read_schedule(file: cli.File) -> Schedule {
  text = read(file)
  inputs.parse_schedule(text) catch e { fail e.at(file.text()) }
}

fn read(file: cli.File) -> Text { whole_file.read_text(file.path()) }

// The earlier run's folder is the record of what was billed, so nothing is added to it.
fn refuse_out_in_earlier_run(options: Options) {
  folder = options.since else return
  is_inside = io.is_within(options.out.path(), folder.path()) catch e { fail Refusal.of_io(e) }
  if is_inside {
    fail Refusal { reason: "{options.out.text()}: it's in the earlier run's folder" }
  }
}

// The folder appears whole or not at all. It never replaces one that has files in it, so an input
// can't be overwritten, and no file from an earlier run can sit beside this run's summary.
fn save(report: Report, bill: Bill?, out: cli.File) {
  claim succeeds == (file_trees.save_tree_with returned _)

  options = system.TreeOptions {
    max_total_bytes: Size.largest(),
    max_entries: Size.largest(),
    mode: 0o666,
    allow_empty_target: true,
    allow_control_chars: true,  // The names are those of the user's own files.
  }

  file_trees.save_tree_with(out.path(), options, (edit tree) => {
    tree.add_folder("priced")
    for file in report.batches {
      tree.add_file("priced/{file.name}", add => add(file.text.value))
    }

    tree.add_file("summary.csv", add => add(report.summary))
    if bill is some(due) {
      tree.add_file("corrections.csv", add => add(outputs.corrections_file(due.corrections)))
      tree.add_file("bill.csv", add => add(outputs.bill_file(due.lines)))
    }
  })
}

// The output is saved by now, so a failure here mustn't make a script think that it wasn't.
fn print_after_saving(lines: Str, if_lost: Str) {
  if lines.is_empty() { return }
  io.write_stdout(lines) catch e { io.print_error("tier-pricer: {if_lost}: {e.unquoted()}") }
}
