// tier-pricer --tiers FILE --out FOLDER [--workers N] BATCH...
//
// This module has the command line and the files. workers.stet does the pricing.
import cli
import cores
import file_trees
import io
import system
import ./inputs { Invalid }
import ./tiers { Schedule }
import ./workers { Report, WorkerCount }

// Prices clearing files by each merchant's monthly volume. Give it all of a month's files at once.
data Options {
  tiers: cli.File,        // the table of tiers
  out: cli.File,          // a new or empty folder for the priced files and the summary
  workers: WorkerCount?,  // how many batches to work on at once, by default one for each core
  batches: BatchFiles,    // the clearing files, in any order
}

type BatchFiles = List<cli.File> where it.size > 0

Options is cli.Cli {
  tiers as "--tiers FILE", out as "--out FOLDER", batches as "BATCH"
}

// Files are only written as part of a whole folder, and only from a finished run's report.
claim never uses files except [
  files.read,
  file_trees.save_tree_with,
  file_trees.TreeWriter.add_folder,
  file_trees.TreeWriter.add_file,
]

claim never uses file_trees.save_tree_with except [save]

claim before save(report, _) {
  last workers.price_all returned priced and identical(priced, report)
}

fn main() -> u8 {
  claim save.calls.size <= 1

  // A script can trust the exit code. It's 0 just when the folder was saved, or for --help.
  claim (result == 0) == (save returned _ or cli.report returned 0)

  options = cli.read<Options>("tier-pricer") catch e { return cli.report(e) }
  report = price(options) catch e { return report_error(1, e.reason) }
  save(report, options.out) catch e {
    return report_error(3, "can't save the output: {e.operator_message()}")
  }

  0
}

fn report_error(exit_code: u8, message: Str) -> u8 {
  io.report(exit_code, "tier-pricer: {system.unquoted_line(message)}")
}

fn price(options: Options) -> Report {
  schedule = read_schedule(options.tiers)
  files = by_name(options.batches)
  workers.price_all(
    schedule,
    files.keys(),
    options.workers else cores.count(),
    name => read(files[name]),
  )
}

fn read_schedule(file: cli.File) -> Schedule {
  text = read(file)
  inputs.parse_schedule(text) catch e { fail Invalid { reason: "{file.text()}: {e.reason}" } }
}

fn read(file: cli.File) -> Text {
  io.read_text(file.path()) catch e { fail Invalid { reason: "{e.unquoted()}" } }
}

// A priced file is named after its batch, without the folder, so those names have to differ.
fn by_name(files: [cli.File]) -> Map<Text, cli.File> {
  // No batch is left out.
  claim if succeeds { is_permutation(result.values(), files) }

  var named = Map<Text, cli.File>()
  in_order = files.sorted_by(file => file.text())
  for at, file in in_order {
    invariant identical(named.values(), in_order[..at])

    (start, after_slash) = file.text().cut_last('/')
    name = after_slash else start
    if named.get(name) is some(first) {
      // Renaming wouldn't help if neither is a file. Reading the first fails with the real reason.
      if name.is_empty() or (is_folder(first) and is_folder(file)) { _ = read(first) }
      fail Invalid { reason: "two batches are named {name}" }
    }

    named[name] = file
  }

  named
}

// This only chooses between two messages, so it's false for a path that can't be looked at.
fn is_folder(file: cli.File) -> Bool {
  stat = io.stat(file.path()) catch _ { return false }
  stat?.kind == :folder
}

// The folder appears whole or not at all. It never replaces one that has files in it, so an input
// can't be overwritten, and no file from an earlier run can sit beside this run's summary.
fn save(report: Report, out: cli.File) {
  claim succeeds == (file_trees.save_tree_with returned _)

  options = system.TreeOptions {
    max_total_bytes: Size.largest(),
    max_entries: Size.largest(),
    mode: 0o666,
    allow_empty_target: true,
    allow_control_chars: true,  // The names are those of the user's own files.
  }

  file_trees.save_tree_with(out.path(), options, (edit tree) => {
    tree.add_folder("priced")
    for file in report.batches {
      tree.add_file("priced/{file.name}", add => add(file.text.value))
    }

    tree.add_file("summary.csv", add => add(report.summary))
  })
}
