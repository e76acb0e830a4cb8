// Names the batches on the command line.
import cli
import io
import ./refusals { Refusal }

// A priced file is named after its batch, without the folder, so those names have to differ.
pub fn by_name(files: [cli.File]) -> Map<Text, cli.File> {
  // No batch is left out.
  claim if succeeds { is_permutation(result.values(), files) }

  var named = Map<Text, cli.File>()
  in_order = files.sorted_by(file => file.text())
  for at, file in in_order {
    invariant identical(named.values(), in_order[..at])

    (start, after_slash) = file.text().cut_last('/')
    name = after_slash else start
    if named.get(name) is some(first) { fail clash(name, first, file) }
    named[name] = file
  }

  named
}

// Renaming wouldn't help if neither path is a file, so then this gives the first one's real fault.
fn clash(name: Str, first: cli.File, second: cli.File) -> Refusal {
  both_end_in_slash = name.is_empty()
  if both_end_in_slash or (is_folder(first) and is_folder(second)) {
    Refusal.of_io(why_not_a_file(first.path()))
  } else {
    Refusal { reason: "two batches are named {name}" }
  }
}

// The path is a folder's, or ends in a slash. So if it can be opened at all, it's a folder.
fn why_not_a_file(path: Path) -> io.Error {
  claim never uses files except [io.open]

  _ = io.open(path) catch e { return e }
  io.error(path, :is_folder)
}

// This only chooses between two messages, so it's false for a path that can't be looked at.
fn is_folder(file: cli.File) -> Bool {
  stat = io.stat(file.path()) catch _ { return false }
  stat?.kind == :folder
}
