// Reads the whole of a file that someone else may be writing.
import io
import ./refusals { Refusal }

pub fn read_text(path: Path) -> Text {
  claim never uses files except [files.read]

  // A regular file's text is only returned if it didn't change while it was read.
  claim if succeeds {
    (any io.File.stat(_) returned stat { stat.kind is not :file })
      or any io.File.fail_if_changed<List<u8>>(_, _) returned bytes { bytes == result.bytes }
  }

  read_unchanged(path) catch e {
    if e.reason is :changed {
      fail Refusal { reason: "{path}: it changed while it was being read" }
    }

    fail Refusal.of_io(e)
  }
}

// `io.read_text` won't do. It takes a file that has grown to have been appended to, so it can
// return the start of one version and the end of another.
fn read_unchanged(path: Path) -> Text {
  file = io.open(path)

  // A pipe's size and time change as it's written, but what has come through it can't.
  bytes = if file.stat().kind is :file {
    file.fail_if_changed(() => file.read_all())
  } else {
    file.read_all()
  }

  bytes.into_text() else fail file.error(:not_utf8)
}
