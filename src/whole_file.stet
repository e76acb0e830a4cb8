// Reads the whole of a file that someone else may be writing.
import io
import ./inputs { Invalid }

pub fn read_text(path: Path) -> Text {
  claim never uses files except [files.read]

  // A regular file's text is only returned if it didn't change while it was read.
  claim if succeeds {
    (any io.File.stat(_) returned stat { stat.kind is not :file })
      or any io.File.fail_if_changed<List<u8>>(_, _) returned bytes { bytes == result.bytes }
  }

  io.read_text(path) catch e { fail Invalid { reason: "{e.unquoted()}" } }
}
