// Why a run is refused, in words for its user.
import io

// This is the failure for anything that the user has to put right, such as a bad row, a file that
// can't be read, a missing payment or an --out that's in the wrong place.
pub data Refusal { reason: Text }

// The reason begins with the path that couldn't be used.
pub fn Refusal.of_io(error: io.Error) -> Refusal { Refusal { reason: "{error.unquoted()}" } }

// Says which file or folder the refusal is about.
pub fn Refusal.at(self, path: Str) -> Refusal { Refusal { reason: "{path}: {@reason}" } }

expect Refusal { reason: "it's empty" }.at("in/mon.csv").reason == "in/mon.csv: it's empty"
