// Reads the table of tiers and the clearing files, which are both CSV.
import csv
import ./payments { Payment }
import ./tiers { Schedule, Tier }

// Says what's wrong with a file's contents, for the user.
pub data Invalid { reason: Text }

pub fn parse_schedule(text: Str) -> Schedule {
  Schedule(parse_rows<Tier>(text)) catch tiers.Flaw(flaw) { fail Invalid { reason: flaw.message } }
}

pub fn parse_batch(text: Str) -> List<Payment> {
  // A batch that's cut off anywhere but just after a line break gives no payments.
  claim if succeeds { text.bytes.last() == '\n' }

  // What's left of a row can still be valid CSV, as when 1250.00 is cut to 12.
  if not text.ends_with("\n") {
    fail Invalid { reason: "it may be cut off, since a batch must end with a line break" }
  }

  parse_rows<Payment>(text)
}

fn parse_rows<Row: csv.Csv + Owned>(text: Str) -> List<Row> {
  csv.decode<Row>(text, ',') catch e { fail Invalid { reason: "{e}" } }
}
