// Tells the user which files a payment is in, whether they're batches or an earlier run's.
import ./payments { PaymentKey }
import ./refusals { Refusal }

pub trait Place {
  label(self) -> Text
  has(self, key: PaymentKey) -> Bool
}

pub fn list<P: Place>(key: PaymentKey, files: [P]) -> Text {
  files.filter_map(file => if file.has(key) { file.label() } else { none }).join(", ")
}

// Which copy of a payment was seen second can depend on timing. So this takes the first repeat by
// merchant and id, and names every file that has it.
pub fn refuse_repeats<P: Place>(repeats: [PaymentKey], files: [P]) {
  claim succeeds == repeats.is_empty()

  key = repeats.min() else return
  fail Refusal {
    reason: "payment {key.id} of {key.merchant} appears more than once, in {list(key, files)}",
  }
}
