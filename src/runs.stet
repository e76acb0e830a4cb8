// A run's priced payments, found by merchant and id whichever file they're in.
import ./payments { PaymentKey }
import ./pricing { HasRows, Priced, rows_of }

pub type Run { pub readonly rows: Map<PaymentKey, Priced> }
  // Each payment is there once, under its own merchant and id.
  claim every key, row in @rows { row.payment.key() == key }
  claim @rows.values().all_distinct(row => row.payment.key())

pub fn Run.new() -> Run {
  claim result.rows.is_empty()

  Run { rows: Map() }
}

// Returns false, and changes nothing, if the run already has this payment.
pub fn Run.add(edit self, row: Priced) -> Bool {
  claim result == not (old @rows).values().any(other => other.payment.key() == row.payment.key())
  claim @rows.values() == if result { old @rows.values() + [row] } else { old @rows.values() }

  key = row.payment.key()
  if @rows.has(key) { return false }
  @rows[key] = row
  true
}

// Returns the files' rows as one run, and the payments that were left out of it as repeats.
pub fn join<F: HasRows>(files: [F]) -> (Run, List<PaymentKey>) {
  claim if result.1.is_empty() { result.0.rows.values() == rows_of(files) }

  var run = Run(), repeats = List<PaymentKey>()
  for done, file in files {
    invariant if repeats.is_empty() { run.rows.values() == rows_of(files[..done]) }

    for at, row in file.priced() {
      invariant if repeats.is_empty() {
        run.rows.values() == rows_of(files[..done]) + file.priced()[..at]
      }

      if not run.add(row) { repeats.push(row.payment.key()) }
    }
  }

  (run, repeats)
}

pub spec fn Run.has_all_of(self, other: Run) -> Bool {
  every wanted in other.rows.values() {
    any row in @rows.values() { row.payment.key() == wanted.payment.key() }
  }
}
