// A run's priced payments, found by merchant and id whichever file they're in.
import ./payments { PaymentKey }
import ./pricing { Priced }

pub type Run { pub readonly rows: Map<PaymentKey, Priced> }

pub fn Run.new() -> Run { Run { rows: Map() } }

// Returns false, and changes nothing, if the run already has this payment.
pub fn Run.add(edit self, row: Priced) -> Bool {
  key = row.payment.key()
  if @rows.has(key) { return false }
  @rows[key] = row
  true
}
