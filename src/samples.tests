// Payments for the tests to share.
import time
import ./money { Amount }
import ./payments { Id, Payment }

pub fn payment(id: Id, merchant: Id, cleared_at: Str, amount: Amount) -> Payment {
  timestamp = time.Timestamp.parse(cleared_at) catch _ { panic("a sample's time is valid") }
  Payment { id, merchant, cleared_at: timestamp, amount }
}
