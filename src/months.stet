// Which payments a run prices, and how many it leaves out. With no month, it prices all of them.
import time { YearMonth }
import ./payments { Payment }

// Returns the batch's payments that are to be priced, in their order.
pub fn select(batch: Frozen<List<Payment>>, chosen: YearMonth?) -> Frozen<List<Payment>> {
  month = chosen else return batch
  Frozen.of(batch.value.filter(payment => payment.month() == month))
}

// Adds the batch's other payments to their months' counts.
pub fn count_left_out(edit counts: Map<YearMonth, Int>, batch: [Payment], chosen: YearMonth?) {
  kept = chosen else return
  for payment in batch {
    month = payment.month()
    if month != kept { counts.get_or_insert(month, 0) += 1 }
  }
}
