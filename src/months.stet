// Which payments a run prices, and how many it leaves out. With no month, it prices all of them.
import time { YearMonth }
import ./payments { Account, Payment }
import ./pricing { Totals }

// Returns the batch's payments that are to be priced, in their order.
pub fn select(batch: Frozen<List<Payment>>, chosen: YearMonth?) -> Frozen<List<Payment>> {
  claim result.value == chosen_of(batch.value, chosen)

  month = chosen else return batch
  Frozen.of(batch.value.filter(payment => payment.month() == month))
}

// Adds the batch's other payments to their months' counts.
pub fn count_left_out(edit counts: Map<YearMonth, Int>, batch: [Payment], chosen: YearMonth?) {
  kept = chosen else return
  for payment in batch {
    month = payment.month()
    if month != kept { counts.get_or_insert(month, 0) += 1 }
  }
}

// Returns the totals of just the accounts that are priced.
pub fn select_totals(
  take totals: Map<Account, Totals>,
  chosen: YearMonth?,
) -> Map<Account, Totals> {
  claim are_chosen_totals(result, old totals, chosen)

  if chosen is some(month) { totals.retain((account, _) => account.month == month) }
  totals
}

pub spec fn is_chosen(month: YearMonth, chosen: YearMonth?) -> Bool {
  chosen is none or chosen == month
}

pub spec fn chosen_of(all: [Payment], chosen: YearMonth?) -> [Payment] {
  all.filter(payment => is_chosen(payment.month(), chosen))
}

pub spec fn are_chosen_totals(
  kept: Map<Account, Totals>,
  all: Map<Account, Totals>,
  chosen: YearMonth?,
) -> Bool {
  every account: Account {
    kept.get(account) == if is_chosen(account.month, chosen) { all.get(account) } else { none }
  }
}
