// Which payments a run prices, and how many it leaves out. With no month, it prices all of them.
import time { YearMonth }
import ./payments { Account, Payment }
import ./pricing { Priced, Totals }

// Returns the batch's payments that are to be priced, in their order.
pub fn select(batch: Frozen<List<Payment>>, chosen: YearMonth?) -> Frozen<List<Payment>> {
  claim result.value == chosen_of(batch.value, chosen)

  month = chosen else return batch
  Frozen.of(batch.value.filter(payment => payment.month() == month))
}

// Adds the batch's other payments to their months' counts.
pub fn count_left_out(edit counts: Map<YearMonth, Int>, batch: [Payment], chosen: YearMonth?) {
  claim every month: YearMonth {
    added = left_out_of(batch, month, chosen)
    counts.has(month) == ((old counts).has(month) or added > 0)
      and (counts.get(month) else 0) == ((old counts).get(month) else 0) + added
  }

  claim counts.values().sum() + chosen_of(batch, chosen).size
    == (old counts).values().sum() + batch.size

  kept = chosen else return
  for at, payment in batch {
    invariant counts.values().sum() + chosen_of(batch[..at], chosen).size
      == (old counts).values().sum() + at

    month = payment.month()
    if month != kept { counts.get_or_insert(month, 0) += 1 }
  }
}

// Returns the totals of just the accounts that are priced.
pub fn select_totals(
  take totals: Map<Account, Totals>,
  chosen: YearMonth?,
) -> Map<Account, Totals> {
  claim are_chosen_totals(result, old totals, chosen)

  if chosen is some(month) { totals.retain((account, _) => account.month == month) }
  totals
}

pub spec fn is_chosen(month: YearMonth, chosen: YearMonth?) -> Bool {
  chosen is none or chosen == month
}

pub spec fn chosen_of(all: [Payment], chosen: YearMonth?) -> [Payment] {
  all.filter(payment => is_chosen(payment.month(), chosen))
}

pub spec fn are_all_in(rows: [Priced], chosen: YearMonth?) -> Bool {
  every row in rows { is_chosen(row.payment.month(), chosen) }
}

spec fn left_out_of(all: [Payment], month: YearMonth, chosen: YearMonth?) -> Int {
  if is_chosen(month, chosen) { 0 } else { all.count(payment => payment.month() == month) }
}

// There's a count for just the other months that have payments, and it counts all of them.
pub spec fn are_left_out(counts: Map<YearMonth, Int>, all: [Payment], chosen: YearMonth?) -> Bool {
  every month: YearMonth {
    count = left_out_of(all, month, chosen)
    counts.has(month) == (count > 0) and (counts.get(month) else 0) == count
  }
}

pub spec fn are_chosen_totals(
  kept: Map<Account, Totals>,
  all: Map<Account, Totals>,
  chosen: YearMonth?,
) -> Bool {
  every account: Account {
    kept.get(account) == if is_chosen(account.month, chosen) { all.get(account) } else { none }
  }
}
