// The spec's rules for a run as a whole. These are about its rows, whichever files they're in.
import time { YearMonth }
import ./months { are_chosen_totals, chosen_of, is_chosen }
import ./payments { Account, Payment, counts_toward, earlier_volume, has_no_repeats }
import ./pricing { Priced, Totals, are_own_totals, are_totals_due, fee_due, is_summary_of }
import ./tiers { Schedule, tier_after }

// No payment is charged twice, and each is priced against all of the others.
pub spec fn is_right_answer(rows: [Priced], schedule: Schedule) -> Bool {
  has_no_repeats(payments_in(rows))
    and every row in rows { is_priced_against(row, schedule, payments_in(rows)) }
}

pub spec fn payments_in(rows: [Priced]) -> [Payment] { rows.map(row => row.payment) }

pub spec fn has_one_month_each(all: [Payment]) -> Bool {
  every one in all {
    every other in all {
      if one.key() == other.key() { one.month() == other.month() }
    }
  }
}

pub spec fn is_priced_against(row: Priced, schedule: Schedule, all: [Payment]) -> Bool {
  row.earlier_volume == earlier_volume(all, row.payment)
    and row.tier == tier_after(schedule, earlier_volume(all, row.payment))
    and row.fee == fee_due(schedule, all, row.payment)
}

// The same payments get the same rows and the same summary, however they were split or ordered.
pub proof fn there_is_one_answer(
  rows: [Priced],
  totals: Map<Account, Totals>,
  other_rows: [Priced],
  other_totals: Map<Account, Totals>,
  schedule: Schedule,
) {
  require is_right_answer(rows, schedule) and is_summary_of(totals, rows)
  require is_right_answer(other_rows, schedule) and is_summary_of(other_totals, other_rows)
  require is_permutation(payments_in(rows), payments_in(other_rows))

  claim is_permutation(rows, other_rows)
  claim every account: Account { totals.get(account) == other_totals.get(account) }

  prove every row in other_rows { is_priced_against(row, schedule, payments_in(rows)) }

  prove every row in rows + other_rows { rows.count_of(row) == other_rows.count_of(row) } by {
    one_row_for_a_payment(rows, row, schedule, payments_in(rows))
  }

  prove every account: Account { totals.get(account) == other_totals.get(account) } by {
    permutation_filter(rows, other_rows, row => row.payment.account() == account)
  }
}

proof fn one_row_for_a_payment(rows: [Priced], row: Priced, schedule: Schedule, all: [Payment]) {
  require is_priced_against(row, schedule, all)
  require every other in rows { is_priced_against(other, schedule, all) }

  claim rows.count_of(row) == payments_in(rows).count_of(row.payment)
}

// A merchant gets credit for each payment on all of that month's later ones, and never drops back
// to a dearer tier.
pub proof fn a_tier_is_kept_all_month(
  rows: [Priced],
  schedule: Schedule,
  first: Priced,
  later: Priced,
) {
  require is_right_answer(rows, schedule) and rows.has(first) and rows.has(later)
  require counts_toward(first.payment, later.payment)

  claim later.earlier_volume >= first.earlier_volume + first.payment.amount.units
  claim later.tier >= first.tier

  prove every other in payments_in(rows) {
    if counts_toward(other, first.payment) { counts_toward(other, later.payment) }
  } by {
    prove other.account() == first.payment.account()
      and first.payment.account() == later.payment.account()
  }
}

// A payment has the same row in its month's run as in a run of the same payments with no month.
pub proof fn a_month_is_priced_as_in_a_full_run(
  rows: [Priced],
  full_rows: [Priced],
  schedule: Schedule,
  month: YearMonth?,
) {
  require is_right_answer(rows, schedule) and is_right_answer(full_rows, schedule)
  require payments_in(rows) == chosen_of(payments_in(full_rows), month)

  claim every row in rows {
    every full in full_rows {
      if full.payment == row.payment { full == row }
    }
  }

  prove every row in rows { is_priced_against(row, schedule, payments_in(full_rows)) } by {
    other_months_are_ignored(payments_in(full_rows), month, row.payment)
  }
}

// Leaving out the other months changes no earlier volume, and so no tier or fee.
proof fn other_months_are_ignored(all: [Payment], month: YearMonth?, payment: Payment) {
  require is_chosen(payment.month(), month)

  claim earlier_volume(chosen_of(all, month), payment) == earlier_volume(all, payment)

  // Whatever counts toward this payment is in its month, so it's chosen too.
  prove every other in all {
    if counts_toward(other, payment) { other.month() == payment.month() }
  }
}

// So the chosen month's part of the books can stand for the books.
pub proof fn rows_match_chosen_books(
  rows: [Priced],
  totals: Map<Account, Totals>,
  schedule: Schedule,
  month: YearMonth?,
  read: [Payment],
  books: [Payment],
) {
  require has_no_repeats(books)
  require every payment in books { read.has(payment) }
  require payments_in(rows) == chosen_of(read, month)
  require every row in rows { is_priced_against(row, schedule, books) }
  require is_summary_of(totals, rows) and any all: Map<Account, Totals> {
    are_totals_due(all, schedule, books) and are_chosen_totals(totals, all, month)
  }

  claim is_right_answer(rows, schedule)

  chosen = chosen_of(books, month)
  prove every row in rows { is_priced_against(row, schedule, chosen) } by {
    other_months_are_ignored(books, month, row.payment)
  }

  prove every account: Account {
    are_own_totals(totals.get(account) else Totals {}, account, schedule, chosen)
  } by {
    own_totals_stay(totals.get(account) else Totals {}, account, schedule, month, books)
  }

  prove are_totals_due(totals, schedule, chosen)
  rows_match_books(rows, totals, schedule, chosen)
}

proof fn own_totals_stay(
  totals: Totals,
  account: Account,
  schedule: Schedule,
  month: YearMonth?,
  books: [Payment],
) {
  require if is_chosen(account.month, month) {
    are_own_totals(totals, account, schedule, books)
  } else {
    totals == Totals {}
  }

  claim are_own_totals(totals, account, schedule, chosen_of(books, month))

  chosen = chosen_of(books, month)
  own = chosen.filter(payment => payment.account() == account)
  own_payments_stay(account, month, books)
  prove every payment in own {
    fee_due(schedule, chosen, payment) == fee_due(schedule, books, payment)
  } by {
    other_months_are_ignored(books, month, payment)
  }

  sum_same(
    own,
    payment => fee_due(schedule, chosen, payment),
    payment => fee_due(schedule, books, payment),
  )
}

proof fn own_payments_stay(account: Account, month: YearMonth?, books: [Payment]) {
  claim chosen_of(books, month).filter(payment => payment.account() == account)
    == if is_chosen(account.month, month) {
      books.filter(payment => payment.account() == account)
    } else {
      []
    }

  if books.size > 0 { own_payments_stay(account, month, books[..books.size - 1]) }
}

// Rows that were priced against the books are right, if they have every payment in the books. The
// summary's counts show that they have no other, and none twice.
//
// No other module uses this. It's public because `stet prove --list-claims` only lists public
// lemmas, and this is the one that shows that no payment is charged twice.
pub proof fn rows_match_books(
  rows: [Priced],
  totals: Map<Account, Totals>,
  schedule: Schedule,
  books: [Payment],
) {
  require has_no_repeats(books)
  require every payment in books { payments_in(rows).has(payment) }
  require every row in rows { is_priced_against(row, schedule, books) }
  require is_summary_of(totals, rows) and are_totals_due(totals, schedule, books)

  claim is_right_answer(rows, schedule)

  all = payments_in(rows)

  // In each account, there are as many rows as payments in the books, and a row for each of those.
  prove every payment in all + books { all.count_of(payment) == books.count_of(payment) } by {
    account = payment.account()
    own = all.filter(other => other.account() == account)
    own_in_books = books.filter(other => other.account() == account)
    prove own.size == rows.filter(row => row.payment.account() == account).size
    prove own.size == own_in_books.size
    prove own_in_books.all_distinct(other => other)
    same_items(own_in_books, own)
  }

  // So the rows have just the books' payments, and their order changes no earlier volume.
  prove is_permutation(all, books)
  permutation_distinct(all, books, payment => (payment.merchant, payment.id))
}

proof fn same_items(some_of: [Payment], all: [Payment]) {
  require some_of.all_distinct(payment => payment) and some_of.size == all.size
  require every payment in some_of { all.has(payment) }

  claim is_permutation(some_of, all)

  pigeonhole(some_of, payment => payment, all)
}
