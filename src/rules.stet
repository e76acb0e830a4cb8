// The spec's rules for a run as a whole. These are about its rows, whichever files they're in.
import ./payments { Account, Payment, earlier_volume, has_no_repeats }
import ./pricing { Priced, Totals, are_totals_due, fee_due, is_summary_of }
import ./tiers { Schedule, tier_after }

// No payment is charged twice, and each is priced against all of the others.
pub spec fn is_right_answer(rows: [Priced], schedule: Schedule) -> Bool {
  has_no_repeats(payments_in(rows))
    and every row in rows { is_priced_against(row, schedule, payments_in(rows)) }
}

pub spec fn payments_in(rows: [Priced]) -> [Payment] { rows.map(row => row.payment) }

pub spec fn is_priced_against(row: Priced, schedule: Schedule, all: [Payment]) -> Bool {
  row.earlier_volume == earlier_volume(all, row.payment)
    and row.tier == tier_after(schedule, earlier_volume(all, row.payment))
    and row.fee == fee_due(schedule, all, row.payment)
}

// Rows that were priced against the books are right, if they have every payment in the books. The
// summary's counts show that they have no other, and none twice.
pub proof fn rows_match_books(
  rows: [Priced],
  totals: Map<Account, Totals>,
  schedule: Schedule,
  books: [Payment],
) {
  require has_no_repeats(books)
  require every payment in books { payments_in(rows).has(payment) }
  require every row in rows { is_priced_against(row, schedule, books) }
  require is_summary_of(totals, rows) and are_totals_due(totals, schedule, books)

  claim is_right_answer(rows, schedule)

  all = payments_in(rows)
  prove every payment in all + books { all.count_of(payment) == books.count_of(payment) } by {
    account = payment.account()
    own = all.filter(other => other.account() == account)
    own_in_books = books.filter(other => other.account() == account)
    prove own.size == rows.filter(row => row.payment.account() == account).size
    prove own.size == own_in_books.size
    prove own_in_books.all_distinct(other => other)
    same_items(own_in_books, own)
    permutation_count_of(own_in_books, own, payment)
    prove own.count_of(payment) == all.count_of(payment)
    prove own_in_books.count_of(payment) == books.count_of(payment)
  }

  prove is_permutation(all, books)
  permutation_distinct(all, books, payment => (payment.merchant, payment.id))
  prove every row in rows { is_priced_against(row, schedule, all) } by {
    payments.arrival_order_is_ignored(all, books, row.payment)
  }
}

proof fn same_items(some_of: [Payment], all: [Payment]) {
  require some_of.all_distinct(payment => payment) and some_of.size == all.size
  require every payment in some_of { all.has(payment) }

  claim is_permutation(some_of, all)

  pigeonhole(some_of, payment => payment, all)
}
