// The books of merchants' monthly volumes.
//
// A payment that cleared earlier can turn up in any batch. So open books only take payments in,
// and only closed books can say what volume came before a payment.
import maps
import ./money { Cents }
import ./payments {
  Account, Payment, PaymentKey, are_volumes_of, earlier_volume, has_no_repeats, is_repeat,
}
import ./pricing { Totals, are_own_totals, are_totals_due, fee_due }
import ./tiers { Schedule }
import ./timeline { Timeline, amount_before }

pub type OpenBooks {
  pub readonly payments: Map<PaymentKey, Payment> = Map(),
  pub readonly volumes: Map<Account, Cents> = Map(),
}
  // No payment is in the books twice.
  claim every key, payment in @payments { payment.key() == key }
  claim has_no_repeats(@payments.values())

  // Only an account that has a payment is tracked, and its volume is the sum of its payments.
  claim every account: Account {
    @volumes.has(account) == @payments.values().any(payment => payment.account() == account)
  }

  claim every account: Account {
    (@volumes.get(account) else 0)
      == maps.sum(@payments, payment => if payment.account() == account {
        payment.amount.units
      } else {
        0
      })
  }

pub fn OpenBooks.new() -> OpenBooks {
  claim result.payments.is_empty()

  OpenBooks {}
}

// Returns false, and changes nothing, if the merchant already has a payment with this id.
pub fn OpenBooks.record(edit self, payment: Payment) -> Bool {
  claim result == not (old @payments).has(payment.key())
  claim result == not is_repeat(payment, old @payments.values())
  claim if result {
    @payments.has(payment.key()) and @payments.values() == old @payments.values() + [payment]
  } else {
    identical(self, old self)
  }

  key = payment.key()
  if @payments.has(key) { return false }
  @payments[key] = payment
  @volumes.get_or_insert(payment.account(), 0) += payment.amount.units
  true
}

// Returns the payments that were left out, as they were there already.
pub fn OpenBooks.record_batch(edit self, batch: [Payment]) -> List<PaymentKey> {
  claim result == repeats_in(batch, old @payments.values()).map(payment => payment.key())
  claim @payments.values() == old @payments.values() + firsts_in(batch, old @payments.values())
  claim result.is_empty() == has_no_repeats(old @payments.values() + batch)
  claim if result.is_empty() { @payments.values() == old @payments.values() + batch }

  spec seen = @payments.values()
  var repeats = List<PaymentKey>()
  for at, payment in batch {
    invariant repeats == repeats_in(batch[..at], seen).map(repeat => repeat.key())
    invariant @payments.values() == seen + firsts_in(batch[..at], seen)
    invariant every other: Payment {
      is_repeat(other, @payments.values()) == is_repeat(other, seen + batch[..at])
    }

    invariant repeats.is_empty() == has_no_repeats(seen + batch[..at])
    invariant if repeats.is_empty() { @payments.values() == seen + batch[..at] }

    if not @record(payment) { repeats.push(payment.key()) }
  }

  repeats
}

// The payments of a batch that repeat one that was seen before it, or an earlier one of its own.
pub spec fn repeats_in(batch: [Payment], seen: [Payment]) -> [Payment] {
  last = batch.last() else return []
  earlier = batch[..batch.size - 1]
  repeats_in(earlier, seen) + if is_repeat(last, seen + earlier) { [last] } else { [] }
}

// The rest of the batch.
pub spec fn firsts_in(batch: [Payment], seen: [Payment]) -> [Payment] {
  claim every payment in result { batch.has(payment) }

  last = batch.last() else return []
  earlier = batch[..batch.size - 1]
  firsts_in(earlier, seen) + if is_repeat(last, seen + earlier) { [] } else { [last] }
}

pub type ClosedBooks {
  timelines: Map<Account, Timeline>,
  volumes: Map<Account, Cents>,
  pub readonly payments: ProofOnly<List<Payment>>,
}
  claim has_no_repeats(@payments)
  claim are_volumes_of(@volumes, @payments)
  claim every account, _ in @timelines { @volumes.has(account) }
  claim every payment in @payments { @timelines.has(payment.account()) }
  claim every account, timeline in @timelines {
    is_permutation(timeline.payments, @payments.filter(payment => payment.account() == account))
  }

pub fn OpenBooks.close(self) -> ClosedBooks {
  claim result.payments == @payments.values()

  payments = @payments.values()
  groups = payments.group_by(payment => payment.account())
  var timelines = Map<Account, Timeline>()
  for account, group in groups { timelines[account] = Timeline(group) }
  ClosedBooks { timelines, volumes: @volumes, payments: proof_only(payments) }
}

// Returns the volume that decides this payment's tier.
pub fn ClosedBooks.volume_before(self, payment: Payment) -> Cents {
  claim result == earlier_volume(@payments, payment)

  proof only_own_account_counts(self, payment)
  timeline = @timelines.get(payment.account()) else return 0
  timeline.volume_before(payment)
}

// Returns what each account's priced payments should add up to. It's worked out from the books
// alone, so it can show that a payment was lost or mispriced on its way through a worker.
pub fn ClosedBooks.totals(self, schedule: Schedule) -> Map<Account, Totals> {
  claim are_totals_due(result, schedule, @payments)

  var totals = Map<Account, Totals>()
  for account, _ in @timelines {
    invariant every each: Account {
      totals.has(each) == (@timelines.has(each) and not _rest.has(each))
    }

    invariant every each, found in totals { are_own_totals(found, each, schedule, @payments) }

    totals[account] = @totals_of(account, schedule)
  }

  prove every account: Account { @timelines.has(account) == @volumes.has(account) }
  totals
}

fn ClosedBooks.totals_of(self, account: Account, schedule: Schedule) -> Totals {
  require @timelines.has(account)

  claim are_own_totals(result, account, schedule, @payments)

  timeline = @timelines[account]
  spec own = @payments.filter(payment => payment.account() == account)
  prove own.all_distinct(payment => payment.id)
  prove timeline.payments.all_distinct(payment => payment.id)
  prove every payment in own {
    timeline.fee_for(payment, schedule) == fee_due(schedule, @payments, payment)
  } by {
    only_own_account_counts(self, payment)
  }

  proof permutation_sum(timeline.payments, own, payment => timeline.fee_for(payment, schedule))
  Totals {
    payments: timeline.payments.size,
    volume: @volumes[account],
    fees: timeline.fees(schedule),
  }
}

// Only the payment's own account counts, and sorting that doesn't change its sum.
proof fn only_own_account_counts(books: ClosedBooks, payment: Payment) {
  claim earlier_volume(books.payments, payment)
    == if books.timelines.get(payment.account()) is some(timeline) {
      timeline.payments.sum(other => amount_before(other, payment))
    } else {
      0
    }

  same_account = books.payments.filter(other => other.account() == payment.account())
  prove earlier_volume(books.payments, payment)
    == same_account.sum(other => amount_before(other, payment))

  if books.timelines.get(payment.account()) is some(timeline) {
    permutation_sum(timeline.payments, same_account, other => amount_before(other, payment))
  }
}
