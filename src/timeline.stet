// One account's payments in clearing order, with the running volume at each.
import ./money { Cents }
import ./payments { Payment }
import ./tiers { Schedule, fee_after }

pub type Timeline { pub readonly payments: List<Payment>, running_volumes: List<Cents> }
  claim @payments.sorted(Payment.is_before)
  claim @running_volumes.size == @payments.size + 1
  claim every at, volume in @running_volumes {
    volume == @payments[..at].sum(payment => payment.amount.units)
  }

pub fn Timeline.new(take payments: List<Payment>) -> Timeline {
  claim is_permutation(result.payments, old payments)

  payments.sort_with(Payment.is_before)
  var running_volumes: List<Cents> = [0]
  for at, payment in payments {
    running_volumes.push(running_volumes[at] + payment.amount.units)
  }

  Timeline { payments, running_volumes }
}

pub fn Timeline.volume_before(self, payment: Payment) -> Cents {
  claim result == @payments.sum(other => amount_before(other, payment))

  @running_volumes[@payments.partition_point(other => other.is_before(payment))]
}

// Adds up the fees in clearing order, which takes no search.
pub fn Timeline.fees(self, schedule: Schedule) -> Cents {
  proved require @payments.all_distinct(payment => payment.id)

  claim result == @payments.sum(payment => @fee_for(payment, schedule))

  var fees: Cents = 0
  for at, payment in @payments {
    invariant fees == @payments[..at].sum(earlier => @fee_for(earlier, schedule))

    // No two payments tie, so the ones before this are just the ones that the loop has passed.
    prove every place, other in @payments { other.is_before(payment) == (place < at) }
    prove @running_volumes[at] == @payments.sum(other => amount_before(other, payment))
    fees += schedule.fee(payment.amount, @running_volumes[at])
  }

  fees
}

pub spec fn Timeline.fee_for(self, payment: Payment, schedule: Schedule) -> Int {
  fee_after(schedule, @payments.sum(other => amount_before(other, payment)), payment.amount)
}

pub spec fn amount_before(other: Payment, payment: Payment) -> Int {
  if other.is_before(payment) { other.amount.units } else { 0 }
}
