// A payment, and which other payments count toward its tier.
import csv
import time { Timestamp, YearMonth }
import ./money { Amount }

// A stray space would silently split a merchant's volume in two, or hide a repeated payment.
pub type Id = Text
  where not it.is_empty() and it.trim().size == it.size,
    "can't be empty, or begin or end with a space"

pub data Payment { id: Id, merchant: Id, cleared_at: Timestamp, amount: Amount }
pub Payment is csv.Csv { id as "payment_id" }

// What tells one payment from another. Two merchants may use the same id.
pub data PaymentKey { merchant: Id, id: Id }
pub PaymentKey is Ordered

// Volume is counted for each merchant in each calendar month.
pub data Account { merchant: Id, month: YearMonth }
pub Account is Ordered

pub fn Payment.key(self) -> PaymentKey {
  claim result.merchant == @merchant and result.id == @id

  PaymentKey { merchant: @merchant, id: @id }
}

pub fn Payment.account(self) -> Account {
  claim result.merchant == @merchant

  Account { merchant: @merchant, month: time.date(@cleared_at.moment()).year_month() }
}

pub fn Payment.is_before(self, other: Payment) -> Bool {
  (@cleared_at, @id[..]) < (other.cleared_at, other.id[..])
}

// The spec's rule: the volume of the merchant's payments that cleared earlier in the same month,
// with ties broken by id.
pub spec fn earlier_volume(all: [Payment], payment: Payment) -> Int {
  all.sum(other => if counts_toward(other, payment) { other.amount.units } else { 0 })
}

pub spec fn counts_toward(other: Payment, payment: Payment) -> Bool {
  other.merchant == payment.merchant
    and other.account().month == payment.account().month
    and (other.cleared_at < payment.cleared_at
      or (other.cleared_at == payment.cleared_at and other.id < payment.id))
}

pub proof fn arrival_order_is_ignored(one: [Payment], another: [Payment], payment: Payment) {
  require is_permutation(one, another)

  claim earlier_volume(one, payment) == earlier_volume(another, payment)
}

// No payment is moved to another tier by its own amount, by a later payment or by another
// merchant's.
pub proof fn others_are_ignored(all: [Payment], added: Payment, payment: Payment) {
  require added == payment
    or added.cleared_at > payment.cleared_at
    or added.merchant != payment.merchant

  claim earlier_volume(all + [added], payment) == earlier_volume(all, payment)
}
