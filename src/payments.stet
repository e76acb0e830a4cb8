// A payment, and which other payments count toward its tier.
import csv
import time { Date, Timestamp, YearMonth }
import unicode
import ./clearing { ClearingTime }
import ./money { Amount, Cents }

// A stray space would silently split a merchant's volume in two, or hide a repeated payment.
pub type Id = Text
  where not it.is_empty() and not is_padded(it), "can't be empty, or begin or end with a space"

// `unicode.trim` doesn't count these as spaces. The second is also the byte-order mark.
const zero_width_spaces: [Str] = ["\u{200b}", "\u{feff}"]

fn is_padded(text: Str) -> Bool {
  unicode.trim(text).size < text.size
    or zero_width_spaces.any(space => text.starts_with(space) or text.ends_with(space))
}

pub data Payment { id: Id, merchant: Id, cleared_at: ClearingTime, amount: Amount }
pub Payment is csv.Csv { id as "payment_id" }

// What tells one payment from another. Two merchants may use the same id.
pub data PaymentKey { merchant: Id, id: Id }
pub PaymentKey is Ordered

// Volume is counted for each merchant in each calendar month.
pub data Account { merchant: Id, month: YearMonth }
pub Account is Ordered

pub fn Payment.key(self) -> PaymentKey {
  claim result.merchant == @merchant and result.id == @id

  PaymentKey { merchant: @merchant, id: @id }
}

pub fn Payment.account(self) -> Account {
  claim result.merchant == @merchant

  // Its month is the one calendar month that the payment cleared in.
  claim every month: YearMonth {
    (result.month == month) == falls_in(@cleared_at.instant, month)
  }

  Account { merchant: @merchant, month: @month() }
}

pub fn Payment.month(self) -> YearMonth {
  claim every month: YearMonth { (result == month) == falls_in(@cleared_at.instant, month) } by {
    date_has_its_month(@cleared_at.instant, month)
  }

  time.date(@cleared_at.instant.moment()).year_month()
}

pub fn Payment.is_before(self, other: Payment) -> Bool {
  (@cleared_at, @id[..]) < (other.cleared_at, other.id[..])
}

// Whether the merchant already has a payment with this id, whatever its time and amount.
pub spec fn is_repeat(payment: Payment, seen: [Payment]) -> Bool {
  any other in seen {
    other.merchant == payment.merchant and other.id == payment.id
  }
}

pub spec fn has_no_repeats(all: [Payment]) -> Bool {
  all.all_distinct(payment => (payment.merchant, payment.id))
}

pub spec fn are_volumes_of(volumes: Map<Account, Cents>, all: [Payment]) -> Bool {
  every account: Account {
    own = all.filter(payment => payment.account() == account)
    volumes.has(account) == (own.size > 0)
      and (volumes.get(account) else 0) == own.sum(payment => payment.amount.units)
  }
}

// The spec's rule: the volume of the merchant's payments that cleared earlier in the same month,
// with ties broken by id.
pub spec fn earlier_volume(all: [Payment], payment: Payment) -> Int {
  all.sum(other => if counts_toward(other, payment) { other.amount.units } else { 0 })
}

pub spec fn counts_toward(other: Payment, payment: Payment) -> Bool {
  other.merchant == payment.merchant
    and is_same_month(other.cleared_at.instant, payment.cleared_at.instant)
    and (other.cleared_at < payment.cleared_at
      or (other.cleared_at == payment.cleared_at and other.id < payment.id))
}

pub spec fn is_same_month(one: Timestamp, another: Timestamp) -> Bool {
  any month: YearMonth { falls_in(one, month) and falls_in(another, month) }
}

// A month begins at midnight UTC on its first day, and lasts for its number of days.
pub spec fn falls_in(instant: Timestamp, month: YearMonth) -> Bool {
  first_day = time.epoch_day(Date { year: month.year, month: month.month, day: 1 })
  days = time.month_length(month.year, month.month)
  (seconds, _) = instant.to_parts()
  first_day * 86_400 <= seconds < (first_day + days) * 86_400
}

proof fn date_has_its_month(instant: Timestamp, month: YearMonth) {
  claim (time.date(instant.moment()).year_month() == month) == falls_in(instant, month)

  date = time.date(instant.moment())
  first = Date { year: month.year, month: month.month, day: 1 }
  last = Date { ..first, day: time.month_length(month.year, month.month) }

  // A date is in a month just when its day number is between those of the first and last days.
  time.epoch_day_is_monotonic(date, first)
  time.epoch_day_is_monotonic(last, date)
}

pub proof fn arrival_order_is_ignored(one: [Payment], another: [Payment], payment: Payment) {
  require is_permutation(one, another)

  claim earlier_volume(one, payment) == earlier_volume(another, payment)
}

// No payment is moved to another tier by its own amount, by a later payment or by another
// merchant's.
pub proof fn others_are_ignored(all: [Payment], added: Payment, payment: Payment) {
  require added == payment
    or added.cleared_at > payment.cleared_at
    or added.merchant != payment.merchant

  claim earlier_volume(all + [added], payment) == earlier_volume(all, payment)
}

// No merchant keeps a discount from volume that's over a month old.
pub proof fn old_volume_is_ignored(all: [Payment], added: Payment, payment: Payment) {
  require payment.cleared_at.instant.to_parts().0 - added.cleared_at.instant.to_parts().0
    >= 31 * 86_400

  claim earlier_volume(all + [added], payment) == earlier_volume(all, payment)
}
