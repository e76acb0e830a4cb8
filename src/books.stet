// The books of merchants' monthly volumes.
//
// A payment that cleared earlier can turn up in any batch. So open books only take payments in,
// and only closed books can say what volume came before a payment.
import maps
import ./money { Cents }
import ./payments { Account, Payment, PaymentKey, earlier_volume }

pub type OpenBooks {
  pub readonly payments: Map<PaymentKey, Payment> = Map(),
  pub readonly volumes: Map<Account, Cents> = Map(),
}
  // An account's tracked volume is the sum of its payments.
  claim every account: Account {
    (@volumes.get(account) else 0)
      == maps.sum(@payments, payment => if payment.account() == account {
        payment.amount.units
      } else {
        0
      })
  }

pub fn OpenBooks.new() -> OpenBooks {
  claim result.payments.is_empty()

  OpenBooks {}
}

// Returns false, and changes nothing, if the merchant already has a payment with this id.
pub fn OpenBooks.record(edit self, payment: Payment) -> Bool {
  claim result == not (old @payments).has(payment.key())
  claim if result {
    @payments.has(payment.key()) and @payments.values() == old @payments.values() + [payment]
  } else {
    identical(self, old self)
  }

  key = payment.key()
  if @payments.has(key) { return false }
  @payments[key] = payment
  @volumes.get_or_insert(payment.account(), 0) += payment.amount.units
  true
}
