import ./money { Amount }
import ./payments { Payment }
import ./samples { payment, run_of }

fn billed() -> Priced {
  sale = payment("p1", "acme", "2027-01-05T10:00:00Z", 100)
  Priced { payment: sale, earlier_volume: 0, tier: 0, fee: 320 }
}

fn reason_for(current: [Priced]) -> Reason? {
  between(run_of([billed()]), run_of(current)).first()?.reason
}

fn resent(cleared_at: Str, amount: Amount, fee: u16) -> Priced {
  Priced { ..billed(), payment: payment("p1", "acme", cleared_at, amount), fee }
}

test "a correction gives the first reason that fits" {
  expect reason_for([]) == :removed
  expect reason_for([resent("2027-02-05T10:00:00Z", each(100, 50), each(320, 280))]) == :moved
  expect reason_for([resent("2028-01-05T10:00:00Z", 100, 320)]) == :moved
  expect reason_for([resent("2027-01-05T10:00:00Z", 50, 280)]) == :amended
  expect reason_for([resent("2027-01-05T10:00:00.000000001Z", 100, 280)]) == :amended
  expect reason_for([resent("2027-01-05T11:00:00+01:00", 100, 280)]) == :repriced
}

test "a fee that stands has no correction, whatever else changed in its month" {
  expect reason_for([billed()]) is none
  expect reason_for([Priced { ..resent("2027-01-31T10:00:00Z", 50, 320), tier: 2 }]) is none
}

test "another merchant's payment with the same id isn't a match" {
  other = Payment { ..billed().payment, merchant: "Acme" }
  expect reason_for([Priced { ..billed(), payment: other }]) == :removed
}

test "a payment that leaves its month is credited there, even if it was free" {
  fee = each(0, 320)
  reason = each(Reason.removed, Reason.moved)
  current = if reason is :moved {
    run_of([resent("2026-12-31T10:00:00Z", 100, 280)])
  } else {
    Run()
  }

  expect between(run_of([Priced { ..billed(), fee }]), current) == [
    Correction {
      account: billed().payment.account(),
      id: "p1",
      reason,
      old_tier: 0,
      new_tier: none,
      old_fee: fee,
      new_fee: 0,
    },
  ]
}

test "corrections are sorted by merchant, month and id, byte by byte" {
  in_order = [
    payment("z", "Bolt", "2027-02-05T10:00:00Z", 1),
    payment("z", "acme", "2026-12-05T10:00:00Z", 1),
    payment("10", "acme", "2027-01-06T10:00:00Z", 1),
    payment("9", "acme", "2027-01-05T10:00:00Z", 1),
    payment("1", "acme inc", "2026-01-05T10:00:00Z", 1),
  ]

  earlier = run_of(in_order.reversed().map(sale => Priced { ..billed(), payment: sale }))
  expect between(earlier, Run()).map(correction => (correction.account, correction.id))
    == in_order.map(sale => (sale.account(), sale.id))
}
