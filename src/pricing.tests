import ./samples { payment }
import ./tiers { Tier }

fn two_tiers() -> Schedule {
  Schedule([
    Tier { from_volume: 0, percent: 3, fixed_fee: 0 },
    Tier { from_volume: 1000, percent: 2, fixed_fee: 0 },
  ]) catch _ {
    panic("these tiers are valid")
  }
}

test "the payment that crosses a threshold stays at the lower tier" {
  crossing = payment("1", "acme", "2027-01-05T10:00:00Z", 5000)
  next = payment("2", "acme", "2027-01-06T10:00:00Z", 100)
  expect price_batch(two_tiers(), [crossing, next], [99_999, 599_999]) == [
    Priced { payment: crossing, earlier_volume: 99_999, tier: 0, fee: 15_000 },
    Priced { payment: next, earlier_volume: 599_999, tier: 1, fee: 200 },
  ]
}

test "a summary adds up the rounded fees, and is checked against the books" {
  january = payment("1", "acme", "2027-01-05T10:00:00Z", 0.50)
  february = payment("2", "acme", "2027-02-05T10:00:00Z", 100)
  payments = [january, february, Payment { ..january, id: "3" }]
  var summary = Summary()
  for priced in price_batch(two_tiers(), payments, [0, 0, 50]) { summary.add(priced) }
  expect summary.totals.values() == [
    Totals { payments: 2, volume: 100, fees: 4 },
    Totals { payments: 1, volume: 10_000, fees: 300 },
  ]

  var in_books =
    Map.of_pairs([(february.account(), Totals { payments: 1, volume: 10_000, fees: 300 })])
  expect not summary.agrees_with(in_books)
  right = Totals { payments: 2, volume: 100, fees: 4 }
  for wrong in [
    Totals { ..right, payments: 3 },
    Totals { ..right, volume: 50 },
    Totals { ..right, fees: 3 },
  ] {
    in_books[january.account()] = wrong
    expect not summary.agrees_with(in_books)
  }

  in_books[january.account()] = right
  expect summary.agrees_with(in_books)
  expect not Summary().agrees_with(in_books)
}
