import ./samples { payment }

test "volume is tracked for each merchant and month" {
  january = payment("1", "acme", "2027-01-05T10:00:00Z", 10)
  february = payment("2", "acme", "2027-02-05T10:00:00Z", 20)
  elsewhere = payment("1", "bolt", "2027-01-05T10:00:00Z", 40)
  var books = OpenBooks()
  for each in [january, february, elsewhere, Payment { ..january, id: "3" }] {
    expect books.record(each)
  }

  expect books.volumes == Map.of_pairs([
    (january.account(), Cents(2000)),
    (february.account(), Cents(2000)),
    (elsewhere.account(), Cents(4000)),
  ])
}

test "a merchant's payment id is only recorded once, even in another month" {
  first = payment("1", "acme", "2027-01-05T10:00:00Z", 10)
  var books = OpenBooks()
  expect books.record(first)
  expect not books.record(first)
  expect not books.record(payment("1", "acme", "2027-02-05T10:00:00Z", 20))
  expect books.volumes.values() == [1000]
}

test "a batch's repeats are reported in order, and its other payments are recorded" {
  known = payment("1", "acme", "2027-01-05T10:00:00Z", 1)
  fresh = payment("2", "acme", "2027-01-05T10:00:00Z", 2)
  elsewhere = payment("1", "bolt", "2027-01-05T10:00:00Z", 4)
  var books = OpenBooks()
  expect books.record_batch([known]).is_empty()
  expect books.record_batch([fresh, Payment { ..fresh, amount: 8 }, known, elsewhere, known])
    == [fresh.key(), known.key(), known.key()]
  expect books.payments.values() == [known, fresh, elsewhere]
}

test "closed books go by clearing time, and not by arrival" {
  arrivals = [
    payment("late", "acme", "2027-01-20T10:00:00Z", 1),
    payment("tie-b", "acme", "2027-01-10T10:00:00Z", 2),
    payment("other", "bolt", "2027-01-02T10:00:00Z", 4),
    payment("tie-a", "acme", "2027-01-10T10:00:00Z", 8),
    payment("december", "acme", "2026-12-31T23:59:59Z", 16),
    payment("early", "acme", "2027-01-01T00:00:00Z", 32),
    payment("last-year", "acme", "2026-01-05T00:00:00Z", 64),
  ]

  var books = OpenBooks()
  for each in arrivals { expect books.record(each) }
  closed = books.close()
  expect arrivals.map(each => closed.volume_before(each)) == [4200, 4000, 0, 3200, 0, 0, 0]
}
