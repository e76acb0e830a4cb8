import ./samples { payment }

test "volume is tracked for each merchant and month" {
  january = payment("1", "acme", "2027-01-05T10:00:00Z", 10)
  february = payment("2", "acme", "2027-02-05T10:00:00Z", 20)
  elsewhere = payment("1", "bolt", "2027-01-05T10:00:00Z", 40)
  var books = OpenBooks()
  for each in [january, february, elsewhere, Payment { ..january, id: "3" }] {
    expect books.record(each)
  }

  expect books.volumes == Map.of_pairs([
    (january.account(), Cents(2000)),
    (february.account(), Cents(2000)),
    (elsewhere.account(), Cents(4000)),
  ])
}

test "a merchant's payment id is only recorded once, even in another month" {
  first = payment("1", "acme", "2027-01-05T10:00:00Z", 10)
  var books = OpenBooks()
  expect books.record(first)
  expect not books.record(first)
  expect not books.record(payment("1", "acme", "2027-02-05T10:00:00Z", 20))
  expect books.volumes.values() == [1000]
}
