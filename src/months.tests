import ./samples { month_named, payment }

fn five_payments() -> Frozen<List<Payment>> {
  Frozen.of([
    payment("late", "acme", "2027-02-01T00:30:00+01:00", 1),
    payment("early", "bolt", "2027-01-31T23:30:00-01:00", 1),
    payment("leap", "bolt", "2026-12-31T23:59:60Z", 1),
    payment("first", "acme", "2027-01-01T00:00:00Z", 1),
    payment("next year", "acme", "2028-01-15T00:00:00Z", 1),
  ])
}

fn ids_in(chosen: YearMonth?) -> Text {
  select(five_payments(), chosen).value.map(each => Text(each.id)).join(", ")
}

test "a month's payments are chosen by UTC, and keep their order" {
  expect ids_in(month_named("2027-01")) == "late, first"
  expect ids_in(month_named("2026-12")) == "leap"
  expect ids_in(month_named("2027-03")) == ""
}

test "the other payments are counted by month, across merchants and batches" {
  var counts = Map<YearMonth, Int>()
  count_left_out(edit counts, five_payments().value, month_named("2027-02"))
  count_left_out(edit counts, five_payments().value[..2], month_named("2027-02"))
  count_left_out(edit counts, [], month_named("2027-02"))
  expect counts.map((month, count) => "{month}: {count}").sorted()
    == ["2026-12: 1", "2027-01: 3", "2028-01: 1"]
}

test "with no month, nothing is left out" {
  var counts = Map<YearMonth, Int>()
  count_left_out(edit counts, five_payments().value, none)
  expect counts.is_empty() and ids_in(none) == "late, early, leap, first, next year"
}
