import ./samples { Sample, payment, run_of }

// A payment with any tier and fee, as if any table of tiers had priced it.
data Row { sample: Sample, tier: Few, fee: Few }
type Few = Int where 0 <= it <= 2

// What becomes of a payment between two runs.
type Fate = kept | dropped | priced_again(tier: Few, fee: Few) | resent(Row)

fn Row.priced(self) -> Priced {
  Priced { payment: @sample.payment(), earlier_volume: 0, tier: @tier, fee: @fee }
}

fn Row.account_name(self) -> Text { "{@sample.merchant.name} {@sample.cleared.month}" }

fn Row.after(self, fate: Fate) -> Row? {
  match fate {
    :kept => self
    :dropped => none
    :priced_again(tier, fee) => Row { ..self, tier, fee }
    :resent(row) => Row {
      ..row,
      sample: Sample { ..row.sample, merchant: @sample.merchant, id: @sample.id },
    }
  }
}

fn without_repeats(rows: [Row]) -> List<Row> {
  var firsts = List<Row>()
  for row in rows {
    if not firsts.any(first => first.sample.repeats(row.sample)) { firsts.push(row) }
  }

  firsts
}

fn bill_for(earlier: [Row], current: [Row]) -> Bill {
  Bill(run_of(earlier.map(row => row.priced())), run_of(current.map(row => row.priced())))
}

// Finds a payment's correction the slow way. It returns the reason, the new tier and the new fee.
fn model_correction(before: Row, current: [Row]) -> (Text, Int?, Int)? {
  after =
    current.first_where(row => row.sample.repeats(before.sample)) else return ("removed", none, 0)
  if after.account_name() != before.account_name() { return ("moved", none, 0) }
  was_amended = after.sample.cents != before.sample.cents
    or after.sample.cleared.rank != before.sample.cleared.rank
  if after.fee != before.fee and was_amended { return ("amended", after.tier, after.fee) }
  if after.fee != before.fee { return ("repriced", after.tier, after.fee) }
  none
}

test "a bill matches a slow model, and makes up the difference between the runs" (
  history: List<(Row, Fate)>,
  arrivals: List<Row>,
) {
  earlier = without_repeats(history.map(((row, _)) => row))
  current = without_repeats(history.filter_map(((row, fate)) => row.after(fate)) + arrivals)
  bill = bill_for(earlier, current)

  corrected = earlier
    .filter(row => model_correction(row, current) is not none)
    .sorted_by(row => "{row.account_name()} {row.sample.id}")
  expect bill.corrections.size == corrected.size
  for at, found in bill.corrections {
    before = corrected[at]
    expect found.account == before.priced().payment.account() and found.id == "{before.sample.id}"
    expect found.old_tier == before.tier and found.old_fee == before.fee
    expect model_correction(before, current) is some((reason, tier, fee))
      and found.reason.name == reason
      and found.new_tier == tier
      and found.new_fee == fee
  }

  expect Set.of(bill.lines.map((account, _) => "{account.merchant} {account.month}"))
    == Set.of((earlier + current).map(row => row.account_name()))
  for account, line in bill.lines {
    name = "{account.merchant} {account.month}"
    before = earlier.filter(row => row.account_name() == name)
    after = current.filter(row => row.account_name() == name)
    added = after.filter(row => not before.any(other => other.sample.repeats(row.sample)))
    expect line.fees_before == before.sum(row => Int(row.fee))
    expect line.added_payments == added.size and line.added_fees == added.sum(row => Int(row.fee))
    expect line.fees_before + line.to_bill() == after.sum(row => Int(row.fee))
  }

  expect bill.total().to_bill()
    == current.sum(row => Int(row.fee)) - earlier.sum(row => Int(row.fee))

  reordered = bill_for(earlier.reversed(), current.sorted_by(row => row.sample.cents))
  expect reordered.corrections == bill.corrections and reordered.lines == bill.lines
}

test "a moved payment is credited in its old month, and added in its new one" {
  january = payment("p1", "acme", "2027-01-01T00:00:00Z", 100)
  december = payment("p1", "acme", "2026-12-31T23:59:60Z", 100)
  bill = Bill(
    run_of([Priced { payment: january, earlier_volume: 0, tier: 0, fee: 320 }]),
    run_of([Priced { payment: december, earlier_volume: 100_000, tier: 1, fee: 280 }]),
  )

  expect bill.lines == Map.of_pairs([
    (january.account(), Line { fees_before: 320, corrections: -320 }),
    (december.account(), Line { added_payments: 1, added_fees: 280 }),
  ])
  expect bill.total().to_bill() == -40
}
