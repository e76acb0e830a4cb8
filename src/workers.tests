import csv
import sim
import ./headers
import ./samples { Cleared, Sample, month_named, payment, three_tiers }
import ./tiers { Tier }

type FewWorkers = Int where 1 <= it <= 5

// Prices these files, each of which takes a random time to read.
fn run(files: Map<Text, Text>, workers: WorkerCount, month: YearMonth? = none) -> Report {
  price_all(three_tiers(), month, files.keys(), workers, name => {
    _ = tasks.sleep(1ms * Sim.below(4))
    files[name]
  })
}

fn dollars(cents: Int) -> Text { "{cents / 100}.{(cents % 100).zero_pad(2)}" }

fn model_row(sample: Sample, all: [Sample]) -> Text {
  (tier, fee) = sample.tier_and_fee(all)
  "{sample.id},{sample.merchant.name},{sample.cleared.utc},{dollars(sample.cents)},"
    + "{dollars(sample.earlier_cents(all))},{tier},{dollars(fee)}\n"
}

const sample_months: [Str] = ["2026-12", "2027-01", "2027-02", "2028-02", "2028-03"]

fn model_summary(all: [Sample], priced_months: [Str]) -> Text {
  var text = Text(headers.summary)
  for merchant in ["acme", "bolt"] {
    for month in priced_months {
      own = all.filter(sample => sample.merchant.name == merchant and sample.cleared.month == month)
      if own.is_empty() { continue }
      volume = own.sum(sample => Int(sample.cents))
      fees = own.sum(sample => sample.tier_and_fee(all).1)
      text += "{merchant},{month},{own.size},{dollars(volume)},{dollars(fees)}\n"
    }
  }

  text
}

// The model knows nothing of files or workers, so matching it shows that they make no difference.
test "any split, order and number of workers gives the model's answer" (
  arrivals: List<(Sample, Name)>,
  workers: FewWorkers,
) {
  check_against_model(arrivals, workers, none)
}

// The model still works out each row from all of the payments, as it does with no month.
test "one month gets the model's rows, and every other payment is counted" (
  arrivals: List<(Sample, Name)>,
  workers: FewWorkers,
  chosen: Cleared,
) {
  check_against_model(arrivals, workers, chosen.month)
}

fn check_against_model(arrivals: [(Sample, Name)], workers: FewWorkers, chosen: Str?) {
  var all = List<Sample>(), batches = Map<Text, List<Sample>>()
  for (sample, name) in arrivals {
    if all.any(other => other.repeats(sample)) { continue }  // Repeats have their own test.
    all.push(sample)
    batches.get_or_insert(name.name, []).push(sample)
  }

  var files = Map<Text, Text>()
  for name, batch in batches { files[name] = headers.batch + batch.map(input_row).join("") }
  report = run(files, workers, chosen.map(text => month_named(text)))
  priced_months = sample_months.filter(month => chosen is none or chosen == month)

  expect report.batches.map(file => file.name) == files.keys().sorted()
  for file in report.batches {
    priced = batches[file.name].filter(sample => priced_months.has(sample.cleared.month))
    expect file.text.value == headers.priced + priced.map(sample => model_row(sample, all)).join("")
  }

  expect report.summary == model_summary(all, priced_months)

  var left_out = Map<YearMonth, Int>()
  for sample in all {
    month = sample.cleared.month
    if not priced_months.has(month) { left_out.increment(month_named(month)) }
  }

  expect report.left_out == left_out
}

type Name = a | b | c | d

fn input_row(sample: Sample) -> Text {
  "{sample.id},{sample.merchant.name},{sample.cleared.written},{dollars(sample.cents)}\n"
}

fn batch_of(ids: [Str]) -> Text {
  headers.batch + ids.map(id => "{id},acme,2027-01-05T10:00:00Z,1\n").join("")
}

const awkward_names: [Str] = [
  "Acme", "acme", "Acme, Inc.", "the \"best\"", "a\tb", "=1+1", "007", "7", "café",
  "\\.",
]

fn cents_in(cell: Str) -> Int { cell.replace(".", "").to_int() else panic("it's an amount") }

// This goes by the files' text alone, as an accountant would.
test "awkward ids and merchants read back, and the summary is the sum of the rows as written" {
  var files = Map<Text, Text>(), sent = List<List<Text>>()
  for file_number, id in awkward_names {
    var text = Text(headers.batch)
    for merchant in awkward_names {
      row: List<Text> = [id, merchant, "2028-02-29T10:00:00Z", dollars(file_number * 155)]
      csv.add_exact_row(edit text, row, ',')
      sent.push(row)
    }

    files[file_number.zero_pad(2)] = text
  }

  report = run(files, 3)
  var rows = List<List<Text>>()
  for file in report.batches { rows.extend(csv.rows(file.text.value, ',')[1..]) }
  expect rows.map(row => copy row[..4]) == sent

  summary = csv.rows(report.summary, ',')
  expect summary[1..].map(line => line[0]) == awkward_names.map(name => Text(name)).sorted()
  for line in summary[1..] {
    own = rows.filter(row => row[1] == line[0])
    expect line[1] == "2028-02" and line[2] == "{own.size}"
    expect cents_in(line[3]) == own.sum(row => cents_in(row[3]))
    expect cents_in(line[4]) == own.sum(row => cents_in(row[6]))
  }
}

test "totals can go beyond the largest amount" {
  rows = ["1", "2", "3"].map(id => "{id},acme,2027-01-05T10:00:00Z,92233720368547758.07\n")
  report = run(Map.of_pairs([(Text("a"), headers.batch + rows.join(""))]), 1)
  expect report.batches[0].text.value.ends_with(",184467440737095516.14,3,922337203685477.58\n")
  expect report.summary.ends_with("\nacme,2027-01,3,276701161105643274.21,4611686018427388.00\n")
}

test "a repeated payment is refused in the same words, whichever worker meets it" {
  files = Map.of_pairs([
    (Text("c"), batch_of(["7", "8"])),
    (Text("b"), batch_of(["1", "8"])),
    (Text("a"), batch_of(["2", "7"])),
  ])

  workers = each(1, 3)
  simulate(only: [], () => {
    expect run(files, workers) fails Refusal {
      reason: "payment 7 of acme appears more than once, in a, c",
    }
  })
}

test "a payment that's twice in one batch is refused" {
  expect run(Map.of_pairs([(Text("a"), batch_of(["7", "7"]))]), 1) fails Refusal {
    reason: "payment 7 of acme appears more than once, in a",
  }
}

test "a repeat is refused, even if one copy or both would be left out" {
  files = Map.of_pairs([
    (Text("a"), batch_of(["7"])),
    (Text("b"), headers.batch + "7,acme,2027-02-05T10:00:00Z,1\n"),
  ])

  expect run(files, 2, month_named(each("2027-01", "2027-02", "2027-03"))) fails Refusal {
    reason: "payment 7 of acme appears more than once, in a, b",
  }
}

test "of two bad batches, the first by name is reported" {
  files = Map.of_pairs([
    (Text("c"), Text("")),
    (Text("b"), headers.batch + "1,acme,2027-01-05T10:00:00Z,-1\n"),
    (Text("a"), batch_of(["2"])),
  ])

  workers = each(1, 3)
  simulate(only: [], () => {
    expect run(files, workers) fails Refusal { reason: "b: amount: must be at least 0, on line 2" }
  })
}

test "each worker reads one batch at a time, beside the others" {
  schedule = Schedule([Tier { from_volume: 0, percent: 3, fixed_fee: 0 }])
  (workers, seconds) = each((1, 4), (2, 2), (4, 1))
  started = Clock.monotonic()
  _ = price_all(schedule, none, ["a", "b", "c", "d"], workers, name => {
    _ = tasks.sleep(1s)
    batch_of([name])
  })

  expect (Clock.monotonic() - started).seconds() == seconds
}

// Prices these payments as one batch, whatever the bookkeeper was told. Returns false on a panic.
fn passes_check(recorded: List<Payment>, priced: List<Payment>, month: YearMonth? = none) -> Bool {
  batch = Batch { name: "a", payments: Frozen.of(priced), repeats: [] }
  with Bookkeeper = mailbox.new() {
    tasks.cancel_when(() => {
      expect bookkeeper.record(Frozen.of(recorded)).is_empty()
      _ = tasks.isolated(() => price_batches(three_tiers(), month, [batch], 1)) catch _ {
        return false
      }

      true
    }, bookkeeper.serve)
  }
}

test "a run stops if its priced payments don't add up to the books" {
  sim.allow_panics(5)
  large = payment("1", "acme", "2027-01-05T10:00:00Z", 20)
  small = payment("2", "acme", "2027-01-06T10:00:00Z", 5)

  // At the top tier this has no volume and no fee, so only the count shows it.
  zero = payment("3", "acme", "2027-01-07T10:00:00Z", 0)
  recorded: List<Payment> = [large, small, zero]
  expect passes_check(recorded, [zero, small, large])
  expect not passes_check(recorded, [large, small])
  expect not passes_check(recorded, [large, small, zero, zero])
  expect not passes_check([large, small], recorded)

  // Only the fees show that this one was priced as if it came first.
  too_early = payment("2", "acme", "2027-01-04T10:00:00Z", 5)
  expect not passes_check(recorded, [large, too_early, zero])

  // Only the volume shows an extra cent, whose fee rounds away.
  expect not passes_check(recorded, [large, Payment { ..small, amount: 5.01 }, zero])
}

test "one month's run is checked against that month's books" {
  sim.allow_panics(1)
  january = payment("1", "acme", "2027-01-05T10:00:00Z", 20)
  february = payment("2", "acme", "2027-02-05T10:00:00Z", 5)
  expect passes_check([january, february], [february, january], month_named("2027-01"))
  expect not passes_check([january, february], [february], month_named("2027-01"))
}
