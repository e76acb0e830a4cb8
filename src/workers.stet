// Prices many batches at once.
//
// The workers make two passes. In the first they read each batch and record it with the bookkeeper.
// No fee can be known until all of them have, since the last batch may hold the month's first
// payment. In the second pass they ask for each payment's earlier volume, and work out its fee.
import cores
import tasks
import server/mailbox
import ./bookkeeper { Bookkeeper }
import ./inputs { Invalid }
import ./outputs
import ./payments { Payment, PaymentKey }
import ./pricing { Priced, Summary }
import ./tiers { Schedule }

pub type WorkerCount = Int where it >= 1

// The text of each file that a run writes.
pub data Report { batches: List<PricedFile>, summary: Text }
pub data PricedFile { name: Text, text: Frozen<Text> }

// `repeats` has the payments that the bookkeeper had already seen.
type Batch { name: Text, payments: Frozen<List<Payment>>, repeats: List<PaymentKey> }
type Reading = recorded(Batch) | refused(Invalid)
type PricedBatch { file: PricedFile, payments: Frozen<List<Priced>> }

// Prices the batches with these names, whose text comes from `read_batch`.
pub fn price_all(
  schedule: Schedule,
  names: [Text],
  workers: WorkerCount,
  read_batch: concurrent fn(Str) -> Text fails Invalid,
) -> Report {
  with Bookkeeper = mailbox.new() {
    tasks.cancel_when(() => {
      batches = record_batches(names.sorted(), workers, read_batch)
      refuse_repeats(batches)
      price_batches(schedule, batches, workers)
    }, bookkeeper.serve)
  }
}

fn record_batches(
  names: [Text],
  workers: WorkerCount,
  read_batch: concurrent fn(Str) -> Text fails Invalid,
) -> List<Batch> {
  // A worker that failed would cancel the others, and then timing would decide which of two bad
  // files gets reported. So each returns its failure, and the first by name is the one.
  readings = tasks.map(names, max_tasks: workers, name => {
    Reading.recorded(record_batch(name, read_batch(name))) catch e { :refused(e) }
  })

  readings.map(reading => match reading {
    :recorded(batch) => batch
    :refused(invalid) => fail invalid
  })
}

fn record_batch(name: Str, text: Str) -> Batch {
  payments = on_another_core(() => Frozen.of(inputs.parse_batch(text))) catch e {
    fail Invalid { reason: "{name}: {e.reason}" }
  }

  Batch { name, payments, repeats: bookkeeper.record(payments) }
}

// Which copy of a payment the bookkeeper saw second depends on timing, so this names every batch
// that has one.
fn refuse_repeats(batches: [Batch]) {
  claim succeeds == batches.all(batch => batch.repeats.is_empty())

  key = batches.flat_map(batch => batch.repeats).min() else return
  holders = batches.filter(batch => batch.payments.value.any(payment => payment.key() == key))
  places = holders.map(batch => batch.name).join(", ")
  fail Invalid { reason: "payment {key.id} of {key.merchant} appears more than once, in {places}" }
}

fn price_batches(schedule: Schedule, batches: [Batch], workers: WorkerCount) -> Report {
  totals_in_books = bookkeeper.close(schedule)
  priced_batches = tasks.map(batches, max_tasks: workers, batch => price_batch(schedule, batch))

  var summary = Summary()
  for batch in priced_batches {
    for priced in batch.payments.value { summary.add(priced) }
  }

  if not summary.agrees_with(totals_in_books) {
    panic("the priced payments don't add up to the bookkeeper's totals")
  }

  Report {
    batches: priced_batches.map(batch => batch.file),
    summary: outputs.summary_file(summary),
  }
}

fn price_batch(schedule: Schedule, batch: Batch) -> PricedBatch {
  earlier_volumes = bookkeeper.earlier_volumes(batch.payments)
  on_another_core(() => {
    payments = pricing.price_batch(schedule, batch.payments.value, earlier_volumes)
    file = PricedFile { name: batch.name, text: Frozen.of(outputs.priced_file(payments)) }
    PricedBatch { file, payments: Frozen.of(payments) }
  })
}

// Tasks share one core, so a worker does its heavy work elsewhere, and leaves this core to the
// bookkeeper.
inline fn on_another_core<R: Copy + Owned, E: Copy>(work: pure fn() -> R fails E) -> R fails E {
  cores.compute(work) else panic("nothing cancels a worker")
}
