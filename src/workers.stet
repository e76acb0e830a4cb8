// Prices many batches at once.
//
// The workers make two passes. In the first they read each batch and record it with the bookkeeper.
// No fee can be known until all of them have, since the last batch may hold the month's first
// payment. In the second pass they ask for each payment's earlier volume, and work out its fee.
//
// If only one month is priced, the first pass still records every payment. That finds a repeat
// across months, which each month's run would otherwise charge.
import tasks
import time { YearMonth }
import server/mailbox
import ./bookkeeper { Bookkeeper, Ledger }
import ./inputs
import ./money { Cents }
import ./months { are_left_out, chosen_of }
import ./payments { Payment, PaymentKey }
import ./places { Place }
import ./pool { WorkerCount, on_another_core }
import ./pricing { Priced, rows_of }
import ./refusals { Refusal }
import ./reports { PricedFile, Report, payments_of }
import ./rules { has_one_month_each, is_priced_against, is_right_answer, payments_in }
import ./tiers { Schedule, fee_after, tier_after }

// `repeats` has the payments that the bookkeeper had already seen.
type Batch { name: Text, payments: Frozen<List<Payment>>, repeats: List<PaymentKey> }

Batch is Place {
  fn label(self) -> Text { @name }
  fn has(self, key: PaymentKey) -> Bool { @payments.value.any(payment => payment.key() == key) }
}

spec fn joined(batches: [Batch]) -> [Payment] { batches.flat_map(batch => batch.payments.value) }

// Prices the batches with these names, whose text comes from `read_batch`. If there's a `month`, it
// prices just the payments that cleared in it.
pub fn price_all(
  schedule: Schedule,
  month: YearMonth?,
  names: [Text],
  workers: WorkerCount,
  read_batch: concurrent fn(Str) -> Text fails Refusal,
) -> Report {
  // Each batch has one priced file, whose rows are the chosen payments of those read, in order.
  claim if succeeds { result.batches.map(file => file.name) == names.sorted() }
  claim if succeeds {
    every file in result.batches {
      was_read(file.name, file.batch)
        and payments_in(file.rows.value) == chosen_of(file.batch, month)
    }
  }

  // The other payments are counted, each in its own month.
  claim if succeeds {
    are_left_out(result.left_out, payments_of(result.batches), month)
  }

  // Each chosen payment is charged once, and is priced against all of the batches. This takes it
  // that the mailbox carries each call to the one bookkeeper, and brings back its reply.
  claim every ledger: Ledger {
    if succeeds and ledger.took_the_calls() { is_right_answer(rows_of(result.batches), schedule) }
  }

  // On the same terms, no merchant and id is in two months, so none is both priced and left out.
  claim every ledger: Ledger {
    if succeeds and ledger.took_the_calls() { has_one_month_each(payments_of(result.batches)) }
  }

  // A run is only refused for a batch that can't be read or parsed, or for a repeat.
  claim if fails { had_bad_batch() or had_repeat() }

  with Bookkeeper = mailbox.new() {
    tasks.cancel_when(
      () => make_both_passes(schedule, month, names.sorted(), workers, read_batch),
      bookkeeper.serve,
    )
  }
}

fn make_both_passes(
  schedule: Schedule,
  month: YearMonth?,
  names: [Text],
  workers: WorkerCount,
  read_batch: concurrent fn(Str) -> Text fails Refusal,
) -> Report {
  claim every ledger: Ledger {
    if succeeds and ledger.took_the_calls() { is_right_answer(rows_of(result.batches), schedule) }
  }

  claim every ledger: Ledger {
    if succeeds and ledger.took_the_calls() { has_one_month_each(payments_of(result.batches)) }
  }

  claim if fails { had_bad_batch() or had_repeat() }

  batches = record_batches(names, workers, read_batch)
  refuse_repeats(batches)
  report = price_batches(schedule, month, batches, workers)

  spec rows = rows_of(report.batches)
  spec all = payments_of(report.batches)
  proof files_have_the_chosen_payments(batches, month, report.batches)

  prove every ledger: Ledger {
    if ledger.took_the_calls() { is_right_answer(rows, schedule) }
  } by {
    prove bookkeeper.replies_hold_of(ledger.payments())
    prove every payment in ledger.payments() {
      any batch in batches { batch.payments.value.has(payment) }
    }

    prove every file in report.batches {
      are_priced_against(file.rows.value, schedule, ledger.payments())
    }

    all_rows_are_priced(report.batches, schedule, ledger.payments())
    rules.rows_match_chosen_books(rows, report.totals, schedule, month, all, ledger.payments())
  }

  prove every ledger: Ledger {
    if ledger.took_the_calls() { has_one_month_each(all) }
  } by {
    prove bookkeeper.replies_hold_of(ledger.payments())
    prove every batch in batches {
      every payment in batch.payments.value { ledger.payments().has(payment) }
    }

    prove every payment in all { ledger.payments().has(payment) }
  }

  report
}

// These are the payments in the text that was read for this name, which ended with a line break.
spec fn was_read(name: Text, payments: [Payment]) -> Bool {
  any read(asked, _) returned text {
    asked == name
      and text.bytes.last() == '\n'
      and inputs.parse_batch(text) returns parsed
      and parsed == payments
  }
}

spec fn had_bad_batch() -> Bool {
  read failed _ or any read(_, _) returned text { is_invalid_batch(text) }
}

// This is opaque because the run's proof runs out of time if it looks into the reader's reasons.
spec fn is_invalid_batch(text: Str) -> Bool {
  opaque
  inputs.parse_batch(text) fails _
}

spec fn had_repeat() -> Bool {
  any bookkeeper.call(_) returned reply { reply is :recorded(repeats) and repeats.size > 0 }
}

// A claim can't ask about the calls of a parameter, so each one goes through here.
fn read(name: Str, read_batch: concurrent fn(Str) -> Text fails Refusal) -> Text {
  read_batch(name)
}

fn record_batches(
  names: [Text],
  workers: WorkerCount,
  read_batch: concurrent fn(Str) -> Text fails Refusal,
) -> List<Batch> {
  claim if succeeds {
    result.size == names.size and every at, batch in result { batch.name == names[at] }
  }

  claim if succeeds {
    every batch in result { was_read(batch.name, batch.payments.value) }
  }

  claim if fails { had_bad_batch() }

  // The bookkeeper is sent each of these batches, and no other.
  claim if succeeds {
    every batch in result { bookkeeper.was_recorded(batch.payments.value, batch.repeats) }
  }

  claim if succeeds {
    every bookkeeper.call(request) returned _ {
      request is :record(sent) and any batch in result { batch.payments.value == sent.value }
    }
  }

  outcomes = pool.try_each(names, workers, name => record_batch(name, read(name, read_batch)))
  prove every bookkeeper.call(request) returned _ {
    any outcome in outcomes {
      outcome is :done(batch) and request is :record(sent) and batch.payments.value == sent.value
    }
  }

  pool.results(outcomes)
}

fn record_batch(name: Str, text: Str) -> Batch {
  claim if succeeds {
    result.name == name
      and inputs.parse_batch(text) returns parsed
      and parsed == result.payments.value
  }

  claim if succeeds {
    bookkeeper.was_recorded(result.payments.value, result.repeats)
  }

  claim every bookkeeper.call(request) returned _ {
    succeeds and request is :record(sent) and sent.value == result.payments.value
  }

  claim if fails { is_invalid_batch(text) }

  payments = on_another_core(() => Frozen.of(inputs.parse_batch(text))) catch e { fail e.at(name) }

  Batch { name, payments, repeats: bookkeeper.record(payments) }
}

fn refuse_repeats(batches: [Batch]) {
  claim succeeds == batches.all(batch => batch.repeats.is_empty())

  places.refuse_repeats(batches.flat_map(batch => batch.repeats), batches)
}

fn price_batches(
  schedule: Schedule,
  month: YearMonth?,
  batches: [Batch],
  workers: WorkerCount,
) -> Report {
  // Without this, a repeat would only be stopped by the panic below, which names no payment.
  proved require every batch in batches { batch.repeats.is_empty() }

  claim result.batches.size == batches.size
  claim every at, file in result.batches { is_file_for(batches[at], month, file) }
  claim every file in result.batches { was_priced(file.rows.value, schedule) }
  claim are_left_out(result.left_out, payments_of(result.batches), month)
  claim bookkeeper.was_closed(schedule, month, result.totals) and bookkeeper.sent_nothing()

  totals_in_books = months.select_totals(bookkeeper.close(schedule), month)
  files = tasks.map(batches, max_tasks: workers, batch => priced_file_for(schedule, month, batch))
  proof files_have_the_chosen_payments(batches, month, files)
  summary = pricing.summarize(files)
  if not summary.agrees_with(totals_in_books) {
    panic("the priced payments don't add up to the bookkeeper's totals")
  }

  Report(files, summary, left_out_counts(batches, month))
}

fn priced_file_for(schedule: Schedule, month: YearMonth?, batch: Batch) -> PricedFile {
  claim is_file_for(batch, month, result)
  claim was_priced(result.rows.value, schedule) and bookkeeper.sent_nothing()

  chosen = months.select(batch.payments, month)
  earlier_volumes = bookkeeper.earlier_volumes(chosen)
  on_another_core(() => {
    rows = pricing.price_batch(schedule, chosen.value, earlier_volumes)
    PricedFile(batch.name, rows, batch.payments.value)
  })
}

spec fn is_file_for(batch: Batch, month: YearMonth?, file: PricedFile) -> Bool {
  opaque
  file.name == batch.name
    and file.batch == batch.payments.value
    and payments_in(file.rows.value) == chosen_of(file.batch, month)
}

proof fn files_have_the_chosen_payments(batches: [Batch], month: YearMonth?, files: [PricedFile]) {
  require files.size == batches.size
  require every at, file in files { is_file_for(batches[at], month, file) }

  claim payments_of(files) == joined(batches)
  claim payments_in(rows_of(files)) == chosen_of(payments_of(files), month)

  if files.size > 0 {
    files_have_the_chosen_payments(batches[..files.size - 1], month, files[..files.size - 1])
  }
}

// These rows were priced at the earlier volumes that the bookkeeper gave for them.
spec fn was_priced(rows: [Priced], schedule: Schedule) -> Bool {
  any bookkeeper.call(request) returned reply {
    request is :look_up(asked)
      and reply is :earlier_volumes(volumes)
      and are_priced_at(rows, schedule, asked.value, volumes)
  }
}

spec fn are_priced_at(
  rows: [Priced],
  schedule: Schedule,
  batch: [Payment],
  volumes: [Cents],
) -> Bool {
  opaque
  rows.size == batch.size and rows.size == volumes.size and every at, row in rows {
    row.payment == batch[at]
      and row.earlier_volume == volumes[at]
      and row.tier == tier_after(schedule, volumes[at])
      and row.fee == fee_after(schedule, volumes[at], row.payment.amount)
  }
}

spec fn are_priced_against(rows: [Priced], schedule: Schedule, books: [Payment]) -> Bool {
  opaque
  every row in rows { is_priced_against(row, schedule, books) }
}

proof fn right_volumes_give_right_rows(
  rows: [Priced],
  schedule: Schedule,
  batch: [Payment],
  volumes: [Cents],
  books: [Payment],
) {
  about are_priced_at(rows, schedule, batch, volumes), are_priced_against(rows, schedule, books)

  claim if are_priced_at(rows, schedule, batch, volumes)
      and bookkeeper.are_earlier_volumes(volumes, batch, books) {
    are_priced_against(rows, schedule, books)
  }
}

proof fn all_rows_are_priced(files: [PricedFile], schedule: Schedule, books: [Payment]) {
  require every file in files { are_priced_against(file.rows.value, schedule, books) }

  claim every row in rows_of(files) { is_priced_against(row, schedule, books) }
}

fn left_out_counts(batches: [Batch], month: YearMonth?) -> Map<YearMonth, Int> {
  claim are_left_out(result, joined(batches), month)
  claim result.values().sum() + chosen_of(joined(batches), month).size == joined(batches).size

  var counts = Map<YearMonth, Int>()
  for at, batch in batches {
    invariant counts.values().sum() + chosen_of(joined(batches[..at]), month).size
      == joined(batches[..at]).size

    months.count_left_out(edit counts, batch.payments.value, month)
  }

  counts
}
