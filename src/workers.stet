// Prices many batches at once.
//
// The workers make two passes. In the first they read each batch and record it with the bookkeeper.
// No fee can be known until all of them have, since the last batch may hold the month's first
// payment. In the second pass they ask for each payment's earlier volume, and work out its fee.
//
// If only one month is priced, the first pass still records every payment. That finds a repeat
// across months, which each month's run would otherwise charge.
import tasks
import time { YearMonth }
import server/mailbox
import ./bookkeeper { Bookkeeper, Ledger }
import ./inputs
import ./money { Cents }
import ./months { are_left_out, chosen_of }
import ./payments { Payment, PaymentKey }
import ./places { Place }
import ./pool { WorkerCount, on_another_core }
import ./pricing { Priced, rows_of }
import ./refusals { Refusal }
import ./reports { PricedFile, Report, payments_of }
import ./rules { has_one_month_each, is_priced_against, is_right_answer, payments_in }
import ./tiers { Schedule, fee_after, tier_after }

part workers/first_pass, workers/second_pass, workers/lemmas

// Prices the batches with these names, whose text comes from `read_batch`. If there's a `month`, it
// prices just the payments that cleared in it.
pub fn price_all(
  schedule: Schedule,
  month: YearMonth?,
  names: [Text],
  workers: WorkerCount,
  read_batch: concurrent fn(Str) -> Text fails Refusal,
) -> Report {
  // Each batch has one priced file, whose rows are the chosen payments of those read, in order.
  claim if succeeds { result.batches.map(file => file.name) == names.sorted() }
  claim if succeeds {
    every file in result.batches {
      was_read(file.name, file.batch)
        and payments_in(file.rows.value) == chosen_of(file.batch, month)
    }
  }

  // The other payments are counted, each in its own month.
  claim if succeeds {
    are_left_out(result.left_out, payments_of(result.batches), month)
  }

  // Each chosen payment is charged once, and is priced against all of the batches. This takes it
  // that the mailbox carries each call to the one bookkeeper, and brings back its reply.
  claim every ledger: Ledger {
    if succeeds and ledger.took_the_calls() { is_right_answer(rows_of(result.batches), schedule) }
  }

  // On the same terms, no merchant and id is in two months, so none is both priced and left out.
  claim every ledger: Ledger {
    if succeeds and ledger.took_the_calls() { has_one_month_each(payments_of(result.batches)) }
  }

  // A run is only refused for a batch that can't be read or parsed, or for a repeat.
  claim if fails { had_bad_batch() or had_repeat() }

  with Bookkeeper = mailbox.new() {
    tasks.cancel_when(
      () => make_both_passes(schedule, month, names.sorted(), workers, read_batch),
      bookkeeper.serve,
    )
  }
}

fn make_both_passes(
  schedule: Schedule,
  month: YearMonth?,
  names: [Text],
  workers: WorkerCount,
  read_batch: concurrent fn(Str) -> Text fails Refusal,
) -> Report {
  claim every ledger: Ledger {
    if succeeds and ledger.took_the_calls() { is_right_answer(rows_of(result.batches), schedule) }
  }

  claim every ledger: Ledger {
    if succeeds and ledger.took_the_calls() { has_one_month_each(payments_of(result.batches)) }
  }

  claim if fails { had_bad_batch() or had_repeat() }

  batches = record_batches(names, workers, read_batch)
  refuse_repeats(batches)
  report = price_batches(schedule, month, batches, workers)

  spec rows = rows_of(report.batches)
  spec all = payments_of(report.batches)
  proof files_have_the_chosen_payments(batches, month, report.batches)

  prove every ledger: Ledger {
    if ledger.took_the_calls() { is_right_answer(rows, schedule) }
  } by {
    prove bookkeeper.replies_hold_of(ledger.payments())
    prove every payment in ledger.payments() {
      any batch in batches { batch.payments.value.has(payment) }
    }

    prove every file in report.batches {
      are_priced_against(file.rows.value, schedule, ledger.payments())
    }

    all_rows_are_priced(report.batches, schedule, ledger.payments())
    rules.rows_match_chosen_books(rows, report.totals, schedule, month, all, ledger.payments())
  }

  prove every ledger: Ledger {
    if ledger.took_the_calls() { has_one_month_each(all) }
  } by {
    prove bookkeeper.replies_hold_of(ledger.payments())
    prove every batch in batches {
      every payment in batch.payments.value { ledger.payments().has(payment) }
    }

    prove every payment in all { ledger.payments().has(payment) }
  }

  report
}

// These are the payments in the text that was read for this name, which ended with a line break.
spec fn was_read(name: Text, payments: [Payment]) -> Bool {
  any read(asked, _) returned text {
    asked == name
      and text.bytes.last() == '\n'
      and inputs.parse_batch(text) returns parsed
      and parsed == payments
  }
}

spec fn had_bad_batch() -> Bool {
  read failed _ or any read(_, _) returned text { is_invalid_batch(text) }
}

// This is opaque because the run's proof runs out of time if it looks into the reader's reasons.
spec fn is_invalid_batch(text: Str) -> Bool {
  opaque
  inputs.parse_batch(text) fails _
}

spec fn had_repeat() -> Bool {
  any bookkeeper.call(_) returned reply { reply is :recorded(repeats) and repeats.size > 0 }
}
