// The second pass closes the books, prices each batch and checks the summary against the books.
part of workers

fn price_batches(
  schedule: Schedule,
  month: YearMonth?,
  batches: [Batch],
  workers: WorkerCount,
) -> Report {
  // Without this, a repeat would only be stopped by the panic below, which names no payment.
  proved require every batch in batches { batch.repeats.is_empty() }

  claim result.batches.size == batches.size
  claim every at, file in result.batches { is_file_for(batches[at], month, file) }
  claim every file in result.batches { was_priced(file.rows.value, schedule) }
  claim are_left_out(result.left_out, payments_of(result.batches), month)
  claim bookkeeper.was_closed(schedule, month, result.totals) and bookkeeper.sent_nothing()

  totals_in_books = months.select_totals(bookkeeper.close(schedule), month)
  files = tasks.map(batches, max_tasks: workers, batch => priced_file_for(schedule, month, batch))
  proof files_have_the_chosen_payments(batches, month, files)
  summary = pricing.summarize(files)
  if not summary.agrees_with(totals_in_books) {
    panic("the priced payments don't add up to the bookkeeper's totals")
  }

  Report(files, summary, left_out_counts(batches, month))
}

fn priced_file_for(schedule: Schedule, month: YearMonth?, batch: Batch) -> PricedFile {
  claim is_file_for(batch, month, result)
  claim was_priced(result.rows.value, schedule) and bookkeeper.sent_nothing()

  chosen = months.select(batch.payments, month)
  earlier_volumes = bookkeeper.earlier_volumes(chosen)
  on_another_core(() => {
    rows = pricing.price_batch(schedule, chosen.value, earlier_volumes)
    PricedFile(batch.name, rows, batch.payments.value)
  })
}

fn left_out_counts(batches: [Batch], month: YearMonth?) -> Map<YearMonth, Int> {
  claim are_left_out(result, joined(batches), month)
  claim result.values().sum() + chosen_of(joined(batches), month).size == joined(batches).size

  var counts = Map<YearMonth, Int>()
  for at, batch in batches {
    invariant counts.values().sum() + chosen_of(joined(batches[..at]), month).size
      == joined(batches[..at]).size

    months.count_left_out(edit counts, batch.payments.value, month)
  }

  counts
}
