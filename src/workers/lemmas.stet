// The terms and lemmas that join the two passes' claims into a proof of the run. None of this runs.
part of workers

spec fn joined(batches: [Batch]) -> [Payment] { batches.flat_map(batch => batch.payments.value) }

spec fn is_file_for(batch: Batch, month: YearMonth?, file: PricedFile) -> Bool {
  opaque
  file.name == batch.name
    and file.batch == batch.payments.value
    and payments_in(file.rows.value) == chosen_of(file.batch, month)
}

proof fn files_have_the_chosen_payments(batches: [Batch], month: YearMonth?, files: [PricedFile]) {
  require files.size == batches.size
  require every at, file in files { is_file_for(batches[at], month, file) }

  claim payments_of(files) == joined(batches)
  claim payments_in(rows_of(files)) == chosen_of(payments_of(files), month)

  if files.size > 0 {
    files_have_the_chosen_payments(batches[..files.size - 1], month, files[..files.size - 1])
  }
}

// These rows were priced at the earlier volumes that the bookkeeper gave for them.
spec fn was_priced(rows: [Priced], schedule: Schedule) -> Bool {
  any bookkeeper.call(request) returned reply {
    request is :look_up(asked)
      and reply is :earlier_volumes(volumes)
      and are_priced_at(rows, schedule, asked.value, volumes)
  }
}

spec fn are_priced_at(
  rows: [Priced],
  schedule: Schedule,
  batch: [Payment],
  volumes: [Cents],
) -> Bool {
  opaque
  rows.size == batch.size and rows.size == volumes.size and every at, row in rows {
    row.payment == batch[at]
      and row.earlier_volume == volumes[at]
      and row.tier == tier_after(schedule, volumes[at])
      and row.fee == fee_after(schedule, volumes[at], row.payment.amount)
  }
}

spec fn are_priced_against(rows: [Priced], schedule: Schedule, books: [Payment]) -> Bool {
  opaque
  every row in rows { is_priced_against(row, schedule, books) }
}

proof fn right_volumes_give_right_rows(
  rows: [Priced],
  schedule: Schedule,
  batch: [Payment],
  volumes: [Cents],
  books: [Payment],
) {
  about are_priced_at(rows, schedule, batch, volumes), are_priced_against(rows, schedule, books)

  claim if are_priced_at(rows, schedule, batch, volumes)
      and bookkeeper.are_earlier_volumes(volumes, batch, books) {
    are_priced_against(rows, schedule, books)
  }
}

proof fn all_rows_are_priced(files: [PricedFile], schedule: Schedule, books: [Payment]) {
  require every file in files { are_priced_against(file.rows.value, schedule, books) }

  claim every row in rows_of(files) { is_priced_against(row, schedule, books) }
}
