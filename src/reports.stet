// What a run has worked out, ready to be saved.
import time { YearMonth }
import ./outputs
import ./payments { Account, Payment }
import ./pricing { HasRows, Priced, Summary, Totals, is_summary_of, rows_of }

// The text of each file that a run writes, and the rows that it was written from.
pub type Report {
  pub readonly batches: List<PricedFile>,
  pub readonly summary: Text,
  pub readonly left_out: Map<YearMonth, Int>,  // how many payments of each month weren't priced
  pub readonly totals: ProofOnly<Map<Account, Totals>>,
}
  // Each merchant's summary is the sum of its rows in the priced files.
  claim is_summary_of(@totals, rows_of(@batches))
  claim @summary == outputs.summary_text(@totals)

  // The payments that are priced and those that are left out add up to all of them.
  claim rows_of(@batches).size + @left_out.values().sum() == payments_of(@batches).size

pub fn Report.new(
  take batches: List<PricedFile>,
  summary: Summary,
  take left_out: Map<YearMonth, Int>,
) -> Report {
  proved require summary.priced == rows_of(batches)
  proved require rows_of(batches).size + left_out.values().sum() == payments_of(batches).size

  Report {
    batches,
    summary: outputs.summary_file(summary),
    left_out,
    totals: proof_only(summary.totals),
  }
}

pub type PricedFile {
  pub readonly name: Text,
  pub readonly text: Frozen<Text>,
  pub readonly rows: Frozen<List<Priced>>,
  pub readonly batch: ProofOnly<List<Payment>>,  // with those that were left out
}
  claim @text.value == outputs.priced_text(@rows.value)

pub fn PricedFile.new(name: Str, take rows: List<Priced>, batch: [Payment]) -> PricedFile {
  PricedFile {
    name,
    text: Frozen.of(outputs.priced_file(rows)),
    rows: Frozen.of(rows),
    batch: proof_only(batch),
  }
}

pub PricedFile is HasRows {
  fn priced(self) -> [Priced] {
    claim result == @rows.value

    @rows.value
  }
}

// Every payment in the batches, whether or not it was priced.
pub spec fn payments_of(files: [PricedFile]) -> [Payment] { files.flat_map(file => file.batch) }
