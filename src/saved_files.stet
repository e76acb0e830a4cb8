// Parses the priced files and the summary that an earlier run saved.
//
// These are read as plain CSV, and not a line at a time as a batch is. A folder that an older
// version saved may have a line break in an id or a merchant, and it still has to be accepted. If
// stray quotes swallowed a row here, the priced rows would no longer add up to the summary.
import csv
import format { Flat }
import ./money { Figure }
import ./payments { Account, Payment }
import ./pricing { Priced, Totals }
import ./refusals { Refusal }

data PricedRow { payment: Flat<Payment>, earlier_volume: Figure, tier: TierNumber, fee: Fee }
PricedRow is csv.Csv

type TierNumber = Size where it >= 1

// A fee is at most all of a payment plus a fixed part. Larger ones could overflow a total.
type Fee = Figure where it.cents <= 2 * i128(Int.max_value()), "is more than any tier can charge"

pub fn parse_priced_file(text: Str) -> List<Priced> {
  claim if succeeds { text.bytes.last() == '\n' }

  parse_whole_file<PricedRow>(text).map(row => Priced {
    payment: row.payment.value,
    earlier_volume: row.earlier_volume.cents,
    tier: row.tier - 1,
    fee: row.fee.cents,
  })
}

data SummaryRow { account: Flat<Account>, payments: Size, volume: Figure, fees: Figure }
SummaryRow is csv.Csv

pub fn parse_summary(text: Str) -> List<(Account, Totals)> {
  claim if succeeds { text.bytes.last() == '\n' }

  parse_whole_file<SummaryRow>(text).map(
    row => (
      row.account.value,
      Totals { payments: row.payments, volume: row.volume.cents, fees: row.fees.cents },
    )
  )
}

fn parse_whole_file<Row: csv.Csv + Owned>(text: Str) -> List<Row> {
  if not text.ends_with("\n") {
    fail Refusal { reason: "it may be cut off, since it doesn't end with a line break" }
  }

  csv.decode<Row>(text, ',') catch e { fail Refusal { reason: "{e}" } }
}
