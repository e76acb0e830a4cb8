# Notes

## Open questions about the spec
- **Does a volume exactly at a threshold count as past it?** We say yes. With a threshold of
  1,000.00, the payment that brings the volume to exactly 1,000.00 stays at the lower tier, and the
  next one gets the new tier.
- **Whose calendar month?** We use UTC, whatever offset a clearing time is written with.
- **What does a fee look like?** We take a percentage of the payment, rounded to the nearest cent
  with halves going up, plus a fixed part. Either may be zero. A fixed part is charged in full, even
  where that makes the fee larger than a tiny payment. All merchants share one table of tiers and
  one currency.
- **Are there refunds?** The spec has none, so a negative amount is refused.
- **What if a payment turns up twice?** We refuse the whole run, even if the two rows are the same,
  since choosing one would be a guess. A payment is known by its merchant and its id.
- **How do ids compare in a tie?** As text, byte by byte, so `10` comes before `9`.

## Rules that must always hold
1. A payment's tier depends only on its merchant's payments that cleared earlier in the same month,
   with ties broken by payment id.
2. The payment that carries the volume across a threshold is priced at the lower tier, which is the
   one that the merchant was in before it.
3. Fees are whole cents, and more volume never makes a payment dearer.
4. Every payment is charged once: none is left out, and none is charged twice.
5. Each merchant's summary equals the sum of its priced payments.
6. The answer is the same however the files are split or ordered, and with any number of workers.
7. A run leaves all of its output or none of it.

## Other rules that a user would notice
- One bad row or unreadable file stops the whole run, since skipping a payment could change other
  fees. If several batches are bad, the first by name is reported.
- A priced file has its batch's file name, so two batches with one name are refused, even from
  different folders.
- A priced file keeps its batch's order of rows, gives times in UTC, and leaves out other columns.
- The summary is sorted by merchant, byte by byte, and then by month. A run may cover several months.
- Ids and merchants are compared exactly, so `Acme` isn't `acme`. One that's empty, or begins or ends
  with a space, is refused. That's any Unicode white space, such as a no-break space, and also a
  zero-width space or a byte-order mark.
- Ids and merchants are written unaltered, so a spreadsheet may take one that starts with `=` for a
  formula.
- Clearing times are compared to the nanosecond. A leap second counts as the next second, which is
  in the next month.
- A payment of 0.00 is priced like any other, so it pays the fixed part.
- One amount can be up to 92,233,720,368,547,758.07. Totals can go beyond that.
- The folder that holds `--out` has to exist.
