# Notes

## Open questions about the spec
None.

## Rules that must always hold
1. A payment's tier depends only on its merchant's payments that cleared earlier in the same month,
   with ties broken by payment id.
2. The payment that carries the volume across a threshold is priced at the lower tier, which is the
   one that the merchant was in before it.
3. Fees are whole cents, and more volume never makes a payment dearer.
4. No payment is charged twice. In a run that's saved, every payment in the batches is either priced
   or counted as left out, and never both. Only `--month` leaves any out, and just other months'.
5. Each merchant's summary equals the sum of its priced payments.
6. The answer is the same however the files are split or ordered, and with any number of workers.
7. A run leaves all of its output or none of it.
8. A batch that's cut off anywhere but just after a line break is never priced.
9. A payment counts in the UTC calendar month in which it cleared, leap seconds included.
10. For each merchant and month, the earlier run's fees plus `to_bill` equal this run's fees, to the
    cent. So a chain of nightly bills adds up to the last summary.
11. Every changed fee is listed once, and no earlier payment is dropped without `--allow-removed`.
12. The corrections and the bill are the same however either run's files were split or ordered, and
    with any number of workers.
13. An earlier run that's cut off, has a bad row or a repeat, or doesn't add up to its summary is
    never billed against. Every folder that a run wrote is accepted.
14. `--since` changes nothing in the earlier run's folder, or in this run's priced files and summary.
15. A payment in the chosen month has the same earlier volume, tier and fee as it would without
    `--month`.
16. A run with `--month` never bills or credits any other month.
17. In a run that's saved, every line of a batch is its header, an empty row, or exactly one payment
    that's priced or counted as left out.

## Other rules that a user would notice
- A volume exactly at a threshold is past it. With a threshold of 1,000.00, the payment that brings
  the volume to exactly 1,000.00 stays at the lower tier, and the next one gets the new tier.
- Months are in UTC, whatever offset a clearing time is written with.
- A fee is a percentage of the payment, rounded to the nearest cent with halves going up, plus a
  fixed part. Either may be zero. A fixed part is charged in full, even where that makes the fee
  larger than a tiny payment. All merchants share one table of tiers and one currency.
- A negative amount is refused, so there are no refunds.
- A repeated payment refuses the whole run, even if the two rows are the same. A payment is known by
  its merchant and its id. That holds even if `--month` would leave out one copy or both, since two
  months' runs could otherwise each charge it.
- Ids and merchants are compared exactly, as text, byte by byte. So `10` comes before `9` in a tie.
  `Acme` and `acme` are two merchants, and so are names that differ by an invisible mark or in how
  an accent is encoded.
- Ids and merchants are written unaltered, even if they start with `=`.
- One bad row or unreadable file stops the whole run, since skipping a payment could change other
  fees. If several batches are bad, the first by name is reported.
- A file that changes while it's being read refuses the run, even if it was only added to, and isn't
  read again. That goes for an earlier run's files too. If another file is renamed into its place
  meanwhile, the run goes on with the one that it had opened.
- A batch with no final line break is reported as cut off, even if it's empty or its rows have other
  faults. One that isn't UTF-8, as when it's cut inside a character, is reported as that instead.
- A priced file has its batch's file name, so two batches with one name are refused, even from
  different folders. If both are folders, or both end in a slash, the message says why the first
  can't be read.
- A priced file keeps its batch's order of rows, gives times in UTC, and leaves out other columns.
- The summary is sorted by merchant, byte by byte, and then by month. A run may cover several months.
- An id or a merchant that's empty, or begins or ends with a space, is refused. That's any Unicode
  white space, such as a no-break space, and also a zero-width space or a byte-order mark.
- A cell that holds only spaces isn't empty, so a row of those is refused. A file with nothing but
  empty rows is reported as lacking its first column.
- Of several bad lines in a batch or the table, the first is reported. A quote that's still open at
  the end of its line is reported as a line break, whether or not a later line closes it.
- Clearing times are compared to the nanosecond, and any further digits are dropped.
- Any time in a leap second, whatever its fraction or offset, counts as 23:59:59.999999999 UTC of the
  day that it ends, and is written so. Ties go by id as usual. A second 60 is only accepted at the
  end of June 30 or December 31 in UTC, and not at the end of 9999.
- Dates begin with the year 0000. So the leap second just before it (`0000-01-01T00:59:60+01:00`) has
  no day or month of its own, and counts as the next second.
- A payment of 0.00 is priced like any other, so it pays the fixed part.
- One amount can be up to 92,233,720,368,547,758.07. Totals can go beyond that.
- The folder that holds `--out` has to exist, and `--out` can't be `.` or a link.
- An empty `--out` folder is replaced by a new one, which has its permissions less the umask, but not
  its group or access list. To control who can read the output, set those on the folder above.
- A run that's killed while saving leaves a private folder, .partial-tree-of-NAME, beside `--out`.
  The next run with that `--out` removes it. A batch can't have a name of that form.
- A payment whose fee and month are the same as in the earlier run has no correction, even if its
  tier, amount or clearing time changed. One that's removed or moved has one, even for a fee of 0.00.
- A fault in the tiers or batches is reported first, then a damaged earlier run, then one that has
  a month other than `--month`, then missing payments, and last an output that can't be saved.
- Of several faults in an earlier run, the one reported is the first of these: its summary can't be
  read or parsed, its `priced` folder can't be listed, a priced file is bad (the first by name), a
  payment is there twice (the first by merchant and id), or the summary doesn't match.
- Every file in an earlier run's `priced` folder is read, whatever its name, so a stray one such as
  .DS_Store refuses the run. A folder or a pipe inside `priced` is ignored. A link is followed, but
  one that leads out of `priced` can't be read.
- An earlier run's columns are found by name, and its rows may be in any order. A priced row is bad
  if its payment would be refused in a batch, its tier is below 1, or its earlier volume or fee isn't
  digits with up to two decimal places. So is one whose fee is more than twice the largest amount,
  which no table of tiers can give.
- An earlier run's ids and merchants may hold line breaks. No batch can have such a payment, so it's
  missing from this run. In those files, a row of empty cells is only skipped if it's below the
  header and has the same number of cells.
- An earlier summary doesn't match if it has a merchant and month twice, or one with no priced rows.
- `--out` can't be the `--since` folder or be inside it. That exits with 3.
- If the bill's total or the counts of what was left out can't be printed, a line on standard error
  says so.
