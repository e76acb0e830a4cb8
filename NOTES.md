# Notes

## Open questions about the spec
None.

## Rules that must always hold
1. A payment counts in the UTC calendar month in which it cleared, leap seconds included.
2. A payment's tier depends only on its merchant's payments that cleared earlier in that month, with
   ties broken by payment id. So the payment that carries the volume across a threshold is priced at
   the lower tier, and `--month` changes no payment's earlier volume, tier or fee.
3. Fees are whole cents, and more volume never makes a payment dearer.
4. No payment is lost or charged twice. In a run that's saved, every line of a batch is its header,
   an empty row, or exactly one payment that's either priced or counted as left out.
5. Each merchant's summary equals the sum of its priced payments.
6. The answer, including the corrections and the bill, is the same however this run's files or the
   earlier run's were split or ordered, and with any number of workers.
7. A run leaves all of its output or none of it.
8. A batch that's cut off anywhere but just after a line break is never priced.
9. For each merchant and month, the earlier run's fees plus `to_bill` equal this run's fees, to the
   cent. So a chain of nightly bills adds up to the last summary.
10. Every changed fee is listed once, and no earlier payment is dropped without `--allow-removed`.
11. An earlier run that's cut off, has a bad row or a repeat, or doesn't add up to its summary is
    never billed against. Every folder that a run wrote is accepted.
12. `--since` changes nothing in the earlier run's folder, or in this run's priced files and summary.
13. Only `--month` leaves payments out, and just those of other months. A run that has it never bills
    or credits any other month.

## Other rules that a user would notice

### Fees
- A volume exactly at a threshold is past it. With a threshold of 1,000.00, the payment that brings
  the volume to exactly 1,000.00 stays at the lower tier, and the next one gets the new tier.
- A fee's percentage is rounded with half a cent going up. The percentage or the fixed part may be
  zero. A fixed part is charged in full, even on a payment that's smaller than it, or is 0.00.
- All merchants share one table of tiers and one currency.

### Amounts, ids and times
- An amount may be spelled `5.`, `.5` or `+5`, or have spaces around it. A negative one is refused,
  so there are no refunds.
- One amount can be up to 92,233,720,368,547,758.07. Totals can go beyond that.
- An id or a merchant that's empty, or begins or ends with a space, is refused. That's any Unicode
  white space, such as a no-break space, and also a zero-width space or a byte-order mark.
- Ids and merchants are compared exactly, as text, byte by byte. So `10` comes before `9` in a tie.
  `Acme` and `acme` are two merchants, and so are names that differ by an invisible mark or in how
  an accent is encoded.
- Clearing times are compared to the nanosecond, and any further digits are dropped.
- Any time in a leap second, whatever its fraction or offset, counts as 23:59:59.999999999 UTC of the
  day that it ends, and is written so. A second 60 is only accepted at the end of June 30 or
  December 31 in UTC, and not at the end of 9999.
- Dates begin with the year 0000. So the leap second just before it (`0000-01-01T00:59:60+01:00`) has
  no day or month of its own, and counts as the next second.

### Batches and the table of tiers
- A repeated payment is refused even if its two rows are the same, and even if `--month` would leave
  out one copy or both, since two months' runs could otherwise each charge it.
- Two ignored columns with one name refuse a batch, unless that name is empty.
- A cell that holds only spaces isn't empty, so a row of those is refused. A file with nothing but
  empty rows is reported as lacking its first column.
- Two batches with one file name are refused, even from different folders. If both are folders, or
  both end in a slash, the message says why the first can't be read.
- A file that changes while it's being read isn't read again, and is refused even if it was only
  added to. That goes for an earlier run's files too. If another file is renamed into its place
  meanwhile, the run goes on with the one that it had opened.

### The output
- A priced file keeps its batch's order of rows, gives times in UTC, and leaves out other columns.
- The summary is sorted by merchant, byte by byte, and then by month.
- The folder that holds `--out` has to exist, and `--out` can't be `.` or a link. Nor can it be the
  `--since` folder or be inside it, which exits with 3.
- An empty `--out` folder is replaced by a new one, which has its permissions less the umask, but not
  its group or access list. To control who can read the output, set those on the folder above.
- A run that's killed while saving leaves a private folder, .partial-tree-of-NAME, beside `--out`.
  The next run with that `--out` removes it. A batch can't have a name of that form.
- If the bill's total or the counts of what was left out can't be printed, a line on standard error
  says so.

### An earlier run
- A payment whose fee and month are the same as in the earlier run has no correction, even if its
  tier, amount or clearing time changed. One that's removed or moved has one, even for a fee of 0.00.
- Every file in its `priced` folder is read, whatever its name, so a stray one such as .DS_Store
  refuses the run. A folder or a pipe inside `priced` is ignored. A link is followed, but one that
  leads out of `priced` can't be read.
- Its columns are found by name, and its rows may be in any order. A row of empty cells is only
  skipped if it's below the header and has the same number of cells.
- A priced row is bad if its payment would be refused in a batch, except that its id or merchant may
  hold a line break. No batch can have such a payment, so it's missing from this run.
- A priced row is also bad if its tier is below 1, its earlier volume or fee isn't digits with up to
  two decimal places, or its fee is more than twice the largest amount, which no tier can charge.
- Its summary doesn't match if it has a merchant and month twice, or one with no priced rows.

### Which of several faults is reported
- A fault in the tiers or batches is reported first, then a damaged earlier run, then one that has
  a month other than `--month`, then missing payments, and last an output that can't be saved.
- Of several bad batches, it's the first by name, and of several bad lines in a batch or the table,
  the first. A quote that's still open at the end of its line is reported as a line break, whether or
  not a later line closes it.
- A batch with no final line break is reported as cut off, even if it's empty or its rows have other
  faults. One that isn't UTF-8, as when it's cut inside a character, is reported as that instead.
- In an earlier run, it's the first of these: its summary can't be read or parsed, its `priced`
  folder can't be listed, a priced file is bad (the first by name), a payment is there twice (the
  first by merchant and id), or the summary doesn't match.
