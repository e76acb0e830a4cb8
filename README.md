# Monthly Tier Pricer

Prices batches of cleared payments. A merchant's fee falls as its volume for the month grows, and a
payment's tier goes by when it cleared, not by which file it came in. Workers read and price many
batches at once, while one bookkeeper keeps the volumes.

## Running it

    stet build    # writes tmp/main
    tmp/main --tiers example/tiers.csv --out tmp/january example/mon.csv example/tue.csv

**Give each run all of the month's files so far.** Nothing is remembered between runs, since a late
payment can change the fees of payments that arrived before it. `--out` names a new or empty folder.
`--workers N` sets how many batches are worked on at once, by default one for each core. If the files
also hold another month's payments, add `--month` (see [Billing one month](#billing-one-month)).

The inputs are CSV, with columns found by name:

| File | Columns |
|-|-|
| The tiers | `from_volume`, `percent` (up to four decimal places), `fixed_fee`. The first tier is from 0, volumes rise, and neither part of the fee may rise. |
| A batch | `payment_id`, `merchant`, `cleared_at` (RFC 3339, with Z or an offset), `amount` (up to two decimal places, as in 12.50, so 1250 means 1,250.00) |

**Each row is one line.** A batch or a table that has a line break (LF or CR) inside any cell is
refused, even in the header or an ignored column, since two stray quotes could otherwise swallow the
rows between them. A quoted cell may have commas and doubled quotes. A row whose cells are all empty
is skipped, wherever it is and however many cells it has, but still counts in line numbers.

**A batch must end with a line break,** LF or CRLF, even if it has only a header. One that doesn't
may have been cut off, and is refused. The table of tiers needs none. **A batch that's cut just after
a row can't be told from a whole one,** since senders give no count or total. It's priced without its
lost rows, and with no warning.

**Deliver a file by writing it under another name, and then renaming it into place.** If a file's
size or modification time changes while it's being read, the run is refused. But **a write that's
only part done, and shows no change during the read, can't be seen,** so the file would be priced as
it then stood. A batch or the table may also be a pipe.

One bad row, unreadable file or repeated payment stops the whole run, since skipping a payment could
change other fees. A payment is known by its merchant and its id.

The example's second tier is from 1,000.00. Tuesday's file has a payment of 800.00 that cleared
before both of Monday's. So in tmp/january/priced/mon.csv, p2 crosses the threshold and stays in
tier 1, and p3 is in tier 2:

    payment_id,merchant,cleared_at,amount,earlier_volume,tier,fee
    p3,acme,2027-01-04T16:00:00Z,100.00,1200.00,2,2.80
    p2,acme,2027-01-04T15:00:00Z,400.00,800.00,1,11.90

tmp/january/summary.csv has a row for each merchant and month:

    merchant,month,payments,volume,fees
    acme,2027-01,3,1300.00,38.20
    bolt,2027-01,1,50.00,1.75

**If you open the output in a spreadsheet, import `payment_id` and `merchant` as text.** They're
written unaltered, so a spreadsheet may otherwise run one that starts with `=` as a formula, or drop
the zeros of `007`.

It exits with 1 for an input that's invalid or can't be read, 2 for a wrong command line, and 3 if
the output can't be saved. An option that takes a value can only be given once, even with the same
value. NOTES.md has the choices made where the spec is silent.

A run holds every payment in memory. Two million payments in 400 batches took 1.1 GB, and 5.8 s with
one worker or 3.7 s with four. Most of that 3.7 s is the bookkeeper's, which more workers can't share.

## Billing every night

**The first night's bill is its summary.** On each later night, give all of the batches so far, and
name the last run that you billed with `--since`:

    tmp/main --tiers example/tiers.csv --out tmp/night1 example/mon.csv
    tmp/main --tiers example/tiers.csv --since tmp/night1 --out tmp/night2 example/mon.csv example/tue.csv

The first night's summary bills acme 15.10. The second run saves the same priced files and summary as
it would without `--since`, adds two files beside the summary, and then prints the bill's total:

    added 25.25, corrections -0.40, to bill 24.85

tmp/night2/bill.csv has a row for each merchant and month in either run. `to_bill` is `added_fees`
plus `corrections`, and a negative figure is a credit. So acme's two bills, 15.10 and 23.10, add up
to the 38.20 in its latest summary:

    merchant,month,fees_before,added_payments,added_fees,corrections,to_bill
    acme,2027-01,15.10,1,23.50,-0.40,23.10
    bolt,2027-01,0.00,1,1.75,0.00,1.75

tmp/night2/corrections.csv has the earlier payments whose fees have to be corrected:

    merchant,month,payment_id,reason,old_tier,new_tier,old_fee,new_fee,difference
    acme,2027-01,p3,repriced,1,2,3.20,2.80,-0.40

Payments are matched by merchant and id, and earlier tiers and fees are taken as written. `month` is
the earlier run's, and the reason is the first of these that fits:

| Reason | The payment |
|-|-|
| `removed` | isn't in this run, so its whole fee is credited. |
| `moved` | is now in another month. Its whole fee is credited, and it counts as added there. |
| `amended` | has another fee, and another amount or clearing time. |
| `repriced` | has another fee. |

**A run is refused if any earlier payment is missing,** since a batch may have been forgotten. If the
payments really were withdrawn, add `--allow-removed`. Don't use that to drop an old month's batches,
since it would credit all of their fees.

**A damaged earlier run is refused too:** one whose summary or priced files can't be read, are cut
off or have a bad row, that has a payment twice, or whose summary isn't the sum of its priced rows.
An edit that leaves every row valid and the totals right can't be detected. Both refusals exit with
1, save nothing and print no total. Once the folder is saved the exit code is 0, even if the total
can't be printed.

A million payments against an earlier run of 970,000 took 6 s and 0.8 GB with four workers, or 3.5 s
and 0.5 GB without `--since`.

## Billing one month

`--month YYYY-MM` prices only the payments that cleared in that month, in UTC, at the same fees as
they'd have without it. The others are left out of the priced files and the summary. Each batch still
gets its priced file, even if that's just a header, and a month with no payments isn't an error. A
cut-off batch, a bad row or a repeated payment refuses the run, whatever its month.

**When a file has payments from two months, run once for each month.** Give each run every file that
has any of that month's payments, and that month's last billed run as `--since`. Here
example/feb.csv has February's first payment, and a late one from January:

    tmp/main --tiers example/tiers.csv --month 2027-01 --since tmp/night2 --out tmp/night3-jan \
      example/mon.csv example/tue.csv example/feb.csv
    tmp/main --tiers example/tiers.csv --month 2027-02 --out tmp/night3-feb example/feb.csv

After saving, a run prints a count for each month that it left out, oldest first, and then any bill's
total. So January's run prints:

    left out 1 from 2027-02
    added 5.30, corrections 0.00, to bill 5.30

It's February's first night, so its bill is its summary, 9.00 for acme, and its run prints only:

    left out 1 from 2027-01

On the next night, February's run takes `--since tmp/night3-feb`. **A payment that's left out isn't
billed until its own month is run,** so run any month whose count has grown. The exit code is 0 even
if the counts can't be printed.

**A `--since` run that has a payment in any other month is refused,** even with `--allow-removed`.
That exits with 1, and names the oldest such month. If the last run that you billed has several
months, first price its batches again, with the same tiers, once for each `--month` and with no
`--since`. Don't bill those runs, since their fees are the same. Use each as its month's `--since`.

**A payment that's resent with a time in another month is missing from its old month's run.** With
`--allow-removed` it's credited there as `removed`, and its new month's run adds it.

## What's proved

All of the proofs have these limits:
- **They're about one run, and the files that it's given.** They don't show that it was given every
  batch, or that `--since` names the last run billed. Two months' runs can each charge the same
  payment, if it was resent with another month's time and neither run is given both copies.
- **They go from the rows that were read to the text of each output file.** Reading the options and
  each row's cells, and putting each text in its file, are only tested.
- **They're about runs that finish.** They don't rule out a crash, and a run that's killed may have
  saved its folder without printing anything or exiting with 0.

**Of each step:**
- A batch that's accepted gives as many payments as it has lines, less one for the header and any
  that are skipped as empty. So does the table, in tiers. A skipped line has only commas and quotes.
- A clearing time stays in the UTC minute that its text names. A leap second becomes that minute's
  last nanosecond, and no other time is moved. This holds from the year 0000 on (see NOTES.md).
- A payment's month is the calendar month, in UTC, that it cleared in, leap years included.
- The bookkeeper reports as repeats just the payments whose merchant and id it has already seen, and
  takes all the others.
- It gives out no volume until it has stopped taking batches.
- A payment's earlier volume is the sum of the merchant's recorded payments that cleared before it in
  the same month, with ties broken by id. The order in which they arrived can't change it. Nor can
  the payment itself, a later one, another merchant's, or one that's 31 days older or more.
- The bookkeeper's own count, volume and fees are right for each merchant and month that it recorded.
- A payment is priced at the highest tier that its earlier volume had reached. So the payment that
  crosses a threshold stays at the lower tier.
- A fee is its tier's percentage, to the nearest cent, plus the fixed part. More volume never makes
  a payment dearer.

**Of a run, with any number of workers:**
- Each batch has one priced file, with a line for each payment that was read from it, in order. With
  `--month`, that's each one that cleared in that month.
- Every other payment is counted as left out, in its own month. The counts and the priced rows add up
  to all of the payments. There's a "left out" line for just the months that have any, oldest first.
- No batch is priced unless the text that was read from it ends with a line break.
- The summary has a line for each merchant and month in the priced files, and no other. Its count,
  volume and fees are the sums of those files' rows.
- The workers only refuse a run if a batch can't be read or parsed, or the bookkeeper reports a
  repeat. They price nothing once it has reported one.
- Every file, unless it's a pipe or a device, is read through the library's check for a change in its
  size or modification time, and its text is only used if that passes. That check is only tested.
- No file is written except as part of one folder, after the pricing has finished.
- What was left out is only printed after that folder has been saved.
- Apart from `--help`, the command exits with 0 just when the save of that folder has succeeded.

**Of a run, if the workers' calls to the bookkeeper and its replies are delivered faithfully.** The
delivery is only tested. These also rely on the check that's made on every run (see below).
- The run charges no payment twice.
- Each row's earlier volume, tier and fee are right for the payments in all of the run's batches.
- With the same tiers, the same payments get the same rows and totals, however they're split or
  ordered.
- A merchant never drops back to a dearer tier within a month.
- A payment in the chosen month has the same earlier volume, tier and fee as it would without
  `--month`.
- No payment, known by its merchant and id, is both priced and left out.

**Of a run with `--since`,** given the rows that were read from the earlier folder:
- The bill that's saved is worked out from those rows and from all of this run's priced rows.
- The corrections are just those that the four reasons call for, sorted by merchant, month and id.
  Every changed fee is listed, and no payment is listed twice.
- The bill has a line for each merchant and month in either run, and no other. Its figures are as
  described above, and the earlier fees plus `to_bill` equal this run's fees.
- The same rows give the same corrections and bill, whatever order either run has them in.
- Without `--allow-removed`, nothing is saved unless this run prices every earlier payment. One that's
  been resent into a month that `--month` leaves out counts as missing.
- With `--month`, nothing is saved if an earlier row is in another month. The bill and the
  corrections have no line for any other month.
- Nothing is saved if the earlier rows have a payment twice, or if the summary that was read doesn't
  give exactly their counts, volumes and fees.
- The total is only printed after the folder has been saved.

## What's checked on every run

Before anything is saved, each merchant's summary has to have the count, the volume and the fees
that the bookkeeper works out from its books. If it doesn't, the run panics and saves nothing.

## What's only tested

- Reading CSV: that each cell goes to the right field and becomes the right id, amount or percent,
  and a bad one is refused. That a line break inside a cell is refused, with the right line number,
  and that just the empty rows are skipped.
- That a batch or a table that's rewritten during a run is priced as one version or refused, and that
  a pipe works as either. test/replaced.py overwrites a batch in the middle of a real read.
- That the workers' calls and the bookkeeper's replies are delivered faithfully. Calls made at the
  same time are compared with a model that takes them one by one.
- That a valid run finishes, and passes its own check.
- That the command gives the workers the files, tiers and month that it was asked for, saves each
  text under the right name, and has the right message and exit code for each failure, including an
  option that's given twice.
- That only YYYY-MM is taken as a month, that a repeat with both copies in a month that's left out is
  refused, and that the counts are printed, before the bill's total.
- That the saved files are the same, byte for byte, for any split, order and number of workers.
  They're compared with a slow model on generated payments. The built program is compared with a
  second model on 300,000 payments, with and without `--month` (test/large_run.py).
- That the earlier run is read from the folder that `--since` names, with all of its priced files,
  and that nothing is saved inside it. That a cut-off file or a bad row there refuses the run, and
  that whatever a run wrote is read back and accepted.
- The text of the printed total, and of the messages about missing payments and damage. The built
  program's corrections, bill and total are compared with a model's on a million payments
  (test/large_bill.py), and other scripts try odd file names, links and lines that can't be printed.
- That a kill, a power cut or a failing disk leaves all of the output or none.
