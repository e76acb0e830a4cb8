# Monthly Tier Pricer

This command works out the fee that a payment processor charges a merchant for each payment. The fee
falls, tier by tier, as the merchant's volume for the calendar month grows. Payments arrive at night
in files called batches, and often out of order, so a payment's tier goes by when it cleared and not
by which batch it came in. The answer is the same however the batches are split or ordered.

## Pricing a month's batches

Build the program, and then give it a table of tiers, a new or empty folder for its output, and the
batches. This example runs from the top of the project:

    stet build
    tmp/main --tiers example/tiers.csv --out tmp/january example/mon.csv example/tue.csv

It prints nothing. It saves a priced file under each batch's name, and a summary.
tmp/january/priced/mon.csv has Monday's payments, each with its fee:

    payment_id,merchant,cleared_at,amount,earlier_volume,tier,fee
    p3,acme,2027-01-04T16:00:00Z,100.00,1200.00,2,2.80
    p2,acme,2027-01-04T15:00:00Z,400.00,800.00,1,11.90

A fee is the tier's percentage of the payment, to the nearest cent, plus a fixed part. The example's
second tier starts at a volume of 1,000.00, and Tuesday's batch has a payment of 800.00 that cleared
before both of these. So p2 crosses the threshold and stays in tier 1, and p3 is in tier 2.

tmp/january/summary.csv has a row for each merchant and month:

    merchant,month,payments,volume,fees
    acme,2027-01,3,1300.00,38.20
    bolt,2027-01,1,50.00,1.75

**Give each run all of the month's batches so far.** Nothing is remembered between runs, since a late
payment can change the fees of payments that arrived before it.

The inputs are CSV files, whose columns are found by name. Other columns are ignored.
- The table of tiers has `from_volume`, `percent` (with up to four decimal places) and `fixed_fee`.
  The first tier is from 0, the volumes rise, and neither part of the fee may rise.
- A batch has `payment_id`, `merchant`, `cleared_at` (in RFC 3339, with Z or an offset) and `amount`.
  An amount has up to two decimal places, as in 12.50, so 1250 means 1,250.00.

The command works on one batch for each core at a time, unless you set another number with
`--workers N`. It exits with 0 once its output is saved, 1 if an input is invalid or can't be read,
2 if the command line is wrong, and 3 if the output can't be saved. An option that takes a value can
only be given once, even with the same value.

## Billing every night

The first night's bill is its summary. On each later night, give all of the batches so far, and name
the last run that you billed with `--since`:

    tmp/main --tiers example/tiers.csv --out tmp/night1 example/mon.csv
    tmp/main --tiers example/tiers.csv --since tmp/night1 --out tmp/night2 example/mon.csv example/tue.csv

The first night's summary bills acme 15.10. The second run saves the same priced files and summary as
it would without `--since`, adds two files beside the summary, and then prints the bill's total:

    added 25.25, corrections -0.40, to bill 24.85

tmp/night2/bill.csv has a row for each merchant and month in either run. `to_bill` is `added_fees`
plus `corrections`, and a negative figure is a credit. So acme's two bills, 15.10 and 23.10, add up
to the 38.20 in its latest summary:

    merchant,month,fees_before,added_payments,added_fees,corrections,to_bill
    acme,2027-01,15.10,1,23.50,-0.40,23.10
    bolt,2027-01,0.00,1,1.75,0.00,1.75

tmp/night2/corrections.csv has the earlier payments whose fees have to be corrected:

    merchant,month,payment_id,reason,old_tier,new_tier,old_fee,new_fee,difference
    acme,2027-01,p3,repriced,1,2,3.20,2.80,-0.40

Payments are matched by merchant and id, and earlier tiers and fees are taken as written. `month` is
the earlier run's, and the reason is the first of these that fits:

| Reason | Meaning |
|-|-|
| `removed` | The payment isn't in this run, so its whole fee is credited. |
| `moved` | It's now in another month. Its whole fee is credited, and it counts as added there. |
| `amended` | It has another fee, and another amount or clearing time. |
| `repriced` | It has another fee. |

A run is refused if any earlier payment is missing, since a batch may have been forgotten. If the
payments really were withdrawn, add `--allow-removed`.

## Billing one month

When a batch has payments from two months, run once for each month. `--month YYYY-MM` prices only the
payments that cleared in that month, in UTC, at the same fees as they'd have without it. Give each run
every batch that has any of that month's payments, and that month's last billed run as `--since`.
Here example/feb.csv has February's first payment, and a late one from January:

    tmp/main --tiers example/tiers.csv --month 2027-01 --since tmp/night2 --out tmp/night3-jan \
      example/mon.csv example/tue.csv example/feb.csv
    tmp/main --tiers example/tiers.csv --month 2027-02 --out tmp/night3-feb example/feb.csv

After saving, a run prints a count for each month that it left out, oldest first, and then any bill's
total. So January's run prints:

    left out 1 from 2027-02
    added 5.30, corrections 0.00, to bill 5.30

It's February's first night, so its bill is its summary, 9.00 for acme, and its run prints only:

    left out 1 from 2027-01

On the next night, February's run takes `--since tmp/night3-feb`. **A payment that's left out isn't
billed until its own month is run,** so run any month whose count has grown.

The payments that are left out aren't in the priced files or the summary. Each batch still gets its
priced file, even if that's just a header, and a month with no payments isn't an error.

## What's refused

A refused run saves nothing and prints no total. Each of these exits with 1. NOTES.md has the finer
rules.

- **One bad row, unreadable file or repeated payment stops the whole run,** whatever its month, since
  skipping a payment could change other fees. A payment is known by its merchant and its id.
- **A batch must end with a line break,** LF or CRLF, even if it has only a header. One that doesn't
  may have been cut off. The table of tiers needs none.
- **No cell of a batch or the table may hold a line break** (LF or CR), even in the header or an
  ignored column, since two stray quotes could otherwise swallow the rows between them. A quoted cell
  may have commas and doubled quotes. A row whose cells are all empty is skipped, wherever it is and
  however many cells it has, but still counts in line numbers.
- **A file's size and modification time mustn't change while it's being read.** Deliver a file by
  writing it under another name, and then renaming it into place. A batch or the table may be a pipe.
- **An earlier run mustn't be damaged.** It's damaged if its summary or priced files can't be read,
  are cut off or have a bad row, if it has a payment twice, or if its summary isn't the sum of its
  priced rows.
- **With `--month`, the earlier run can't have a payment in any other month,** even with
  `--allow-removed`. The message names the oldest such month. If the last run that you billed has
  several months, first price its batches again, with the same tiers, once for each `--month` and with
  no `--since`. Don't bill those runs, since their fees are the same. Use each as its month's `--since`.

## Limits to watch for

The program can't notice these faults in its files:
- A batch that's cut just after a row can't be told from a whole one, since senders give no count or
  total. It's priced without its lost rows, and with no warning.
- A table of tiers that's cut off may pass for a whole one.
- A write that's only part done, and shows no change during the read, can't be seen. The file is
  priced as it then stood.
- Zeros after two decimal places are accepted, so `1.250` is 1.25.
- An edit to an earlier run that leaves every row valid and the totals right can't be detected.

It also relies on you to run it with the right files and options:
- `--allow-removed` covers every missing payment, including a forgotten batch's. Don't use it to drop
  an old month's batches, since it would credit all of their fees.
- If `--month` is forgotten after a run that had it, the other months are billed as added, even if
  they were billed already.
- A resent file can change a month without changing its left-out count, so run each month that it had
  or has.
- A payment that's resent with a time in another month is missing from its old month's run. With
  `--allow-removed` it's credited there as `removed`, and its new month's run adds it.
- A late payment's run reprices its whole month with the tiers that it's given, so keep each month's
  table.

Once the folder is saved the exit code is 0, even if the counts or the total can't be printed.

If you open the output in a spreadsheet, import `payment_id` and `merchant` as text. They're written
unaltered, so a spreadsheet may otherwise run one that starts with `=` as a formula, or drop the zeros
of `007`.

A run holds every payment in memory. Two million payments in 400 batches took 1.1 GB, and 5.8 s with
one worker or 3.7 s with four. A million payments against an earlier run of 970,000 took 0.8 GB and
6 s with four workers, or 0.5 GB and 3.5 s without `--since`.

## What's proved

The proofs are about the fees, the summary and the bill, and each heading below sums up a group of
them. `stet prove` checks them. All of them have three limits:
- **They're about one run, and the files that it's given.** They don't show that it was given every
  batch, or that `--since` names the last run billed. Two months' runs can each charge the same
  payment, if it was resent with another month's time and neither run is given both copies.
- **They go from the rows that were read to the text of each output file.** Reading the options and
  each row's cells, and putting each text in its file, are only tested.
- **They're about runs that finish.** They don't rule out a crash, and a run that's killed may have
  saved its folder without printing anything or exiting with 0.

Workers read and price the batches, while one task, the bookkeeper, keeps the merchants' volumes. The
rules marked † hold if the workers' calls to it and its replies are delivered faithfully, which is only
tested. They also rely on a check that's made on every run: before anything is saved, each merchant's
summary has to have the count, the volume and the fees that the bookkeeper works out from its books.
If it doesn't, the run panics and saves nothing.

### Each fee is right
- A payment's earlier volume is the sum of the merchant's recorded payments that cleared before it in
  the same UTC calendar month, with ties broken by id. The order in which they arrived can't change
  it. Nor can the payment itself, a later one, another merchant's, or one that's 31 days older or more.
- A payment is priced at the highest tier that its earlier volume had reached, so the one that crosses
  a threshold stays at the lower tier.
- A fee is its tier's percentage, to the nearest cent, plus the fixed part. More volume never makes a
  payment dearer.
- Each row's earlier volume, tier and fee are right for all of the run's batches, with any number of
  workers. So the same payments and tiers give the same rows and totals, however they're split or
  ordered, and a merchant never drops back to a dearer tier within a month. †
- A clearing time stays in the UTC minute that its text names, from the year 0000 on. A leap second
  becomes that minute's last nanosecond, and no other time is moved.

### No payment is lost or charged twice
- An accepted batch ends with a line break, and gives one payment for each line but its header and its
  empty rows, which have only commas and quotes. The table gives its tiers in the same way.
- Each batch has one priced file, with a line for each of its payments, in order. With `--month`,
  that's each one that cleared in that month.
- The bookkeeper reports as repeats just the payments whose merchant and id it has already seen, and
  takes all the others. It gives out no volume until it has stopped taking batches.
- The workers price nothing once a repeat is reported, and the only other thing that they refuse is a
  batch that can't be read or parsed.
- The run charges no payment twice. †

### The totals add up
- The summary has a line for just the merchants and months in the priced files. Its count, volume and
  fees are the sums of those files' rows.
- The bookkeeper's own count, volume and fees are right for each merchant and month that it recorded.

### A bill makes up the difference
These take the rows that were read from the earlier folder as given.
- The bill is worked out from those rows and from all of this run's, and has a line for just the
  merchants and months in either. Its figures are as described above, and the earlier fees plus
  `to_bill` equal this run's fees.
- The corrections are just those that the four reasons call for, sorted by merchant, month and id.
  Every changed fee is listed, and no payment is listed twice.
- The same rows give the same corrections and bill, whatever order either run has them in.
- Without `--allow-removed`, nothing is saved unless this run prices every earlier payment.
- Nothing is saved if the earlier rows have a payment twice, or if the summary that was read doesn't
  give exactly their counts, volumes and fees.

### `--month` keeps to its month
- Every other payment is counted as left out, in its own month, and the counts and the priced rows add
  up to all of the payments. There's a "left out" line for just the months that have any, oldest first.
- A payment in the chosen month has the same earlier volume, tier and fee as it would without
  `--month`, and no payment is both priced and left out. †
- Nothing is saved if an earlier row is in another month. The bill and the corrections have no line
  for any other month.

### Files are checked as they are read, and saved as one folder
- Every file, unless it's a pipe or a device, is read through the library's check for a change in its
  size or modification time, and its text is only used if that passes. That check is only tested.
- No file is written except as part of one folder, after the pricing has finished. The counts and the
  total are only printed after that folder has been saved.
- Apart from `--help`, the command exits with 0 just when the save of that folder has succeeded.

## What's only tested

`stet test --scripts` runs the tests in src/, and the scripts in test/ that run the built program.
They cover these things, which aren't proved:
- **Each cell is read rightly,** and a bad one is refused with its line number. So is a line break
  inside a cell, and just the empty rows are skipped.
- **The command does as it's asked.** It uses the files, tiers and month that it was given, saves each
  text under the right name, and prints the counts and then the right total. Each failure has the
  right message and exit code.
- **A valid run finishes, and its files are the same, byte for byte,** for any split, order and number
  of workers. They're compared with a slow model on generated payments, and with a second model on
  300,000 (test/large_run.py). A bill is compared with a model's on a million (test/large_bill.py).
- **The workers' calls and the bookkeeper's replies are delivered faithfully.** Calls made at the same
  time are compared with a model that takes them one by one.
- **A repeat is refused even if `--month` would leave out both copies.**
- **An earlier run is read whole** from the folder that `--since` names, and nothing is saved inside
  it. A cut-off file or a bad row there refuses the run, and whatever a run wrote is accepted, even
  with odd file names (test/earlier_folder.py).
- **A batch or a table that's rewritten during a run is priced as one version or refused,** and a pipe
  works as either (test/replaced.py).
- **A kill, a power cut or a failing disk leaves all of the output or none.** Lines that can't be
  printed don't change the exit code (test/lost_lines.py).

## Finding your way in the code

src/main.stet has the command line and the files. From there, workers.stet prices the batches in two
passes, earlier.stet reads an earlier run, and nightly.stet bills one against the other. rules.stet
and bill_rules.stet state the rules for a whole run and a whole bill.
