# Reviews

## 2027-01-07, of commit 44e72fb

**No bug found.** The gaps below can bill a wrong amount with exit code 0, so the owner should see them.

### What was tried, on the built program
- 3,000 runs, in chains of five nights, against a fresh model of every saved file and printed line.
  They had ties, exact thresholds, month ends, the largest amounts, odd ids, changed tiers, amended,
  moved and removed payments, and random splits, workers and `--month`. All matched.
- About 150 odd amounts, times, ids, headers, tiers and options, and about 80 odd names, paths and
  links. Pipes as batches, a priced file as a batch, and one run's folder inside another's.
- Over 100 kills, three runs saving to one folder, a failed write, a full or closed standard output,
  and two-minute stalls. The output was always whole or absent.
- A million payments (all tied, each with its own merchant, or over 120,000 months), 20,000 batches,
  3,000 workers, 100,000 columns and a 50 MB id. None took over 6 s, even with `--since`.

### Gaps for the owner to decide, worst first
Each was seen with example/tiers.csv. The `night` folders are those of README.md's examples.

1. **Two months' runs can each charge the same payment.** jan.csv has
   `p1,acme,2027-01-31T23:00:00Z,100.00`, and feb.csv resends it at `2027-02-01T01:00:00Z`. Each month's
   run is given just the files with its payments, as README.md says. Both charge 3.20, and print
   nothing. A run that's given both files refuses the repeat. Should each run also get the files of
   the months next to it?
2. **`--allow-removed` credits whole months that `--month` left out.** Price mon.csv, tue.csv and
   feb.csv with no month. Run them again with `--month 2027-02 --allow-removed`, since that run. It
   bills -45.25, all of January, though every January payment is in the batches. With a mistyped
   `--month 2027-03` it credits everything. The warning only appears without `--allow-removed`. This
   is NOTES.md's first open question. Should such a run be refused?
3. **Nothing checks that `--since` is what was last billed.** Night 3's January run with `--month`
   forgotten and `--since night3-jan` bills February's 9.00 again. Adding `--since night3-feb` to
   that uses only the last one, and bills January's 45.25 again. A second night against night1 bills
   24.85 again. Should a folder record its `--month`, and a repeated option be refused?
4. **"Run any month whose count has grown" misses a resent file.** A file has a February payment and
   a January one of 200.00, and both months are billed. It's resent with 900.00 in place of 200.00.
   February's run prints `left out 1 from 2027-01` as before, though January now owes 20.30 more. If
   it's resent with a February time instead, the line disappears and February charges it. January's
   fee stands until someone runs January.
5. **A batch that's cut just after a row is priced without the rest,** as README.md says. With tue.csv
   cut after its first row, night 2 bills 1.75 instead of 24.85. The table of tiers can be cut inside
   a row too: ending at `1000,2.5,0.`, it charges p3 2.50 instead of 2.80.
6. **`--allow-removed` covers every missing payment.** Given for one that was withdrawn or moved, it
   also credits a forgotten batch: 24.85 for tue.csv. Only corrections.csv says how many there were.
7. **A point that's meant to mark thousands can be read as a decimal point.** README.md says up to two
   decimal places, but further zeros are accepted. A threshold of `1.000` is 1.00, so mon.csv alone
   charges p3 2.80 instead of 3.20. An amount of `1.250` is 1.25.
8. **An invisible mark hides a repeat,** as NOTES.md allows. The same row with U+200E after its id is
   charged a second time.
9. **An empty `--out` folder loses its group,** as NOTES.md says. One with mode 750 and a group of its
   own ends up readable by the running user's group instead.

An earlier run whose summary.csv or `priced` is a link to outside it is refused, which is safe. But
the message tells the user to edit package.stet.

## 2027-01-07, second review, of commit 1031e24

**Two bugs found.** The first gives a wrong bill, but needs unlucky timing. The second only refuses.
Each case used example/tiers.csv.

### Bugs, worst first
1. **A batch that's overwritten by a longer one while it's read is priced as a mix of the two.**
   - Input: live.csv has 100,000 rows like `p0000000,acme,2027-01-04T10:00:00Z,100.00`, with ids
     counting up. new.csv has those rows at 200.00, and ten more. Start a run on live.csv, and send it
     SIGSTOP at random in its first 6 ms, to stand for a stalled read. Run `cp new.csv live.csv` to
     its end, and send SIGCONT.
   - Right answer: the old file's fees (210,039.00), the new file's (410,075.00), or a refusal. No
     sender sent anything else, and both files are whole.
   - What it did: in 37 of 100 tries it priced the old file's first rows and the new file's others,
     with fees such as 297,736.00 or 397,600.00. It exited with 0, and printed nothing.
   - It also happened with no pause, in 34 of 150 tries, when the new text was written over the old
     without emptying the file first. It wasn't seen with `mv`, with a new file of the same size, or
     with `cp` and no pause. The next run with `--since` billed the difference.
2. **Some rows of empty cells refuse the run, though NOTES.md says that they're skipped.**
   - Input: example/mon.csv with the line `,,,` above its header, which is how a spreadsheet saves a
     blank first row. Or the same file with `,,` as its last line.
   - Right answer: acme's fees are 15.10, as with a blank first line, or `,,,` as the last.
   - What it did: it exited with 1. The first says "payment_id: there's no column with this name (no
     field matches '' or '' or '' or some more)", and the second says "a row has a different number
     of cells than the header". The table of tiers is refused too, with `,,` above its header.

### More gaps for the owner to decide, worst first
The first review's nine are still open. The `night` folders are those of README.md's examples.

1. **Stray quotes in a column that's ignored can swallow payments.** A batch has p1, p2 and p3 of
   README.md's example, in that order, and a `note` column. p1's note is `"Big TV`, and p2's is
   `screen 40"`. That's valid CSV for one long note, so p2 is neither priced nor counted. acme is
   billed 26.70 instead of 38.20, with no warning. Should a line break inside a cell be refused?
2. **A late payment's run reprices its whole month with whatever tiers it's given.** Say the first
   two rates rise to 3.4% and 3.0% in February, and the table is edited. Night 3's January run then
   bills 13.05 instead of 5.30. It lists January's four earlier payments as `repriced`, as if the late
   one had caused that. The ticket allows a corrected table, but README.md doesn't say to keep each
   month's own.
3. **An earlier run can lose a merchant unnoticed,** as README.md says of edits. With bolt's line
   deleted from both night2's summary and its priced file, the next night bills bolt's 1.75 again.
4. **What was left out is only printed, and never saved.** With a full standard output, February's run
   exits with 0 and says so on standard error, and its folder has no trace of the late January
   payment. An interrupt just after the save loses the printed lines too, as README.md allows.

### What was tried, on the built program
- 40,000 randomly damaged batches and tables, against a separate CSV reader and model. All 5,206 that
  both took matched, and each saved run was accepted by `--since`. The two disagreed only on empty
  rows (bug 2), and on numbers such as `5.`, `.5` and `+5`, or with spaces, which the program takes.
- Batches replaced during a run in several ways, and 180 runs sent SIGINT, SIGTERM or SIGHUP. Exit
  code 0 always came with a saved bill and its total.
- 1,500 batches with up to 1,500 workers, as few as 32 open files, and 1 to 64 cores. The summary was
  always the same. A run that ran out of memory failed, and saved nothing.
- A 4.4 GB batch, 200,000 tiers, ten million digits in a cell, a million payments in orders that are
  hard to sort, and 1.5 million that were all repeated, removed or repriced. None took over 8 s.
  Twenty million payments took 55 s and 12 GB, or 90 s and 16 GB with `--since`.
- Names that aren't UTF-8 or have 255 bytes, empty or misspelled options, batches joined by `cat`,
  a deleted working folder, and `--since` through a link. Each was priced rightly or refused.
