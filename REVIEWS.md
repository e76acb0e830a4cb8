# Reviews

## 2027-01-07, of commit 44e72fb

**No bug found.** The gaps below can bill a wrong amount with exit code 0, so the owner should see them.

### What was tried, on the built program
- 3,000 runs, in chains of five nights, against a fresh model of every saved file and printed line.
  They had ties, exact thresholds, month ends, the largest amounts, odd ids, changed tiers, amended,
  moved and removed payments, and random splits, workers and `--month`. All matched.
- About 150 odd amounts, times, ids, headers, tiers and options, and about 80 odd names, paths and
  links. Pipes as batches, a priced file as a batch, and one run's folder inside another's.
- Over 100 kills, three runs saving to one folder, a failed write, a full or closed standard output,
  and two-minute stalls. The output was always whole or absent.
- A million payments (all tied, each with its own merchant, or over 120,000 months), 20,000 batches,
  3,000 workers, 100,000 columns and a 50 MB id. None took over 6 s, even with `--since`.

### Gaps for the owner to decide, worst first
Each was seen with example/tiers.csv. The `night` folders are those of README.md's examples.

1. **Two months' runs can each charge the same payment.** jan.csv has
   `p1,acme,2027-01-31T23:00:00Z,100.00`, and feb.csv resends it at `2027-02-01T01:00:00Z`. Each month's
   run is given just the files with its payments, as README.md says. Both charge 3.20, and print
   nothing. A run that's given both files refuses the repeat. Should each run also get the files of
   the months next to it?
2. **`--allow-removed` credits whole months that `--month` left out.** Price mon.csv, tue.csv and
   feb.csv with no month. Run them again with `--month 2027-02 --allow-removed`, since that run. It
   bills -45.25, all of January, though every January payment is in the batches. With a mistyped
   `--month 2027-03` it credits everything. The warning only appears without `--allow-removed`. This
   is NOTES.md's first open question. Should such a run be refused?
3. **Nothing checks that `--since` is what was last billed.** Night 3's January run with `--month`
   forgotten and `--since night3-jan` bills February's 9.00 again. Adding `--since night3-feb` to
   that uses only the last one, and bills January's 45.25 again. A second night against night1 bills
   24.85 again. Should a folder record its `--month`, and a repeated option be refused?
4. **"Run any month whose count has grown" misses a resent file.** A file has a February payment and
   a January one of 200.00, and both months are billed. It's resent with 900.00 in place of 200.00.
   February's run prints `left out 1 from 2027-01` as before, though January now owes 20.30 more. If
   it's resent with a February time instead, the line disappears and February charges it. January's
   fee stands until someone runs January.
5. **A batch that's cut just after a row is priced without the rest,** as README.md says. With tue.csv
   cut after its first row, night 2 bills 1.75 instead of 24.85. The table of tiers can be cut inside
   a row too: ending at `1000,2.5,0.`, it charges p3 2.50 instead of 2.80.
6. **`--allow-removed` covers every missing payment.** Given for one that was withdrawn or moved, it
   also credits a forgotten batch: 24.85 for tue.csv. Only corrections.csv says how many there were.
7. **A point that's meant to mark thousands can be read as a decimal point.** README.md says up to two
   decimal places, but further zeros are accepted. A threshold of `1.000` is 1.00, so mon.csv alone
   charges p3 2.80 instead of 3.20. An amount of `1.250` is 1.25.
8. **An invisible mark hides a repeat,** as NOTES.md allows. The same row with U+200E after its id is
   charged a second time.
9. **An empty `--out` folder loses its group,** as NOTES.md says. One with mode 750 and a group of its
   own ends up readable by the running user's group instead.

An earlier run whose summary.csv or `priced` is a link to outside it is refused, which is safe. But
the message tells the user to edit package.stet.
