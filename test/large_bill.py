#!/usr/bin/env python3
"""Runs the built program, $PROGRAM, with --since on a million payments.

The corrections, the bill and the total have to match, byte for byte, an answer that's worked out
here from the two runs' priced files. large_run.py checks the pricing itself.
"""
import gc
import random
from collections import Counter, defaultdict, namedtuple
from pathlib import Path

from pricer import csv_text, timed_run, write_batch, write_tiers

PAYMENT_COUNT = 1_000_000
LATE_COUNT = 30_000
TIERS = ["0,2.9,0.30", "10000,2.55,0.30", "100000,1.9875,0.10"]
CORRECTIONS_HEADER = "merchant,month,payment_id,reason,old_tier,new_tier,old_fee,new_fee,difference"
BILL_HEADER = "merchant,month,fees_before,added_payments,added_fees,corrections,to_bill"

Row = namedtuple("Row", "month cleared_at amount tier fee")


def dollars(cents):
    return f"{'-' if cents < 0 else ''}{abs(cents) // 100}.{abs(cents) % 100:02}"


def make_payment(number, rng):
    """A few merchants have most of the payments."""
    day = rng.randrange(10, 29)
    return f"p{number},m{int(2000 ** rng.random())},2027-01-{day}T12:00:00Z,{rng.randrange(500)}.50"


def resend(payments, rng):
    """Returns the payments with a few withdrawn, and a few in another month, hour or amount."""
    resent = payments[100:]
    for old, new in [("2027-01", "2026-12"), ("T12", "T11"), (".50", "0")]:
        for at in rng.sample(range(len(resent)), 100):
            resent[at] = resent[at].replace(old, new)
    return resent


def run(name, payments, batch_count, *options):
    """Prices the payments into the folder `name`, and returns what was printed."""
    batches = [Path(f"{name}-{number}.csv") for number in range(batch_count)]
    for number, batch in enumerate(batches):
        write_batch(batch, payments[number::batch_count])

    return timed_run(name, *options, *batches)


def priced_rows(folder):
    rows = {}
    for file in Path(folder, "priced").iterdir():
        for line in file.read_text().splitlines()[1:]:
            id, merchant, cleared_at, amount, _, tier, fee = line.split(",")
            cents = int(fee.replace(".", ""))
            rows[merchant, id] = Row(cleared_at[:7], cleared_at, amount, tier, cents)
    return rows


def correction(old, new):
    """Returns the reason, the new tier and the new fee, or None."""
    if new is None:
        return "removed", "", 0
    if new.month != old.month:
        return "moved", "", 0
    if new.fee != old.fee and (new.amount != old.amount or new.cleared_at != old.cleared_at):
        return "amended", new.tier, new.fee
    if new.fee != old.fee:
        return "repriced", new.tier, new.fee
    return None


def model(earlier, current):
    """Returns the text of the corrections, of the bill and of its total."""
    corrections = []
    lines = defaultdict(Counter)
    for (merchant, id), old in earlier.items():
        line = lines[merchant, old.month]
        line["before"] += old.fee
        if found := correction(old, current.get((merchant, id))):
            reason, tier, fee = found
            line["corrections"] += fee - old.fee
            fees = map(dollars, [old.fee, fee, fee - old.fee])
            corrections.append((merchant, old.month, id, reason, old.tier, tier, *fees))

    for (merchant, id), new in current.items():
        line = lines[merchant, new.month]
        line["now"] += new.fee
        if (merchant, id) not in earlier or earlier[merchant, id].month != new.month:
            line["count"] += 1
            line["added"] += new.fee

    assert {row[3] for row in corrections} == {"removed", "moved", "amended", "repriced"}

    # What to bill comes from the two runs' fees, and not from the additions and corrections.
    bill = [
        f"{merchant},{month},{dollars(line['before'])},{line['count']},{dollars(line['added'])},"
        f"{dollars(line['corrections'])},{dollars(line['now'] - line['before'])}"
        for (merchant, month), line in sorted(lines.items())
    ]
    total = Counter()
    for line in lines.values():
        total.update(line)

    return (
        csv_text(CORRECTIONS_HEADER, map(",".join, sorted(corrections))),
        csv_text(BILL_HEADER, bill),
        f"added {dollars(total['added'])}, corrections {dollars(total['corrections'])}, "
        f"to bill {dollars(total['now'] - total['before'])}\n",
    )


def billed(name, *arguments):
    printed = run(name, *arguments, "--allow-removed")
    return Path(name, "corrections.csv").read_text(), Path(name, "bill.csv").read_text(), printed


def main():
    gc.disable()  # It would take a third of the time, and there's no garbage to find.
    rng = random.Random(2027)
    write_tiers(TIERS)
    payments = [make_payment(number, rng) for number in range(PAYMENT_COUNT)]
    run("night1", payments[:-LATE_COUNT], 200)
    resent = resend(payments, rng)
    answer = billed("night2", resent, 210, "--since=night1", "--workers=4")
    assert answer == model(priced_rows("night1"), priced_rows("night2")), "night2 is wrong"

    run("whole1", payments[-LATE_COUNT - 1 :: -1], 1)
    assert billed("whole2", resent[::-1], 1, "--since=whole1", "--workers=1") == answer


main()
