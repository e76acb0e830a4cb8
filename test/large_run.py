#!/usr/bin/env python3
"""Runs the built program, $PROGRAM, on 300,000 payments.

The same payments are split into batches in different ways and priced with different numbers of
workers. Each run has to match, byte for byte, an answer that's worked out here from the spec.
With --month, it has to match that month's part of the same answer.
"""
import os
import random
from collections import Counter, defaultdict, namedtuple
from datetime import datetime, timedelta
from decimal import ROUND_HALF_UP, Decimal
from pathlib import Path

from pricer import BATCH_HEADER, csv_text, timed_run, write_batch, write_tiers

PAYMENT_COUNT = 300_000
CENT = Decimal("0.01")
TIERS = [("0", "2.9", "0.30"), ("10000", "2.55", "0.30"), ("100000", "1.9875", "0.10")]
LEAP_SECONDS = ["2027-12-31T23:59:60Z", "2028-01-01T00:59:60.5+01:00"]

Payment = namedtuple("Payment", "id merchant cleared_at amount")


def make_payments(rng):
    """A few merchants have most of the payments. Times are whole minutes, so that many tie.

    They run from the end of one year to just past a leap day, and some are in a leap second.
    """
    start = datetime(2027, 12, 29)
    times = [f"{start + timedelta(minutes=n):%Y-%m-%dT%H:%M:%SZ}" for n in range(65 * 24 * 60)]
    times += LEAP_SECONDS * 100
    return [
        Payment(
            id=f"p{number}",
            merchant=f"m{int(2000 ** rng.random())}",
            cleared_at=rng.choice(times),
            amount=rng.randrange(50_000) * CENT,
        )
        for number in range(PAYMENT_COUNT)
    ]


def batch_row(payment):
    return ",".join(map(str, payment))


def as_counted(payment):
    if payment.cleared_at in LEAP_SECONDS:
        return payment._replace(cleared_at="2027-12-31T23:59:59.999999999Z")
    return payment


def month_of(payment):
    return as_counted(payment).cleared_at[:7]


def price(payments):
    """Returns each payment's priced row by its id, and the summary's rows."""
    rows = {}
    totals = defaultdict(lambda: (0, 0 * CENT, 0 * CENT))
    counted = map(as_counted, payments)
    for payment in sorted(counted, key=lambda payment: (payment.cleared_at, payment.id)):
        account = (payment.merchant, payment.cleared_at[:7])
        count, volume, fees = totals[account]
        tier = sum(volume >= Decimal(from_volume) for from_volume, _, _ in TIERS)
        _, percent, fixed_fee = map(Decimal, TIERS[tier - 1])
        fee = (payment.amount * percent / 100).quantize(CENT, ROUND_HALF_UP) + fixed_fee
        rows[payment.id] = f"{batch_row(payment)},{volume},{tier},{fee}"
        totals[account] = (count + 1, volume + payment.amount, fees + fee)

    return rows, [",".join(map(str, account + totals[account])) for account in sorted(totals)]


def check_run(payments, rows, summary, batch_count, workers, month):
    def is_priced(row_month):
        return month is None or row_month == month

    folder = Path(f"{batch_count}-batches-{workers}-workers-{month or 'all'}")
    folder.mkdir()
    batches = {f"{number}.csv": payments[number::batch_count] for number in range(batch_count)}
    for name, batch in batches.items():
        write_batch(folder / name, map(batch_row, batch))

    out = folder / "out"
    options = [f"--workers={workers}"] + (["--month", month] if month else [])
    printed = timed_run(out, *options, *(folder / name for name in batches))

    counts = Counter(map(month_of, payments))
    left_out = [f"left out {counts[m]} from {m}\n" for m in sorted(counts) if not is_priced(m)]
    assert printed == "".join(left_out), f"{out}: it printed {printed}"

    assert sorted(os.listdir(out / "priced")) == sorted(batches)
    for name, batch in batches.items():
        priced = [rows[payment.id] for payment in batch if is_priced(month_of(payment))]
        expected = csv_text(f"{BATCH_HEADER},earlier_volume,tier,fee", priced)
        assert (out / "priced" / name).read_text() == expected, f"{out}: {name} is wrong"

    lines = [line for line in summary if is_priced(line.split(",")[1])]
    expected = csv_text("merchant,month,payments,volume,fees", lines)
    assert (out / "summary.csv").read_text() == expected, f"{out}: the summary is wrong"


def main():
    rng = random.Random(2027)
    write_tiers(map(",".join, TIERS))
    payments = make_payments(rng)
    rows, summary = price(payments)
    for batch_count, workers in [(1, 1), (60, 1), (60, 4), (500, 500)]:
        rng.shuffle(payments)
        check_run(payments, rows, summary, batch_count, workers, None)

    for month, batch_count, workers in [("2027-12", 1, 1), ("2028-02", 60, 4)]:
        check_run(payments, rows, summary, batch_count, workers, month)


main()
