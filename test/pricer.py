"""What the scripts share: writing the inputs, and starting the built program, $PROGRAM."""
import os
import subprocess
import time
from pathlib import Path
from subprocess import PIPE

TIERS_HEADER = "from_volume,percent,fixed_fee"
BATCH_HEADER = "payment_id,merchant,cleared_at,amount"


def csv_text(header, rows):
    return "".join(f"{row}\n" for row in [header, *rows])


def write_tiers(rows):
    Path("tiers.csv").write_text(csv_text(TIERS_HEADER, rows))


def write_batch(path, rows):
    Path(path).write_text(csv_text(BATCH_HEADER, rows))


def command(out, *arguments, tiers="tiers.csv"):
    return [os.environ["PROGRAM"], "--tiers", tiers, "--out", out, *arguments]


def start(out, *arguments, tiers="tiers.csv", stdin=None):
    """Starts a run, and doesn't wait for it."""
    line = command(out, *arguments, tiers=tiers)
    return subprocess.Popen(line, stdin=stdin, stdout=PIPE, stderr=PIPE)


def run(out, *arguments, stdout=PIPE, stderr=PIPE):
    """Waits for a small run, which may fail, and returns how it ended."""
    return subprocess.run(command(out, *arguments), stdout=stdout, stderr=stderr, timeout=60)


def timed_run(out, *arguments):
    """Waits for a large run, which has to succeed, and returns what it printed."""
    started = time.monotonic()
    printed = subprocess.run(command(out, *arguments), check=True, stdout=PIPE, text=True).stdout
    print(f"{out}: {time.monotonic() - started:.2f} s")
    return printed
