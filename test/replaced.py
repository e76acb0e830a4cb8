#!/usr/bin/env python3
"""Runs the built program, $PROGRAM, on inputs that are written while it reads them."""
import os
import shutil
import signal
import subprocess
import threading
from pathlib import Path

import pricer
from pricer import BATCH_HEADER, TIERS_HEADER, csv_text

TIERS = csv_text(TIERS_HEADER, ["0,2.9,0.30", "1000,2.5,0.30", "5000,2.0,0.10"])
REFUSAL = b"tier-pricer: live.csv: it changed while it was being read\n"
PAUSES = 10


def batch(count, amount):
    rows = (f"p{number:07},acme,2027-01-04T10:00:00Z,{amount}" for number in range(count))
    return csv_text(BATCH_HEADER, rows)


def start(tiers, batch_path, stdin=None):
    shutil.rmtree("out", ignore_errors=True)
    return pricer.start("out", batch_path, tiers=tiers, stdin=stdin)


def summary_of(run, stdin=None):
    printed = run.communicate(stdin, timeout=60)
    assert (run.returncode, printed) == (0, (b"", b"")), (run.returncode, printed)
    return Path("out/summary.csv").read_text()


def has_open(run, path):
    try:
        return any(os.path.samefile(link, path) for link in Path(f"/proc/{run.pid}/fd").iterdir())
    except OSError:
        return False


def pause_in_read(run, path):
    """Stops the run while it has the file open. Returns false if it ended before that was seen."""
    while not has_open(run, path):
        if run.poll() is not None:
            return False

    run.send_signal(signal.SIGSTOP)
    if run.returncode is None:
        os.waitid(os.P_PID, run.pid, os.WSTOPPED | os.WEXITED | os.WNOWAIT)
    return True


def check_replaced_batch(deliver, may_refuse):
    """The run has to price the old batch or the new one, and never some rows of each."""
    versions = [batch(100_000, "100.00"), batch(100_010, "200.00")]
    summaries = []
    for version in versions:
        Path("live.csv").write_text(version)
        summaries.append(summary_of(start("tiers.csv", "live.csv")))

    pauses = 0
    for _ in range(4 * PAUSES):
        Path("live.csv").write_text(versions[0])
        Path("new.csv").write_text(versions[1])
        run = start("tiers.csv", "live.csv")
        if pause_in_read(run, "live.csv"):
            pauses += 1
            deliver("new.csv", "live.csv")
            run.send_signal(signal.SIGCONT)

        if run.wait(timeout=60) == 1 and may_refuse:
            assert run.communicate() == (b"", REFUSAL)
            assert not Path("out").exists()
        else:
            summary = summary_of(run)
            assert summary in summaries, f"it priced a mix of the two batches: {summary}"

        if pauses == PAUSES:
            return

    if pauses == 0:
        Path(os.environ["SKIP_FILE"]).write_text("no run could be paused while it read the batch")


def check_pipes():
    """A pipe's modification time changes as it's written, which is no reason to refuse it."""
    text = batch(10_000, "100.00")
    Path("whole.csv").write_text(text)
    expected = summary_of(start("tiers.csv", "whole.csv"))

    for name, contents in [("tiers.pipe", TIERS), ("batch.pipe", text)]:
        os.mkfifo(name)
        threading.Thread(target=Path(name).write_text, args=[contents], daemon=True).start()
    assert summary_of(start("tiers.pipe", "batch.pipe")) == expected

    for paths, piped in [(["/dev/stdin", "whole.csv"], TIERS), (["tiers.csv", "/dev/stdin"], text)]:
        assert summary_of(start(*paths, stdin=subprocess.PIPE), piped.encode()) == expected


def main():
    Path("tiers.csv").write_text(TIERS)
    check_pipes()
    check_replaced_batch(os.rename, may_refuse=False)
    check_replaced_batch(shutil.copyfile, may_refuse=True)


main()
