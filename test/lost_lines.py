#!/usr/bin/env python3
"""Runs the built program, $PROGRAM, where the bill's total or the left-out counts can't be printed.

The output is saved by then, so the exit code has to stay 0.
"""
import os
from pathlib import Path

import pricer


def run(out, *options, **streams):
    return pricer.run(out, *options, "mon.csv", **streams)


def check_lost_lines(out, stream):
    result = run(out, "--since", "night1", stdout=stream)
    assert result.returncode == 0 and b"wasn't printed" in result.stderr, result
    assert Path(out, "bill.csv").read_text() == Path("night2/bill.csv").read_text()

    result = run(f"{out}-both", "--since", "night1", stdout=stream, stderr=stream)
    assert result.returncode == 0, result

    result = run(f"{out}-month", "--month", "2027-02", stdout=stream)
    assert result.returncode == 0 and b"left out wasn't printed" in result.stderr, result

    options = ["--month", "2027-02", "--since", f"{out}-month"]
    result = run(f"{out}-all", *options, stdout=stream, stderr=stream)
    assert result.returncode == 0 and Path(f"{out}-all/bill.csv").exists(), result


def main():
    pricer.write_tiers(["0,2.9,0.30"])
    pricer.write_batch("mon.csv", ["p1,acme,2027-01-05T10:00:00Z,100"])
    assert run("night1").returncode == 0
    assert run("night2", "--since", "night1").returncode == 0

    reader, closed_pipe = os.pipe()
    os.close(reader)
    check_lost_lines("closed", closed_pipe)
    with open("/dev/full", "wb") as full_disk:
        check_lost_lines("full", full_disk)


main()
