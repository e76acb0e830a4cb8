#!/usr/bin/env python3
"""Runs the built program, $PROGRAM, against earlier runs that have odd file names and links."""
import os
from pathlib import Path

import pricer

NOTHING_TO_BILL = b"added 0.00, corrections 0.00, to bill 0.00\n"
NAMES = [b"not-utf8-\xff", b"two\nlines", b"cr\r", b"a\\b", b".hidden", b".partial-x", b"...", b" "]
BATCHES = [f"./{os.fsdecode(name)}" for name in NAMES + [b"n" * 255, "\U0010feff".encode()]]


def run(out, *options):
    return pricer.run(out, *options, *BATCHES)


def snapshot(folder):
    return {path: (path.stat().st_mtime_ns, path.is_file() and path.read_bytes())
            for path in [Path(folder), *Path(folder).rglob("*")]}


def check_odd_names_are_read_back():
    before = snapshot("night1")
    result = run("night2", "--since", "night1/")
    assert (result.returncode, result.stdout) == (0, NOTHING_TO_BILL), result
    assert snapshot("night1") == before


def check_links():
    os.symlink("night1", "latest")
    assert run("night3", "--since", "latest").stdout == NOTHING_TO_BILL
    assert run("latest/next", "--since", "night1").returncode == 3
    assert run("night1/next", "--since", "latest").returncode == 3

    os.mkdir("night3/priced/kept")
    os.rename("night3/priced/.hidden", "night3/priced/kept/rows")
    os.symlink("kept/rows", "night3/priced/linked")
    os.mkfifo("night3/priced/pipe")
    assert run("night4", "--since", "night3").stdout == NOTHING_TO_BILL

    os.symlink("../../night1/priced/.hidden", "night3/priced/outside")
    result = run("night5", "--since", "night3")
    assert result.returncode == 1 and b"night3/priced/outside: access is denied" in result.stderr


def main():
    pricer.write_tiers(["0,2.9,0.30"])
    for number, batch in enumerate(BATCHES):
        pricer.write_batch(batch, [f"p{number},acme,2027-01-05T10:00:00Z,100"])

    assert run("night1").returncode == 0
    check_odd_names_are_read_back()
    check_links()


main()
