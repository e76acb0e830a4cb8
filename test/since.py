#!/usr/bin/env python3
"""Runs the built program, $PROGRAM, with --since or --month where it takes a real disk or pipe."""
import os
import subprocess
from pathlib import Path

HEADER = "payment_id,merchant,cleared_at,amount\n"
NOTHING_TO_BILL = b"added 0.00, corrections 0.00, to bill 0.00\n"
NAMES = [b"not-utf8-\xff", b"two\nlines", b"cr\r", b"a\\b", b".hidden", b".partial-x", b"...", b" "]
BATCHES = [f"./{os.fsdecode(name)}" for name in NAMES + [b"n" * 255, "\U0010feff".encode()]]


def run(out, *options, stdout=subprocess.PIPE, stderr=subprocess.PIPE):
    command = [os.environ["PROGRAM"], "--tiers", "tiers.csv", "--out", out, *options, *BATCHES]
    return subprocess.run(command, stdout=stdout, stderr=stderr, timeout=60)


def snapshot(folder):
    return {path: (path.stat().st_mtime_ns, path.is_file() and path.read_bytes())
            for path in [Path(folder), *Path(folder).rglob("*")]}


def check_odd_names_are_read_back():
    before = snapshot("night1")
    result = run("night2", "--since", "night1/")
    assert (result.returncode, result.stdout) == (0, NOTHING_TO_BILL), result
    assert snapshot("night1") == before


def check_lost_lines_keep_the_exit_code():
    reader, closed_pipe = os.pipe()
    os.close(reader)
    with open("/dev/full", "wb") as full_disk:
        for out, stream in [("closed", closed_pipe), ("full", full_disk)]:
            result = run(out, "--since", "night1", stdout=stream)
            assert result.returncode == 0 and b"wasn't printed" in result.stderr, result
            assert Path(out, "bill.csv").read_text() == Path("night2/bill.csv").read_text()

            result = run(f"{out}-both", "--since", "night1", stdout=stream, stderr=stream)
            assert result.returncode == 0, result

            result = run(f"{out}-month", "--month", "2027-02", stdout=stream)
            assert result.returncode == 0 and b"left out wasn't printed" in result.stderr, result

            options = ["--month", "2027-02", "--since", f"{out}-month"]
            result = run(f"{out}-all", *options, stdout=stream, stderr=stream)
            assert result.returncode == 0 and Path(f"{out}-all/bill.csv").exists(), result


def check_links():
    os.symlink("night1", "latest")
    assert run("night3", "--since", "latest").stdout == NOTHING_TO_BILL
    assert run("latest/next", "--since", "night1").returncode == 3
    assert run("night1/next", "--since", "latest").returncode == 3

    os.mkdir("night3/priced/kept")
    os.rename("night3/priced/.hidden", "night3/priced/kept/rows")
    os.symlink("kept/rows", "night3/priced/linked")
    os.mkfifo("night3/priced/pipe")
    assert run("night4", "--since", "night3").stdout == NOTHING_TO_BILL

    os.symlink("../../night1/priced/.hidden", "night3/priced/outside")
    result = run("night5", "--since", "night3")
    assert result.returncode == 1 and b"night3/priced/outside: access is denied" in result.stderr


def main():
    Path("tiers.csv").write_text("from_volume,percent,fixed_fee\n0,2.9,0.30\n")
    for number, batch in enumerate(BATCHES):
        Path(batch).write_text(f"{HEADER}p{number},acme,2027-01-05T10:00:00Z,100\n")

    assert run("night1").returncode == 0
    check_odd_names_are_read_back()
    check_lost_lines_keep_the_exit_code()
    check_links()


main()
