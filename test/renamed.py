#!/usr/bin/env python3
"""Changes the scan's names on a real disk while the screen is open, and then presses r."""
import os
import tempfile
from pathlib import Path

from terminal import Program

SCAN = b"P2 3 3 4095\n1 2 3\n4 1234 6\n7 8 9\n"


def rename():
    os.rename("m.pgm", "m2.pgm")


def relink():
    os.remove("latest")
    os.symlink("other.pgm", "latest")


def move_to_disk():
    Path("m2.pgm").write_bytes(SCAN)
    os.remove("m.pgm")


def check(scan, report, change, message, kept):
    os.chdir(tempfile.mkdtemp(dir=START))
    Path("m.pgm").write_bytes(SCAN)
    Path("other.pgm").write_bytes(b"P2 1 1 9\n1\n")
    Path("out.txt").write_bytes(b"x" * len(SCAN))
    os.symlink("m.pgm", "latest")
    with Program([scan, "--report", report]) as program:
        program.wait_for(b"Reading 1234")
        change()
        program.press(b"r")
        program.wait_for(message)
        program.quit()

    assert Path(kept).read_bytes() == SCAN
    if message == b"Report written":
        assert Path(report).read_text("utf-8").startswith(f"{scan}: 3 detectors")


START = os.getcwd()
check("m.pgm", "m2.pgm", rename, b"Can't write the report", "m2.pgm")
check("m.pgm", "m2.pgm", move_to_disk, b"Can't write the report", "m2.pgm")
check("latest", "m.pgm", relink, b"Can't write the report", "m.pgm")
check("m.pgm", "out.txt", rename, b"Report written", "m2.pgm")
check("latest", "out.txt", relink, b"Report written", "m.pgm")
check("latest", "out.txt", rename, b"Report written", "m2.pgm")
