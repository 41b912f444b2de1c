#!/usr/bin/env python3
"""Changes the scan's names on a real disk while the screen is open, and then presses r."""
import os
import pty
import select
import subprocess
import tempfile
import termios
from pathlib import Path

SCAN = b"P2 3 3 4095\n1 2 3\n4 1234 6\n7 8 9\n"


def rename():
    os.rename("m.pgm", "m2.pgm")


def relink():
    os.remove("latest")
    os.symlink("other.pgm", "latest")


def move_to_disk():
    Path("m2.pgm").write_bytes(SCAN)
    os.remove("m.pgm")


def check(scan, report, change, message, kept):
    os.chdir(tempfile.mkdtemp(dir=START))
    Path("m.pgm").write_bytes(SCAN)
    Path("other.pgm").write_bytes(b"P2 1 1 9\n1\n")
    Path("out.txt").write_bytes(b"x" * len(SCAN))
    os.symlink("m.pgm", "latest")
    ours, theirs = pty.openpty()
    termios.tcsetwinsize(theirs, (24, 80))
    program = subprocess.Popen(
        [os.environ["PROGRAM"], scan, "--report", report],
        stdin=theirs,
        stdout=theirs,
        env={**os.environ, "TERM": "xterm-256color"},
    )
    os.close(theirs)

    def wait_for(text):
        drawn = b""
        while text not in drawn:
            assert select.select([ours], [], [], 60)[0], f"{change.__name__}: no {text}"
            drawn += os.read(ours, 1 << 16)

    try:
        wait_for(b"Reading 1234")
        change()
        os.write(ours, b"r")
        wait_for(message)
        os.write(ours, b"q")
        wait_for(b"\x1b[?1049l")  # This puts the shell's screen back.
        assert program.wait(30) == 0
    finally:
        program.kill()

    assert Path(kept).read_bytes() == SCAN
    if message == b"Report written":
        assert Path(report).read_text("utf-8").startswith(f"{scan}: 3 detectors")


START = os.getcwd()
check("m.pgm", "m2.pgm", rename, b"Can't write the report", "m2.pgm")
check("m.pgm", "m2.pgm", move_to_disk, b"Can't write the report", "m2.pgm")
check("latest", "m.pgm", relink, b"Can't write the report", "m.pgm")
check("m.pgm", "out.txt", rename, b"Report written", "m2.pgm")
check("latest", "out.txt", relink, b"Report written", "m.pgm")
check("latest", "out.txt", rename, b"Report written", "m2.pgm")
