#!/usr/bin/env python3
"""Makes up the largest scan that the options allow, jumps to one of its faults, finds
its axis and writes its report."""
import os
import pty
import select
import subprocess
import termios

ours, theirs = pty.openpty()
termios.tcsetwinsize(theirs, (50, 200))
program = subprocess.Popen(
    [os.environ["PROGRAM"], "--seed", "1", "--detectors", "16384", "--views", "16384"]
    + ["--report", "out.txt"],
    stdin=theirs,
    stdout=theirs,
    env={**os.environ, "TERM": "xterm-256color"},
)
os.close(theirs)


def wait_for(*texts):
    drawn = b""
    while not all(text in drawn for text in texts):
        assert select.select([ours], [], [], 180)[0], f"it didn't show {texts}"
        drawn += os.read(ours, 1 << 16)


try:
    wait_for(b"4 suspect detectors", b"3 bad views")
    os.write(ours, b"n")
    wait_for(b"of 4: disagrees in 16381 of 16384 views")
    os.write(ours, b"}\x0c")  # Ctrl-L draws the whole screen, and not just what has changed.
    wait_for(b"axis 8196.5")
    os.write(ours, b"f\x0c")
    wait_for(b"axis 8191.5")
    os.write(ours, b"r")
    wait_for(b"Report written")
    with open("out.txt", encoding="utf-8") as report:
        heading, axis, *findings = report.read().splitlines()
    assert heading == "Made-up scan, seed 1: 16,384 detectors, 16,384 views over 360°"
    assert axis == "axis 8191.5"
    assert [line.split()[0] for line in findings] == ["detector"] * 4 + ["view"] * 3
    os.write(ours, b"q")
    wait_for(b"\x1b[?1049l")  # This puts the shell's screen back.
    assert program.wait(30) == 0
finally:
    program.kill()
