#!/usr/bin/env python3
"""Makes up the largest scan that the options allow, jumps to one of its faults, finds
its axis and writes its report."""
from terminal import Program

ARGUMENTS = "--seed 1 --detectors 16384 --views 16384 --report out.txt".split()

with Program(ARGUMENTS, columns=200, rows=50, seconds_to_wait=180) as program:
    program.wait_for(b"4 suspect detectors", b"3 bad views")
    program.press(b"n")
    program.wait_for(b"of 4: disagrees in 16381 of 16384 views")
    program.press(b"}\x0c")  # Ctrl-L draws the whole screen, and not just what has changed.
    program.wait_for(b"axis 8196.5")
    program.press(b"f\x0c")
    program.wait_for(b"axis 8191.5")
    program.press(b"r")
    program.wait_for(b"Report written")
    with open("out.txt", encoding="utf-8") as report:
        heading, axis, *findings = report.read().splitlines()
    assert heading == "Made-up scan, seed 1: 16,384 detectors, 16,384 views over 360°"
    assert axis == "axis 8191.5"
    assert [line.split()[0] for line in findings] == ["detector"] * 4 + ["view"] * 3
    program.quit()
