#!/usr/bin/env python3
"""Runs the built program on the whole grid, and on many patches. The files are written here."""
import os
import struct
import subprocess

LAST = 65535


def outline(x, y, steps):
    digits = steps.translate(str.maketrans("NSEW", "0123")) + "0" * (-len(steps) % 4)
    packed = bytes(int(digits[at:at + 4], 4) for at in range(0, len(digits), 4))
    return struct.pack(">HHI", x, y, len(steps)) + packed


def rectangle(x, y, width, height):
    return outline(x, y, "S" * height + "E" * width + "N" * height + "W" * width)


def record(kind, number, *outlines):
    return kind + struct.pack(">II", number, len(outlines)) + b"".join(outlines)


def report(first, second):
    for year, records in (2023, first), (2024, second):
        with open(str(year), "wb") as file:
            file.write(b"BPO1" + struct.pack(">HI", year, len(records)) + b"".join(records))
    command = [os.environ["PROGRAM"], "report", "2023", "2024"]
    text = subprocess.check_output(command, text=True, timeout=120)
    assert text.count("The old reader and writer agree.") == 2
    return text


# A patch with one island covers the grid, of which only the northern 1,000 rows were surveyed.
text = report(
    [record(b"S", 1, rectangle(0, 0, LAST, 1000))],
    [
        record(b"S", 1, rectangle(0, 0, LAST, 1000)),
        record(b"P", 1, rectangle(0, 0, LAST, LAST), rectangle(5, 5, 10, 10)),
    ],
)
area, new = LAST * LAST - 100, LAST * 1000 - 100
assert f"Damaged: {area} cells ({new} new, 0 lasting, {area - new} undated)" in text, text
assert "1 (100 cells)" in text, text

# 100,000 squares merge in pairs, across a gap of one column.
corners = [(x * 10, y * 5) for y in range(250) for x in range(200)]
squares = [rectangle(x + shift, y, 3, 3) for x, y in corners for shift in (0, 4)]
text = report(
    [record(b"S", 1, rectangle(0, 0, 2000, 1250))]
    + [record(b"P", number, square) for number, square in enumerate(squares)],
    [record(b"P", number, rectangle(x, y, 7, 3)) for number, (x, y) in enumerate(corners)],
)
assert "Damaged: 1050000 cells (150000 new, 900000 lasting, 0 undated)" in text
assert text.count("merged from") == 50000
assert "merged from #99998 (9 shared), #99999 (9 shared)" in text

# Each of 200 patches has one cell in the north-west of the grid, and one in the south-east.
pieces = [(rectangle(x, 0, 1, 1), rectangle(LAST - 1 - x, LAST - 1, 1, 1)) for x in range(200)]
text = report([], [record(b"P", number, *pair) for number, pair in enumerate(pieces)])
assert "Damaged: 400 cells" in text, text

# Three patches each have 30,000 cells, scattered over the whole grid.
spots = [[rectangle((y * 7919 + x) % LAST, y * 2, 1, 1) for y in range(30000)] for x in range(3)]
text = report([], [record(b"P", number, *cells) for number, cells in enumerate(spots)])
assert "Damaged: 90000 cells" in text, text
