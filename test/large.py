#!/usr/bin/env python3
"""Runs the built program on the whole grid, and on many patches. The files are written here."""
from surveys import LAST, PATIENCE, outline, record, rectangle, report

# A patch with one island covers the grid, of which only the northern 1,000 rows were surveyed.
text = report(
    [record(b"S", 1, rectangle(0, 0, LAST, 1000))],
    [
        record(b"S", 1, rectangle(0, 0, LAST, 1000)),
        record(b"P", 1, rectangle(0, 0, LAST, LAST), rectangle(5, 5, 10, 10)),
    ],
)
area, new = LAST * LAST - 100, LAST * 1000 - 100
assert f"Damaged: {area} cells ({new} new, 0 lasting, {area - new} undated)" in text, text
assert "1 (100 cells)" in text, text

# 100,000 squares merge in pairs, across a gap of one column.
corners = [(x * 10, y * 5) for y in range(250) for x in range(200)]
squares = [rectangle(x + shift, y, 3, 3) for x, y in corners for shift in (0, 4)]
text = report(
    [record(b"S", 1, rectangle(0, 0, 2000, 1250))]
    + [record(b"P", number, square) for number, square in enumerate(squares)],
    [record(b"P", number, rectangle(x, y, 7, 3)) for number, (x, y) in enumerate(corners)],
)
assert "Damaged: 1050000 cells (150000 new, 900000 lasting, 0 undated)" in text
assert text.count("merged from") == 50000
assert "merged from #99998 (9 shared), #99999 (9 shared)" in text

# Each of 200 patches has one cell in the north-west of the grid, and one in the south-east.
pieces = [(rectangle(x, 0, 1, 1), rectangle(LAST - 1 - x, LAST - 1, 1, 1)) for x in range(200)]
text = report([], [record(b"P", number, *pair) for number, pair in enumerate(pieces)])
assert "Damaged: 400 cells" in text, text

# Three patches each have 30,000 cells, scattered over the whole grid.
spots = [[rectangle((y * 7919 + x) % LAST, y * 2, 1, 1) for y in range(30000)] for x in range(3)]
text = report([], [record(b"P", number, *cells) for number, cells in enumerate(spots)])
assert "Damaged: 90000 cells" in text, text


def lattice(east, south):
    """100,000 squares of 3 by 3 cells, one every 60 cells, on surveyed ground."""
    places = [(30 + east + x * 60, 30 + south + y * 60) for y in range(250) for x in range(400)]
    patches = [record(b"P", number, rectangle(x, y, 3, 3)) for number, (x, y) in enumerate(places)]
    return [record(b"S", 1, rectangle(0, 0, 24100, 15100))] + patches


# The squares move 15 cells east, and then jump out of reach.
text = report(lattice(0, 0), lattice(15, 0), lattice(45, 30), options=["--reach", "20"])
gaps = [max(-at, 0, at - 2) for at in range(-20, 23)]
around_one = sum(0 < x * x + y * y <= 20 * 20 for x in gaps for y in gaps)
assert text.count(f"At risk: {around_one * 100000} cells") == 3
assert "New within reach: 900000 of 900000" in text and "New within reach: 0 of 900000" in text
assert text.count("(13 cells E)") == text.count("moved on to") == 100000
assert text.count("new outbreak") == 100000
assert "2023 #99999 moved on to #99999. Cells found healthy: 9 of 9" in text

# At the greatest reach, a strip as long as the grid is the source of 30,000 patches.
ground = record(b"S", 1, rectangle(0, 0, 500, LAST))
text = report(
    [ground, record(b"P", 1, rectangle(0, 0, 10, LAST))],
    [ground] + [record(b"P", y, rectangle(209, y * 2, 1, 1)) for y in range(30000)],
    options=["--reach", "200"],
)
assert f"At risk: {200 * LAST} cells" in text and "New within reach: 30000 of 30000" in text
assert text.count("near #1 (200 cells ") == 30000

# 100,000 squares are hidden for 10,000 surveys, each of which finds one more of them healthy.
first = lattice(0, 0)
glimpses = [[b"S" + square[1:]] for square in first[1:10001]]
text = report(first, *glimpses, first)
assert "Damaged: 900000 cells (9 new, 810000 lasting, 89991 undated)" in text
assert text.count("seen again") == 90000

# The ground was surveyed in 200 diagonal flight strips.
steps = "SE" * 30000 + "E" * 100 + "WN" * 30000 + "W" * 100
flights = [record(b"S", i, outline(150 * i, 0, steps)) for i in range(200)]
text = report(flights + [record(b"P", 1, rectangle(5, 0, 2, 2))], seconds=PATIENCE)
assert "Damaged: 4 cells" in text, text

# Each of 100 patches has 3,000 scattered pieces, and each piece shares a row with the next.
pieces = [
    [rectangle(3000 * (7 * k % 20) + 30 * i, 20 * k, 20, 21) for k in range(3000)] for i in range(100)
]
text = report([record(b"P", i, *own) for i, own in enumerate(pieces)], seconds=PATIENCE)
assert f"Damaged: {100 * 3000 * 20 * 21} cells" in text, text
