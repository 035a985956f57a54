#!/usr/bin/env python3
"""Runs the built program, with no reach, on the whole grid and on many patches and surveys."""
from surveys import LAST, PATIENCE, case, lattice, outline, record, rectangle, report


@case
def patch_as_large_as_the_grid():
    """A patch with one island covers the grid, of which only the northern 1,000 rows were surveyed."""
    text = report(
        [record(b"S", 1, rectangle(0, 0, LAST, 1000))],
        [
            record(b"S", 1, rectangle(0, 0, LAST, 1000)),
            record(b"P", 1, rectangle(0, 0, LAST, LAST), rectangle(5, 5, 10, 10)),
        ],
    )
    area, new = LAST * LAST - 100, LAST * 1000 - 100
    assert f"Damaged: {area} cells ({new} new, 0 lasting, {area - new} undated)" in text, text
    assert "1 (100 cells)" in text, text


@case
def many_merges():
    """100,000 squares merge in pairs, across a gap of one column."""
    corners = [(x * 10, y * 5) for y in range(250) for x in range(200)]
    squares = [rectangle(x + shift, y, 3, 3) for x, y in corners for shift in (0, 4)]
    text = report(
        [record(b"S", 1, rectangle(0, 0, 2000, 1250))]
        + [record(b"P", number, square) for number, square in enumerate(squares)],
        [record(b"P", number, rectangle(x, y, 7, 3)) for number, (x, y) in enumerate(corners)],
    )
    assert "Damaged: 1050000 cells (150000 new, 900000 lasting, 0 undated)" in text
    assert text.count("merged from") == 50000
    assert "merged from #99998 (9 shared), #99999 (9 shared)" in text


@case
def many_cloudy_surveys():
    """100,000 squares are hidden for 10,000 surveys, each of which finds one more of them healthy."""
    first = lattice(0, 0)
    glimpses = [[b"S" + square[1:]] for square in first[1:10001]]
    text = report(first, *glimpses, first)
    assert "Damaged: 900000 cells (9 new, 810000 lasting, 89991 undated)" in text
    assert text.count("seen again") == 90000


@case
def pieces_in_opposite_corners():
    """Each of 200 patches has one cell in the north-west of the grid, and one in the south-east."""
    pieces = [(rectangle(x, 0, 1, 1), rectangle(LAST - 1 - x, LAST - 1, 1, 1)) for x in range(200)]
    text = report([], [record(b"P", number, *pair) for number, pair in enumerate(pieces)])
    assert "Damaged: 400 cells" in text, text


@case
def scattered_cells():
    """Three patches each have 30,000 cells, scattered over the whole grid."""
    spots = [[rectangle((y * 7919 + x) % LAST, y * 2, 1, 1) for y in range(30000)] for x in range(3)]
    text = report([], [record(b"P", number, *cells) for number, cells in enumerate(spots)])
    assert "Damaged: 90000 cells" in text, text


@case
def scattered_pieces_that_share_rows():
    """Each of 100 patches has 3,000 scattered pieces, and each piece shares a row with the next."""
    pieces = [
        [rectangle(3000 * (7 * k % 20) + 30 * i, 20 * k, 20, 21) for k in range(3000)]
        for i in range(100)
    ]
    text = report([record(b"P", i, *own) for i, own in enumerate(pieces)], seconds=PATIENCE)
    assert f"Damaged: {100 * 3000 * 20 * 21} cells" in text, text


@case
def diagonal_flight_strips():
    """The ground was surveyed in 200 diagonal flight strips."""
    steps = "SE" * 30000 + "E" * 100 + "WN" * 30000 + "W" * 100
    flights = [record(b"S", i, outline(150 * i, 0, steps)) for i in range(200)]
    text = report(flights + [record(b"P", 1, rectangle(5, 0, 2, 2))], seconds=PATIENCE)
    assert "Damaged: 4 cells" in text, text
