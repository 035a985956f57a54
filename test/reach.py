#!/usr/bin/env python3
"""Runs the built program with a reach, on many patches and on heavy damage."""
import os
import random
import subprocess
from surveys import LAST, PATIENCE, case, lattice, record, rectangle, report, report_on


def squares_of_30(east):
    places = [(100 * (i % 400) + east, 100 * (i // 400)) for i in range(100000)]
    patches = [record(b"P", i, rectangle(x, y, 30, 30)) for i, (x, y) in enumerate(places)]
    return [record(b"S", 1, rectangle(0, 0, 40100, 25100))] + patches


@case
def small_squares_that_move():
    """The squares move 15 cells east, and then jump out of reach."""
    text = report(lattice(0, 0), lattice(15, 0), lattice(45, 30), options=["--reach", "20"])
    gaps = [max(-at, 0, at - 2) for at in range(-20, 23)]
    around_one = sum(0 < x * x + y * y <= 20 * 20 for x in gaps for y in gaps)
    assert text.count(f"At risk: {around_one * 100000} cells") == 3
    assert "New within reach: 900000 of 900000" in text and "New within reach: 0 of 900000" in text
    assert text.count("(13 cells E)") == text.count("moved on to") == 100000
    assert text.count("new outbreak") == 100000
    assert "2023 #99999 moved on to #99999. Cells found healthy: 9 of 9" in text


@case
def one_source_of_many_patches():
    """At the greatest reach, a strip as long as the grid is the source of 30,000 patches."""
    ground = record(b"S", 1, rectangle(0, 0, 500, LAST))
    text = report(
        [ground, record(b"P", 1, rectangle(0, 0, 10, LAST))],
        [ground] + [record(b"P", y, rectangle(209, y * 2, 1, 1)) for y in range(30000)],
        options=["--reach", "200"],
    )
    assert f"At risk: {200 * LAST} cells" in text and "New within reach: 30000 of 30000" in text
    assert text.count("near #1 (200 cells ") == 30000


@case
def large_squares_that_move():
    """At the greatest reach, 100,000 large squares move east each year."""
    text = report(*map(squares_of_30, [0, 33, 66]), options=["--reach", "200"], seconds=PATIENCE)
    for east in [0, 33, 66]:
        # Only the block's south-east corner is out of reach.
        safe = sum(x * x + y * y > 200 * 200 for x in range(171 - east) for y in range(171))
        assert f"At risk: {40100 * 25100 - 90000000 - safe} cells" in text
    assert text.count("New within reach: 90000000 of 90000000") == 2
    assert text.count("(4 cells E)") == text.count("moved on to") == 200000


@case
def speckled_maps():
    """On three speckled maps, every healthy cell is at risk."""
    rng = random.Random(1)
    years, healthy = ["2023", "2024", "2025"], []
    for year in years:
        marks = "\n".join("".join(rng.choices("1.", [3, 7], k=3000)) for _ in range(3000))
        healthy.append(marks.count("."))
        with open("map", "w") as file:
            file.write(marks)
        with open(year, "wb") as file:
            subprocess.check_call([os.environ["PROGRAM"], "trace", year, "map"], stdout=file)
    text = report_on(years, ["--reach", "200"], PATIENCE)
    assert all(f"At risk: {count} cells" in text for count in healthy), text
