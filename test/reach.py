#!/usr/bin/env python3
"""Runs the built program on heavy damage, with the greatest reach."""
import os
import random
import subprocess
from surveys import PATIENCE, record, rectangle, report, report_on


def squares_of_30(east):
    places = [(100 * (i % 400) + east, 100 * (i // 400)) for i in range(100000)]
    patches = [record(b"P", i, rectangle(x, y, 30, 30)) for i, (x, y) in enumerate(places)]
    return [record(b"S", 1, rectangle(0, 0, 40100, 25100))] + patches


# At the greatest reach, 100,000 large squares move east each year.
text = report(*map(squares_of_30, [0, 33, 66]), options=["--reach", "200"], seconds=PATIENCE)
for east in [0, 33, 66]:
    # Only the block's south-east corner is out of reach.
    safe = sum(x * x + y * y > 200 * 200 for x in range(171 - east) for y in range(171))
    assert f"At risk: {40100 * 25100 - 90000000 - safe} cells" in text
assert text.count("New within reach: 90000000 of 90000000") == 2
assert text.count("(4 cells E)") == text.count("moved on to") == 200000

# On three speckled maps, every healthy cell is at risk.
rng = random.Random(1)
years, healthy = ["2023", "2024", "2025"], []
for year in years:
    marks = "\n".join("".join(rng.choices("1.", [3, 7], k=3000)) for _ in range(3000))
    healthy.append(marks.count("."))
    with open("map", "w") as file:
        file.write(marks)
    with open(year, "wb") as file:
        subprocess.check_call([os.environ["PROGRAM"], "trace", year, "map"], stdout=file)
text = report_on(years, ["--reach", "200"], PATIENCE)
assert all(f"At risk: {count} cells" in text for count in healthy), text
