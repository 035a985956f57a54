#!/usr/bin/env python3
"""Checks that the greatest reach costs a few times what reading does, whatever the damage is like."""
import os
import random
from surveys import outline, record, rectangle, report

rng = random.Random(1)


def draw_steps():
    """A patch of 30 to 60 rows, whose sides are straight, slanting or ragged."""
    moves = rng.choice([["S"], ["SE"], ["SW"], ["S", "SE", "SW"]])
    down, width = "".join(rng.choices(moves, k=rng.randint(30, 60))), rng.randint(1, 30)
    return down + "E" * width + down[::-1].translate(str.maketrans("SEW", "NWE")) + "W" * width


def draw_survey(spacing, east, south):
    places = [(60 + east + spacing * (i % 100), south + 70 * (i // 100)) for i in range(10000)]
    patches = [record(b"P", i, outline(x, y, draw_steps())) for i, (x, y) in enumerate(places)]
    return [record(b"S", 1, rectangle(0, 0, 100 * spacing + 800, 16000))] + patches


def processor_seconds(series, options):
    before = os.times()
    report(*series, options=options)
    after = os.times()
    return after.children_user + after.children_system - before.children_user - before.children_system


# The patches are crowded or far apart, and their sources are close by, far off or out of reach.
for spacing, east, south in [(160, 40, 0), (600, 220, 0), (160, 0, 8000), (600, 0, 8000)]:
    series = [draw_survey(spacing, 0, 0), draw_survey(spacing, east, south)]
    ratio = processor_seconds(series, ["--reach", "200"]) / processor_seconds(series, [])
    print(f"{spacing} apart, moved by ({east}, {south}): {ratio:.1f} times as long")
    assert ratio < 8
