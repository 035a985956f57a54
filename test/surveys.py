"""Writes survey files for the scripts, and runs the built program on them."""
import os
import struct
import subprocess

LAST = 65535

# The limit for a report that should take under 30 seconds. It allows for a slower machine.
PATIENCE = 60


def outline(x, y, steps):
    digits = steps.translate(str.maketrans("NSEW", "0123")) + "0" * (-len(steps) % 4)
    packed = bytes(int(digits[at:at + 4], 4) for at in range(0, len(digits), 4))
    return struct.pack(">HHI", x, y, len(steps)) + packed


def rectangle(x, y, width, height):
    return outline(x, y, "S" * height + "E" * width + "N" * height + "W" * width)


def record(kind, number, *outlines):
    return kind + struct.pack(">II", number, len(outlines)) + b"".join(outlines)


def lattice(east, south):
    """100,000 squares of 3 by 3 cells, one every 60 cells, on surveyed ground."""
    places = [(30 + east + x * 60, 30 + south + y * 60) for y in range(250) for x in range(400)]
    patches = [record(b"P", number, rectangle(x, y, 3, 3)) for number, (x, y) in enumerate(places)]
    return [record(b"S", 1, rectangle(0, 0, 24100, 15100))] + patches


def report_on(files, options, seconds):
    command = [os.environ["PROGRAM"], "report", *options, *files]
    text = subprocess.check_output(command, text=True, timeout=seconds)
    assert text.count("The old reader and writer agree.") == len(files)
    return text


def report(*series, options=(), seconds=120):
    years = [str(2023 + at) for at in range(len(series))]
    for year, records in zip(years, series):
        with open(year, "wb") as file:
            file.write(b"BPO1" + struct.pack(">HI", int(year), len(records)) + b"".join(records))
    return report_on(years, options, seconds)


def case(check):
    """Runs the function that it marks, after printing its name."""
    print(check.__name__, flush=True)
    check()
