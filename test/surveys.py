"""Writes survey files for the scripts, and runs the built program on them."""
import os
import struct
import subprocess

LAST = 65535

# The limit for a report that should take under 30 seconds. It allows for a slower machine.
PATIENCE = 60


def outline(x, y, steps):
    digits = steps.translate(str.maketrans("NSEW", "0123")) + "0" * (-len(steps) % 4)
    packed = bytes(int(digits[at:at + 4], 4) for at in range(0, len(digits), 4))
    return struct.pack(">HHI", x, y, len(steps)) + packed


def rectangle(x, y, width, height):
    return outline(x, y, "S" * height + "E" * width + "N" * height + "W" * width)


def record(kind, number, *outlines):
    return kind + struct.pack(">II", number, len(outlines)) + b"".join(outlines)


def report_on(files, options, seconds):
    command = [os.environ["PROGRAM"], "report", *options, *files]
    text = subprocess.check_output(command, text=True, timeout=seconds)
    assert text.count("The old reader and writer agree.") == len(files)
    return text


def report(*series, options=(), seconds=120):
    years = [str(2023 + at) for at in range(len(series))]
    for year, records in zip(years, series):
        with open(year, "wb") as file:
            file.write(b"BPO1" + struct.pack(">HI", int(year), len(records)) + b"".join(records))
    return report_on(years, options, seconds)
