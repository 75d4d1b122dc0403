#!/usr/bin/env python3
# Runs the built program, with its real vector instructions, on the example catalog. The plain
# version here shares no code with it, and uses exact decimals where the program uses floats.
import collections
import csv
import math
import os
import pathlib
import subprocess
import sys
from decimal import Decimal

EXAMPLE = pathlib.Path(__file__).resolve().parent.parent / "example"
PERIOD_STARTS = ["2000-01-01", "2007-01-01", "2014-01-01"]


def rows_of(data):
    return list(csv.DictReader(data.decode().splitlines()))


def table(name, catalog):
    command = [os.environ["PROGRAM"], "-", "--csv", name]
    command += ["--segments", EXAMPLE / "segments.csv", "--changes", EXAMPLE / "changes.csv"]
    return rows_of(subprocess.run(command, input=catalog, stdout=subprocess.PIPE, check=True).stdout)


def plain_counts(catalog):
    boxes = rows_of((EXAMPLE / "segments.csv").read_bytes())
    cells = collections.defaultdict(list)
    for event in rows_of(catalog):
        latitude, longitude, depth = (Decimal(event[key]) for key in ("latitude", "longitude", "depth"))
        names = [
            box["name"]
            for box in boxes
            if Decimal(box["south"]) <= latitude <= Decimal(box["north"])
            and Decimal(box["west"]) <= longitude <= Decimal(box["east"])
        ]
        if names:
            band = "<70" if depth < 70 else "70-300" if depth < 300 else ">=300"
            start = max(start for start in PERIOD_STARTS if start <= event["time"])
            cells[names[0], band, start].append(math.floor(Decimal(event["mag"]) * 10 + Decimal("0.5")))

    return {
        (*cell, f"{tenths / 10:.1f}"): (events.count(tenths), sum(event >= tenths for event in events))
        for cell, events in cells.items()
        for tenths in range(min(events), max(events) + 1)
    }


def program_counts(catalog):
    return {
        (row["segment"], row["depth_km"], row["from"], row["mag"]): (int(row["exactly"]), int(row["at_least"]))
        for row in table("counts", catalog)
    }


catalog = subprocess.check_output([sys.executable, EXAMPLE / "make_catalog.py"])
expected = plain_counts(catalog)
assert len(expected) > 500
assert program_counts(catalog) == expected, "the counts differ from the plain version's"

# Every segment has far more events on record in each period, but only one really woke up.
changed = [
    (row["segment"], row["depth_km"], row["after"], row["verdict"])
    for row in table("comparisons", catalog)
    if row["verdict"] != "no clear change"
]
assert changed == [("Atacama", band, "2014-01-01", "rose") for band in ("<70", "70-300")], changed

# Five million events, which is more than any regional catalog has.
copies = 100
header, body = catalog.split(b"\n", 1)
multiplied = {key: (exactly * copies, at_least * copies) for key, (exactly, at_least) in expected.items()}
assert program_counts(header + b"\n" + body * copies) == multiplied, "the large catalog's counts differ"
