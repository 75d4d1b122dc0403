#!/usr/bin/env python3
# Runs the built program, with its real vector instructions and threads, on the catalogs that it was
# tuned for. The plain version here shares no code with it, and uses exact decimals.
import bisect
import collections
import math
import pathlib
import subprocess
import sys
from decimal import Decimal

from common import EXAMPLE, read_csv, table

MAKE_LOAD = EXAMPLE / "make_load.py"
ROWS = 40_000


def plain_counts(name):
    edges = ("south", "north", "west", "east")
    boxes = [(box["name"], *(Decimal(box[edge]) for edge in edges)) for box in read_csv("segments.csv")]
    starts = ["2000-01-01"] + [change["date"] for change in read_csv("changes.csv")]
    counts = collections.Counter()
    for event in read_csv(name):
        y, x, depth, magnitude = (Decimal(event[key]) for key in ("latitude", "longitude", "depth", "mag"))
        within = (name for name, south, north, west, east in boxes if south <= y <= north and west <= x <= east)
        if segment := next(within, None):
            band = "<70" if depth < 70 else "70-300" if depth < 300 else ">=300"
            start = starts[bisect.bisect(starts, event["time"]) - 1]
            counts[segment, band, start, f"{math.floor(magnitude * 10 + Decimal('0.5')) / 10:.1f}"] += 1

    return counts


def program_counts(catalog):
    keys = ("segment", "depth_km", "from", "mag")
    rows = table("counts", catalog, "--from", "2000-01-01").rows
    return {tuple(map(row.get, keys)): int(row["exactly"]) for row in rows if row["exactly"] != "0"}


for kind, full_size in [("usgs", 10_000_000), ("five", 20_000_000)]:
    subprocess.run([sys.executable, MAKE_LOAD, ".", kind, str(ROWS)], check=True)
    expected = plain_counts(f"{kind}.csv")
    assert sum(expected.values()) > 0.9 * ROWS
    header, body = pathlib.Path(f"{kind}.csv").read_bytes().split(b"\n", 1)
    header += b"\n"

    def times(copies):
        return {key: count * copies for key, count in expected.items()}

    variants = {
        "as it's made": header + body * 5,
        "with CR LF": (header + body * 5).replace(b"\n", b"\r\n"),
        "with line feeds in quotes": header + body.replace(b", Chile", b",\nChile") * 5,
    }

    for variant, catalog in variants.items():
        pathlib.Path("catalog.csv").write_bytes(catalog)
        assert program_counts("catalog.csv") == times(5), f"the counts differ for {kind}, {variant}"

    # The full size goes through a pipe, to spare the disk.
    copies = full_size // ROWS
    assert program_counts([header] + [body] * copies) == times(copies), f"the counts differ for {kind}, piped"
