#!/usr/bin/env python3
# Measures how often a steady fault "rose" when its network improved, and checks that README.md's
# table has just what's measured. A fault that isn't compared can't rise, so it isn't counted.
import bisect
import itertools
import math
import random
import statistics

from common import ROOT, table, write_csv

README = ROOT / "README.md"
TENTHS = range(-10, 100)
SLOPES = (1.0, 1.2, 1.5)

# How gradual detection is, the margin, and the mean number of events in the first period.
CASES = [(0.6, 0.2, 100), (0.6, 0.2, 300), (0.6, 0.2, 1000), (0.8, 0.2, 100), (0.8, 0.2, 1000), (1.0, 0.2, 100), (1.0, 0.2, 1000)]
CASES += [(0.6, 0.5, 300), (1.0, 0.5, 300), (1.0, 0.5, 1000)]

# The day of each period's events, and the magnitude that its network detects half of.
NETWORKS = (("2001-01-01", 3.6), ("2002-01-01", 3.0))


def recorded(slope, half_detected, width):
    """The relative count at each tenth. Detection goes from 16% to 84% over `width`."""
    detection = statistics.NormalDist(half_detected, width / 2)
    steps = [[(tenths + (step - 4.5) / 10) / 10 for step in range(10)] for tenths in TENTHS]
    return [sum(10 ** (-slope * magnitude) * detection.cdf(magnitude) for magnitude in each) for each in steps]


def poisson(mean):
    """A function that draws a count with this mean."""
    counts = range(int(mean + 10 * math.sqrt(mean)) + 10)
    chances = list(itertools.accumulate(math.exp(k * math.log(mean) - mean - math.lgamma(k + 1)) for k in counts))
    return lambda: bisect.bisect(chances, random.random())


def verdicts_of(faults, draws, margin):
    """The verdicts on those of so many faults that are compared."""
    corners = [divmod(at, 50) for at in range(faults)]
    write_csv("segments.csv", "name,south,north,west,east", [(f"{y} {x}", y, y + 1, x, x + 1) for y, x in corners])
    write_csv("changes.csv", "date", [["2002-01-01"]])
    places = [f"{y}.5,{x}.5,9,".encode() for y, x in corners]
    rows = b"".join((place + rest) * draw() for place in places for rest, draw in draws)
    options = ["--depths", "none", "--from", "2001-01-01", "--through", "2002-12-31", "--margin", str(margin)]
    comparisons = table("comparisons", [b"latitude,longitude,depth,time,mag\n", rows], *options).rows
    return [row["verdict"] for row in comparisons if row["verdict"] != "not compared"]


def share_that_rose(width, margin, events, slope):
    shapes = [recorded(slope, half_detected, width) for _, half_detected in NETWORKS]
    means = [
        (day, tenths, events * weight / sum(shapes[0]))
        for (day, _), shape in zip(NETWORKS, shapes)
        for tenths, weight in zip(TENTHS, shape)
    ]
    draws = [(f"{day},{tenths / 10}\n".encode(), poisson(mean)) for day, tenths, mean in means if mean > 1e-6]

    # Small faults are seldom compared, so more of them are drawn.
    random.seed(1)
    verdicts = [verdict for _ in range(10) for verdict in verdicts_of(100_000 // events, draws, margin)]
    rose = verdicts.count("rose")
    return f"{rose / len(verdicts):.1%} ({rose} of {len(verdicts)})"


measured = "".join(
    f"| {width} | {margin} | {events} | {' | '.join(share_that_rose(width, margin, events, slope) for slope in SLOPES)} |\n"
    for width, margin, events in CASES
)
assert measured in README.read_text(encoding="utf-8"), f"README.md should have these rows:\n{measured}"
