#!/usr/bin/env python3
# Runs the built program on faults whose rates, slopes and aftershocks change in any way. The plain
# version here shares no code with it, and uses exact fractions where the program uses floats.
import collections
import datetime
import math
import random
from fractions import Fraction

from common import any_tenths, table, write_csv

STARTS = [datetime.date(2007, 1, 1), datetime.date(2014, 1, 1)]
DAYS = [2557, 1461]
Event = collections.namedtuple("Event", "day tenths is_aftershock")


def plain_test(counts, days, level):
    trials = sum(counts)
    weights = [math.comb(trials, k) * days[1] ** k * days[0] ** (trials - k) for k in range(trials + 1)]
    rise, fall = sum(weights[counts[1] :]), sum(weights[: counts[1] + 1])
    if Fraction(2 * min(rise, fall), sum(weights)) >= Fraction(level):
        return "no clear change"

    return "rose" if rise < fall else "fell"


def plain_verdict(periods, min_mag):
    def counts(smallest, with_aftershocks=False):
        return [sum(e.tenths >= smallest and (with_aftershocks or not e.is_aftershock) for e in events) for events in periods]

    verdict = plain_test(counts(min_mag), DAYS, "0.01")
    if verdict == "no clear change":
        return verdict

    if plain_test(counts(min_mag, with_aftershocks=True), DAYS, "0.01") != verdict:
        return "depends on aftershocks"

    large, opposite = counts(min_mag + 10), {"rose": "fell", "fell": "rose"}[verdict]
    leans = 0 not in counts(min_mag) and plain_test(large, counts(min_mag), "0.05") == opposite
    return "depends on small events" if plain_test(large, DAYS, "0.01") != verdict and leans else verdict


def any_period(days):
    """The window is a single day and place, so all but a day's largest events are aftershocks."""
    slope, per_day = random.uniform(0.6, 1.4), random.choice([1, 1, 1, 2, 3])
    events = []
    for day in random.sample(range(days), int(days * random.uniform(0.03, 0.15))):
        sizes = [any_tenths(30, slope=slope) for _ in range(per_day)]
        events += [Event(day, tenths, tenths < max(sizes)) for tenths in sizes]

    return events


def spreading_network():
    """A steady fault. In the first period, half of it is recorded only from magnitude 3.8."""
    periods = [[Event(day, any_tenths(26), False) for day in random.sample(range(days), days * 2 // 5)] for days in DAYS]
    return [[event for event in periods[0] if event.tenths >= 38 or random.random() < 0.5], periods[1]]


def comparisons(faults, *options):
    """Each fault that was compared, with its row."""
    boxes = [(at, at / 10, at / 10 + 0.05, 0, 1) for at in range(len(faults))]
    rows = [
        (start + datetime.timedelta(event.day), at / 10 + 0.02, 0.5, 20, event.tenths / 10)
        for at, periods in enumerate(faults)
        for start, events in zip(STARTS, periods)
        for event in events
    ]
    write_csv("segments.csv", "name,south,north,west,east", boxes)
    write_csv("catalog.csv", "time,latitude,longitude,depth,mag", rows)
    write_csv("changes.csv", "date", [[STARTS[1]]])
    write_csv("windows.csv", "mag,km,days", [(-5, 1, 0)])
    printed = table("comparisons", "catalog.csv", "--depths", "none", "--from", "2007-01-01", "--through", "2017-12-31", *options)
    return [(faults[int(row["segment"])], row) for row in printed.rows if row["min_mag"]]


def checked_verdicts(faults, *options):
    seen = collections.Counter()
    for periods, row in comparisons(faults, *options):
        expected = plain_verdict(periods, round(10 * float(row["min_mag"])))
        assert row["verdict"] == expected, (row, expected)
        seen[expected] += 1

    return seen


random.seed(1)
faults = [[any_period(days) for days in DAYS] for _ in range(600)]
windowed = ["--windows", "windows.csv", "--pause-mag", "none", "--min-events", "20"]
for options in ([], ["--min-mag", "3.6"]):
    seen = checked_verdicts(faults, *windowed, *options)
    assert len(seen) == 5 and min(seen.values()) >= 5, seen

seen = checked_verdicts([spreading_network() for _ in range(50)])
assert seen["depends on small events"] > seen["rose"], seen
