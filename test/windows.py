#!/usr/bin/env python3
# Runs the built program with the example's windows. The plain version here shares no code with it,
# and checks every pair of events by the haversine formula.
import bisect
import collections
import datetime
import math
import pathlib
import random
import time

from common import EXAMPLE, any_tenths, read_csv, table, write_csv

FIRST, CHANGE, END = (datetime.date(year, 1, 1).toordinal() for year in (2000, 2008, 2016))
GREAT_DAY = datetime.date(2010, 2, 27).toordinal()
Event = collections.namedtuple("Event", "day latitude longitude tenths")
Box = collections.namedtuple("Box", "name south north west east")
WINDOWS = {10 * int(row["mag"]): (int(row["km"]), int(row["days"])) for row in read_csv(EXAMPLE / "windows.csv")}
USUAL = ["--depths", "none", "--from", "2000-01-01", "--through", "2015-12-31"]
WINDOWED = [*USUAL, "--windows", EXAMPLE / "windows.csv"]


def window(event):
    return WINDOWS.get(min(event.tenths, 80) // 10 * 10)


def km_to(event, latitude, longitude):
    one, other, across = map(math.radians, (event.latitude, latitude, longitude - event.longitude))
    return 2 * 6371 * math.asin(math.sqrt(math.sin((one - other) / 2) ** 2 + math.cos(one) * math.cos(other) * math.sin(across / 2) ** 2))


def is_aftershock(event, others):
    return any(
        (other.tenths, event.day) > (event.tenths, other.day)
        and 0 <= event.day - other.day <= window(other)[1]
        and km_to(other, event.latitude, event.longitude) <= window(other)[0] + 0.00098
        for other in others
    )


def nearest(event, box):
    return min(max(event.latitude, box.south), box.north), min(max(event.longitude, box.west), box.east)


def write(events, boxes):
    rows = [(datetime.date.fromordinal(day), y, x, 20, tenths / 10) for day, y, x, tenths in events]
    random.shuffle(rows)
    write_csv("catalog.csv", "time,latitude,longitude,depth,mag", rows)
    write_csv("segments.csv", "name,south,north,west,east", boxes)
    write_csv("changes.csv", "date", [["2008-01-01"]])


def sequence(cause, count):
    """Aftershocks that fade with time, and stay within the window."""
    km, days = window(cause)
    for _ in range(count):
        y, x = (round(middle + random.uniform(-km, km) / 200, 4) for middle in (cause.latitude, cause.longitude))
        yield Event(cause.day + int((days + 1) ** random.random()) - 1, y, x, any_tenths(30, largest=cause.tenths - 1))


def steady_fault(box, count, great_aftershocks=0):
    def anywhere():
        return round(random.uniform(box.south, box.north), 4), round(random.uniform(box.west, box.east), 4)

    events = [Event(random.randrange(FIRST, END), *anywhere(), any_tenths(30, largest=75)) for _ in range(count)]
    events += [shock for cause in events for shock in sequence(cause, int(0.1 * 10 ** ((cause.tenths - 30) / 10)))]
    if great_aftershocks:
        great = Event(GREAT_DAY, *anywhere(), 88)
        events += [great, *sequence(great, great_aftershocks)]

    return events


def check_against_every_pair():
    boxes = [Box("North", -30, -26, -73, -70), Box("Center", -34, -30, -73, -70), Box("South", -38, -34, -73, -70)]
    events = steady_fault(boxes[0], 700) + steady_fault(boxes[1], 700) + steady_fault(boxes[2], 700, 500)
    write(events, boxes)
    periods, summary = table("periods", "catalog.csv", *WINDOWED, "--pause-mag", "5.5")
    chosen, _ = table("periods", "catalog.csv", *WINDOWED, "--pause-mag", "5.5", "--min-mag", "4.5")
    paused_count = aftershock_count = 0
    for box, first, row, chosen_row in zip([box for box in boxes for _ in range(2)], [FIRST, CHANGE] * 3, periods, chosen, strict=True):
        days = set(range(first, CHANGE if first == FIRST else END))
        own = [event for event in events if event.day in days and nearest(event, box) == event[1:3]]
        for event in events:
            if event.tenths >= 55 and km_to(event, *nearest(event, box)) <= window(event)[0]:
                days -= set(range(event.day + 1, event.day + 1 + window(event)[1]))

        counted = [event for event in own if event.day in days]
        independent = [event for event in counted if not is_aftershock(event, events)]
        paused_count += len(own) - len(counted)
        aftershock_count += len(counted) - len(independent)
        complete = sum(event.tenths / 10 >= float(row["cutoff"]) for event in counted)
        for shown, min_mag in ((row, float(row["min_mag"])), (chosen_row, 4.5)):
            count, years = sum(event.tenths / 10 >= min_mag for event in independent), len(days) / 365.25
            expected = [len(days), len(counted), complete, count, f"{count / years:.2f}", f"{math.sqrt(count) / years:.2f}"]
            printed = [shown[key] for key in ("days", "events", "complete", "independent", "rate", "rate_error")]
            assert printed == list(map(str, expected)), (printed, expected)

    assert paused_count > 200 and aftershock_count > 200
    assert summary[-1] == f"Left out on paused days: {paused_count}. Aftershocks among those counted: {aftershock_count}."


def check_steady_faults():
    boxes = [Box(f"Fault {at}", at // 25 * 15 - 25, at // 25 * 15 - 21, at % 25 * 14 - 170, at % 25 * 14 - 167) for at in range(100)]

    def verdicts(*options):
        return collections.Counter(row["verdict"] for row in table("comparisons", "catalog.csv", *options).rows)

    write([event for box in boxes for event in steady_fault(box, 3000, 3000)], boxes)
    assert verdicts(*USUAL)["rose"] >= 90
    assert verdicts(*WINDOWED, "--pause-mag", "none")["depends on aftershocks"] >= 90
    assert verdicts(*WINDOWED)["no clear change"] >= 97


def check_crowded_windows():
    # A square degree with no true aftershocks goes from 500 to 1,500 events a year.
    days = random.choices(range(FIRST, CHANGE), k=4000) + random.choices(range(CHANGE, END), k=12_000)
    events = [Event(day, random.uniform(-25.5, -24.5), random.uniform(-71, -70), any_tenths(30, largest=69)) for day in days]
    write(events, [Box("Busy", -30, -23, -72.5, -68.5)])
    [row], _ = table("comparisons", "catalog.csv", *WINDOWED)
    assert int(row["n_after"]) < int(row["n_before"]) and row["p"] == "0.0000", row
    assert row["verdict"] == "depends on aftershocks", row


def check_a_million_events():
    # The sites are too far apart to affect each other, so the plain version can take one at a time.
    # No window there is over 10 days.
    sites = [(y / 10, x / 10) for y in range(-296, -180, 4) for x in range(-718, -680, 4)]
    events, expected = [], 0
    for site in sites:
        days = sorted(random.randrange(FIRST, END) for _ in range(667_000 // len(sites)))
        own = [Event(day, *site, any_tenths(20, largest=39)) for day in days]
        for event in own:
            recent = own[bisect.bisect_left(days, event.day - 10) : bisect.bisect(days, event.day)]
            expected += is_aftershock(event, recent)

        events += own

    great = Event(GREAT_DAY, -36.1, -72.9, 88)
    events += [great, *sequence(great, 333_333)]
    write(events, [Box("Chile", -40, -18, -76, -68)])
    for catalog in ("catalog.csv", [pathlib.Path("catalog.csv").read_bytes()]):
        start = time.monotonic()
        summary = table("periods", catalog, *WINDOWED, "--pause-mag", "none").summary
        assert time.monotonic() - start < 60
        assert summary[0].startswith(f"Counted {len(events)} of {len(events)} events")
        assert summary[-1].endswith(f"those counted: {expected + 333_333}."), (summary, expected)


random.seed(1)
check_against_every_pair()
check_steady_faults()
check_crowded_windows()
check_a_million_events()
