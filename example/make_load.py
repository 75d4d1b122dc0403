"""Writes a large made-up catalog, for timing: make_load.py FOLDER usgs|five ROWS

It covers 25 years along the Chilean margin, in order of time, with 40 segments of 5 boxes each and 7
network changes. Later periods have more and smaller events, and about one in twelve is outside the
segments. `usgs` has the 22 columns of a USGS download, and `five` only those that are needed.
"""
import datetime
import math
import pathlib
import random
import sys

STARTS = "2000-01-01 2003-03-15 2006-07-01 2009-01-20 2011-09-01 2014-05-10 2018-02-01 2021-06-15".split()
DAYS = [datetime.date.fromisoformat(day).toordinal() for day in [*STARTS, "2025-01-01"]]
TOWNS = ["Iquique", "Copiapó", "Valparaíso", "Constitución", "Concepción", "Puerto Aysén", "Ovalle"]
USGS_COLUMNS = (
    ",magType,nst,gap,dmin,rms,net,id,updated,place,type"
    ",horizontalError,depthError,magError,magNst,status,locationSource,magSource"
)


def trench(latitude):
    return -71.2 + (latitude + 18) * 0.15 + 0.4 * math.sin(latitude / 2)


def boxes():
    for box in range(200):
        north = -18 - box * 0.14
        west = trench(north)
        yield f"Segment {box // 5 + 1},{north - 0.14:.2f},{north:.2f},{west:.2f},{west + 3.5:.2f}\n"


# Like the USGS, this drops a number's trailing zeros, so the rows vary in shape.
def number(value, places):
    return f"{value:.{places}f}".rstrip("0").rstrip(".")


def other_columns(stamp):
    pick, below = random.choice, random.randrange
    place = f"{below(1, 200)} km {pick(['N', 'WNW', 'SW', 'ESE'])} of {pick(TOWNS)}, Chile"
    return (
        f",{pick(['ml', 'mb', 'mww'])},{pick(['', below(8, 200)])},{below(20, 300)},{below(3000) / 1000}"
        f",{below(150) / 100},us,us{below(16**8):08x},{stamp},\"{place}\",earthquake,{below(1500) / 100}"
        f",{below(9000) / 1000},{below(300) / 1000},{below(4, 200)},reviewed,us,guc"
    )


def rows(count, is_usgs):
    weights = [(DAYS[period + 1] - DAYS[period]) * 1.6**period for period in range(8)]
    for period in range(8):
        size = round(count * sum(weights[: period + 1]) / sum(weights))
        size -= round(count * sum(weights[:period]) / sum(weights))
        for row in range(size):
            day, part = divmod((row + random.random()) / size * (DAYS[period + 1] - DAYS[period]), 1)
            when = datetime.datetime.fromordinal(DAYS[period] + int(day)) + datetime.timedelta(part)
            stamp = when.isoformat(timespec="milliseconds") + "Z"
            latitude = random.uniform(-46.3, -17.7)
            longitude = trench(latitude) + random.gauss(1.75, 0.94)
            depth = min(random.expovariate(1 / 70), 690)
            magnitude = 3.2 - 0.2 * period + random.expovariate(math.log(10)) + random.gauss(0, 0.15)
            values = [(latitude, 4), (longitude, 4), (depth, 3), (min(magnitude, 9.5), 1 if is_usgs else 2)]
            cells = ",".join(number(*value) for value in values)
            yield f"{stamp},{cells}{other_columns(stamp) if is_usgs else ''}\n"


folder, kind, count = pathlib.Path(sys.argv[1]), sys.argv[2], int(sys.argv[3])
random.seed(1)
(folder / "segments.csv").write_text("name,south,north,west,east\n" + "".join(boxes()))
(folder / "changes.csv").write_text("\n".join(["date", *STARTS[1:], ""]))
with open(folder / f"{kind}.csv", "w", encoding="utf-8") as catalog:
    catalog.write(f"time,latitude,longitude,depth,mag{USGS_COLUMNS if kind == 'usgs' else ''}\n")
    catalog.writelines(rows(count, kind == "usgs"))
