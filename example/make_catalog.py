"""Prints a made-up catalog for segments.csv and changes.csv: make_catalog.py [EVENTS]

The slope is 1 everywhere. The network detects half of the events of magnitude 3.8 until 2007, of
3.2 until 2014, and of 2.6 after that. The only real change is in Atacama, whose rate doubles in
2014. Places have two decimals and depths none, so some events are right on a boundary.
"""
import datetime
import math
import random
import sys

START, END = datetime.datetime(2000, 1, 1), datetime.datetime(2024, 1, 1)


def events():
    while True:
        when = START + (END - START) * random.random()
        latitude = round(random.uniform(-38.5, -18), 2)
        is_doubled = when.year >= 2014 and -30 <= latitude < -23
        if not is_doubled and random.random() < 0.5:
            continue

        magnitude = 1.5 + random.expovariate(math.log(10))
        half_detected = 3.8 if when.year < 2007 else 3.2 if when.year < 2014 else 2.6
        detected = random.random() < 1 / (1 + math.exp((half_detected - magnitude) / 0.1))
        if detected and magnitude < 9.5:
            longitude = -70 + (latitude + 18) * 0.15 + random.gauss(0, 0.6)
            depth = random.expovariate(1 / 45)
            stamp = when.isoformat(timespec="milliseconds")
            yield f"{stamp}Z,{latitude},{longitude:.2f},{depth:.0f},{magnitude:.2f}"


random.seed(1)
print("time,latitude,longitude,depth,mag")
for _, row in zip(range(int(sys.argv[1]) if len(sys.argv) > 1 else 50_000), events()):
    print(row)
