#!/usr/bin/env python3
# Runs the built program, with its real vector instructions, on the example catalog. The plain
# version here shares no code with it, and uses exact decimals where the program uses floats.
import collections
import datetime
import math
import pathlib
import re
import subprocess
import sys
from decimal import Decimal
from fractions import Fraction

from common import EXAMPLE, ROOT, read_csv, rows_of, run, table

PERIOD_STARTS = ["2000-01-01", "2007-01-01", "2014-01-01"]


def printed_rows(name, catalog, *options):
    return table(name, [catalog], *options, folder=EXAMPLE).rows


def plain_cells(catalog):
    """The magnitudes, in tenths, for each segment, band and first day."""
    boxes = read_csv(EXAMPLE / "segments.csv")
    cells = collections.defaultdict(list)
    for event in rows_of(catalog.decode()):
        latitude, longitude, depth = (Decimal(event[key]) for key in ("latitude", "longitude", "depth"))
        names = [
            box["name"]
            for box in boxes
            if Decimal(box["south"]) <= latitude <= Decimal(box["north"])
            and Decimal(box["west"]) <= longitude <= Decimal(box["east"])
        ]
        if names:
            band = "<70" if depth < 70 else "70-300" if depth < 300 else ">=300"
            start = max(start for start in PERIOD_STARTS if start <= event["time"])
            cells[names[0], band, start].append(math.floor(Decimal(event["mag"]) * 10 + Decimal("0.5")))

    return cells


def plain_counts(cells):
    return {
        (*cell, f"{tenths / 10:.1f}"): (events.count(tenths), sum(event >= tenths for event in events))
        for cell, events in cells.items()
        for tenths in range(min(events), max(events) + 1)
    }


def program_counts(catalog):
    return {
        (row["segment"], row["depth_km"], row["from"], row["mag"]): (int(row["exactly"]), int(row["at_least"]))
        for row in printed_rows("counts", catalog)
    }


def plain_slope(events, threshold):
    above = [event - threshold for event in events if event >= threshold]
    mean = sum(above) / len(above) / 10
    b = math.log(1 + 0.1 / mean) / (0.1 * math.log(10))
    share = 10 ** (-b / 10)
    return b, (1 - share) / (0.1 * math.log(10) * math.sqrt(len(above) * share))


def looks_complete(events, threshold):
    if max(events) <= threshold + 4:
        return False

    b, error = plain_slope(events, threshold)
    drift = sum(plain_slope(events, threshold + step)[0] for step in range(5)) / 5 - b
    counts = [count_from(events, tenths) for tenths in range(threshold, 100)]
    misfit = max(abs(count - counts[0] * 10 ** (-b * step / 10)) for step, count in enumerate(counts))
    return abs(drift) <= error and misfit <= math.sqrt(counts[0])


def count_from(events, threshold):
    return sum(event >= threshold for event in events)


def plain_cutoff(events):
    commonest = max(set(events), key=lambda tenths: (events.count(tenths), tenths))
    tried = (tenths for tenths in range(commonest, 98) if count_from(events, tenths + 2) >= 50)
    return next((tenths + 2 for tenths in tried if looks_complete(events, tenths)), None)


def plain_p(before, days_before, after, days_after):
    trials = before + after
    weights = [math.comb(trials, k) * days_after**k * days_before ** (trials - k) for k in range(trials + 1)]
    return min(1, 2 * Fraction(min(sum(weights[after:]), sum(weights[: after + 1])), sum(weights)))


def plain_estimates(cells, days, min_mag):
    """The numbers in the periods table and in the comparisons table."""
    periods, comparisons = {}, {}
    for series in {cell[:2] for cell in cells}:
        events = {start: cells[(*series, start)] for start in PERIOD_STARTS if (*series, start) in cells}
        cutoffs = {start: cutoff for start in events if (cutoff := plain_cutoff(events[start])) is not None}
        for start, cutoff in cutoffs.items():
            common = max(*cutoffs.values(), min_mag)
            count, years = count_from(events[start], common), days[start] / 365.25
            periods[(*series, start)] = [cutoff / 10, count_from(events[start], cutoff), *plain_slope(events[start], cutoff)]
            periods[(*series, start)] += [common / 10, count / years, math.sqrt(count or 1) / years]

        for first, second in zip(cutoffs, list(cutoffs)[1:]):
            higher = max(cutoffs[first], cutoffs[second], min_mag)
            before, after = count_from(events[first], higher), count_from(events[second], higher)
            rates = [before * 365.25 / days[first], after * 365.25 / days[second]]
            p = float(plain_p(before, days[first], after, days[second]))
            comparisons[(*series, first, second)] = [higher / 10, before, after, *rates, p]

    return periods, comparisons


def expect_numbers(rows, keys, decimals, expected):
    printed = {tuple(map(row.get, keys)): list(map(row.get, decimals)) for row in rows if row["min_mag"]}
    rounded = {key: [f"{x:.{n}f}" for x, n in zip(numbers, decimals.values())] for key, numbers in expected.items()}
    assert len(rounded) >= 8 and printed == rounded, (printed, rounded)


def period_days(catalog):
    """How many days each period has, by its first."""
    last_day = datetime.date.fromisoformat(max(event["time"] for event in rows_of(catalog.decode()))[:10])
    bounds = [datetime.date.fromisoformat(start).toordinal() for start in PERIOD_STARTS] + [last_day.toordinal() + 1]
    return {start: bounds[at + 1] - bounds[at] for at, start in enumerate(PERIOD_STARTS)}


def check_readme_shows_what_is_printed(catalog):
    readme = (ROOT / "README.md").read_text(encoding="utf-8").replace("\\\n", "")
    command = "tmp/main tmp/catalog.csv --segments example/segments.csv --changes example/changes.csv"
    examples = re.findall(rf"^    {command}(.*)\n\n((?:    .*\n|\n)+)", readme, re.MULTILINE)
    assert len(examples) == readme.count("tmp/main") > 0
    for words, shown in examples:
        options = [ROOT / word if word.startswith("example/") else word for word in words.split()]
        outcome = run([catalog], *options, folder=EXAMPLE)
        lines = [line.strip() for line in shown.strip().splitlines()]
        pattern = "".join(r"(?:.*\n)+" if line == "…" else re.escape(line) + r"\n" for line in lines)
        assert re.fullmatch(pattern, outcome.stderr + outcome.stdout), (words, outcome)


def check_counts(catalog, cells):
    expected = plain_counts(cells)
    assert len(expected) > 500
    assert program_counts(catalog) == expected, "the counts differ from the plain version's"


def check_cutoffs_slopes_and_rates(catalog, cells, days):
    # The chosen magnitudes are below all the cutoffs, among them, above them, and above every event.
    for min_mag in (None, -50, 36, 40, 45, 65, 99):
        options = [] if min_mag is None else ["--min-mag", str(min_mag / 10)]
        periods, comparisons = plain_estimates(cells, days, -math.inf if min_mag is None else min_mag)
        expect_numbers(
            printed_rows("periods", catalog, *options),
            ["segment", "depth_km", "from"],
            {"cutoff": 1, "complete": 0, "b": 2, "b_error": 3, "min_mag": 1, "rate": 2, "rate_error": 2},
            periods,
        )
        expect_numbers(
            printed_rows("comparisons", catalog, *options),
            ["segment", "depth_km", "before", "after"],
            {"min_mag": 1, "n_before": 0, "n_after": 0, "rate_before": 2, "rate_after": 2, "p": 4},
            comparisons,
        )


def check_only_atacama_rose(catalog):
    # Every segment has far more events on record in each period, but only one really woke up.
    changed = [
        (row["segment"], row["depth_km"], row["after"], row["verdict"])
        for row in printed_rows("comparisons", catalog)
        if row["min_mag"] and row["verdict"] != "no clear change"
    ]
    assert changed == [("Atacama", band, "2014-01-01", "rose") for band in ("<70", "70-300")], changed


def check_each_later_period_has_a_row(catalog, cells, days):
    listed = [(row["segment"], row["depth_km"], row["after"], row["verdict"]) for row in printed_rows("comparisons", catalog)]
    series = [(name, band) for name in ("Tarapacá", "Atacama", "Maule") for band in ("<70", "70-300", ">=300")]
    _, comparisons = plain_estimates(cells, days, -math.inf)
    compared = {(name, band, after) for name, band, _, after in comparisons}
    assert [row[:3] for row in listed] == [(*each, start) for each in series for start in PERIOD_STARTS[1:]], listed
    assert all((row[3] == "not compared") == (row[:3] not in compared) for row in listed), listed


def check_blank_depths_matter_only_to_bands(catalog):
    # Older rows often lack a depth.
    blanked = b"".join(
        re.sub(rb",[^,]*(,[^,]*)$", rb",\1", row) if row < b"2014" and at % 10 < 3 else row
        for at, row in enumerate(catalog.splitlines(keepends=True))
    )
    assert blanked.count(b",,") > 1000
    for name in ("periods", "comparisons", "counts"):
        assert printed_rows(name, blanked, "--depths", "none") == printed_rows(name, catalog, "--depths", "none"), name


def check_ditto_marks_are_refused(catalog):
    notes = {1: b"note", 1000: b'"', 3000: b'"'}
    noted = b"".join(row + b"," + notes.get(at + 1, b"") + b"\n" for at, row in enumerate(catalog.splitlines()))
    pathlib.Path("noted.csv").write_bytes(noted)

    # The cores read a file at once, and a pipe in order.
    for source in ("noted.csv", [noted]):
        outcome = run(source, folder=EXAMPLE)
        assert (outcome.exit_code, outcome.stdout) == (1, "") and "catalog: line 1000: " in outcome.stderr, outcome.stderr


def check_five_million_events(catalog, cells):
    # That's more than any regional catalog has.
    copies = 100
    header, body = catalog.split(b"\n", 1)
    multiplied = {key: (exactly * copies, at_least * copies) for key, (exactly, at_least) in plain_counts(cells).items()}
    assert program_counts(header + b"\n" + body * copies) == multiplied, "the large catalog's counts differ"


def main():
    catalog = subprocess.check_output([sys.executable, EXAMPLE / "make_catalog.py"])
    cells, days = plain_cells(catalog), period_days(catalog)
    check_readme_shows_what_is_printed(catalog)
    check_counts(catalog, cells)
    check_cutoffs_slopes_and_rates(catalog, cells, days)
    check_only_atacama_rose(catalog)
    check_each_later_period_has_a_row(catalog, cells, days)
    check_blank_depths_matter_only_to_bands(catalog)
    check_ditto_marks_are_refused(catalog)
    check_five_million_events(catalog, cells)


main()
