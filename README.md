# completeness

More instruments detect more small earthquakes, which can make a quiet fault seem to be waking up.
This command finds the smallest magnitude that a network reliably recorded in each period, and then
compares activity above it, for each fault segment and depth band.

    stet build
    python3 example/make_catalog.py > tmp/catalog.csv
    tmp/main tmp/catalog.csv --segments example/segments.csv --changes example/changes.csv

In that made-up catalog, Tarapacá's shallow events go from 249 to 6,169 a period, and the report
says "no clear change". Only Atacama, whose rate really doubles, is said to have risen.

## Input
All three files are CSV with a header. Other columns are ignored, and so is the order of the rows,
apart from the segments'.

| File | Columns |
|-|-|
| The catalog, or `-` for standard input | `time`, `latitude`, `longitude`, `depth` (km) and `mag`, as in a USGS download |
| `--segments` | `name`, `south`, `north`, `west` and `east`. Rows with one name make one segment. Boxes may touch but not overlap, and a shared edge goes to the first that's listed |
| `--changes` | `date`. Each starts a new period at midnight UTC |

| Option | |
|-|-|
| `--depths 70,300` | The boundaries between depth bands, or `none`. A boundary belongs to the deeper band |
| `--from DATE`, `--through DATE` | The days that the catalog covers. Rates depend on these, and by default they're the first and last events' days |
| `--min-events 50` | The fewest events at or above a cutoff that give a slope |
| `--margin 0.2` | What's added to the lowest magnitude that looks complete |
| `--csv TABLE` | Prints only `periods`, `comparisons` or `counts` (at every magnitude), as CSV |

It exits with 1 for a mistake in a file, 2 for a wrong option or a file that can't be read, and 3 if
output was lost.

## Reading the report
- **cutoff** is the magnitude of completeness, and **complete** is the count at or above it.
  Magnitudes are rounded to 0.1. From the commonest one up, the command looks for the first whose
  slope holds steady over the next 0.4 (Woessner and Wiemer, 2005) and whose counts fit that slope
  (Kolmogorov-Smirnov), and adds the margin.
- **b** is the maximum-likelihood Gutenberg-Richter slope, and **b_error** its standard error.
- **rate** is the events a year at or above **min_mag**, with its Poisson standard error. In the
  first table, min_mag is the highest cutoff of that segment and band, so all its rates compare. In
  the second, it's the higher cutoff of the two periods, which are named by their first days.
- **verdict** is "rose" or "fell" if an exact binomial test gives **p** below 0.01. That assumes
  independent events. Aftershocks aren't removed, so decluster first if you want background rates.

## What's proved
- The vector code's count at or above every magnitude, and its magnitude sums, equal those from
  taking one event at a time.
- A place inside a box or on its edge gets the segment of the first such box, and any other gets none.
  A depth or a day gets the band or period whose boundaries enclose it.
- The events that are counted and those that are left out add up to the summary's total.
- Two periods are compared only if both have cutoffs, and by their counts at the higher one. Given
  the cutoffs, a period's events below the other's cutoff can't change the verdict.
- No slope is estimated from fewer than the minimum number of events at or above its cutoff.

## What's only tested
Parsing every row once, putting an event in the cell for its segment, band and period, the periods'
lengths, the choice of cutoff, the values of slopes, rates and p, and printing the report. Tests use
plain versions and made-up catalogs with known answers, and no real one. test/example.py compares the
built program's counts with a separate version in Python.

## Speed
Ten million events (470 MB) take about 0.7 s and 25 MB on four cores, nearly all of it for parsing.
With 1,000 boxes they take 5 s. The tallies take 0.5 ns an event with AVX2, which is 20 times faster
than a count for each threshold, and 1.3 times faster than a scalar histogram.
