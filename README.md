# completeness

More instruments detect more small earthquakes, which can make a quiet fault seem to be waking up.
This command finds the smallest magnitude that a network reliably recorded in each period, and then
compares activity above it, for each fault segment and depth band.

    stet build
    python3 example/make_catalog.py > tmp/catalog.csv
    tmp/main tmp/catalog.csv --segments example/segments.csv --changes example/changes.csv

In that made-up catalog, Tarapacá's shallow events go from 249 to 6,169 a period, and the report
says "no clear change". Only Atacama, whose rate really doubles, is said to have risen.

## Input
All three files are CSV with a header. Other columns are ignored, and so is the order of the rows,
apart from the segments'.

| File | Columns |
|-|-|
| The catalog, or `-` for standard input | `time`, `latitude`, `longitude`, `depth` (km) and `mag`, as in a USGS download |
| `--segments` | `name`, `south`, `north`, `west` and `east`. Rows with one name make one segment. Boxes may touch but not overlap, and a shared edge goes to the first that's listed |
| `--changes` | `date`. Each starts a new period at midnight UTC |

| Option | |
|-|-|
| `--depths 70,300` | The boundaries between depth bands, or `none`. A boundary belongs to the deeper band |
| `--from DATE`, `--through DATE` | The days that the catalog covers. Rates depend on these, and by default they're the first and last events' days |
| `--min-events 50` | The fewest events at or above a cutoff that give a slope |
| `--margin 0.2` | What's added to the lowest magnitude that looks complete |
| `--csv TABLE` | Prints only `periods`, `comparisons` or `counts` (at every magnitude), as CSV |

It exits with 1 for a mistake in a file, 2 for a wrong option or a file that can't be read, and 3 if
output was lost.

## Reading the report
- **cutoff** is the magnitude of completeness, and **complete** is the count at or above it.
  Magnitudes are rounded to 0.1. From the commonest one up, the command looks for the first whose
  slope holds steady over the next 0.4 (Woessner and Wiemer, 2005) and whose counts fit that slope
  (Kolmogorov-Smirnov), and adds the margin.
- **b** is the maximum-likelihood Gutenberg-Richter slope, and **b_error** its standard error.
- **rate** is the events a year at or above **min_mag**, with its Poisson standard error. In the
  first table, min_mag is the highest cutoff of that segment and band, so all its rates compare. In
  the second, it's the higher cutoff of the two periods, which are named by their first days.
- **verdict** is "rose" or "fell" if an exact binomial test gives **p** below 0.01. That assumes
  independent events. Aftershocks aren't removed, so decluster first if you want background rates.

## What's proved
- The vector code's count at or above every magnitude, and its magnitude sums, equal those from
  taking one event at a time. Adding events to a tally, or merging two, keeps the counts exact.
- The search of the boxes gives a place inside a box or on its edge the segment of the first such box,
  and any other none. The searches of depths and days give the band or period whose boundaries enclose
  them. Most rows are placed by faster code, and that it agrees with these is only tested.
- The events that are counted and those that are left out add up to the summary's total.
- Two periods are compared only if both have cutoffs, and by their counts at the higher one. Given
  the cutoffs, a period's events below the other's cutoff can't change the verdict.
- No slope is estimated from fewer than the minimum number of events at or above its cutoff.

## What's only tested
Parsing every row once, putting an event in the cell for its segment, band and period, getting it to
that cell's tally and the total, the periods' lengths, the choice of cutoff, the values of slopes,
rates and p, and printing the report. Tests use plain versions and made-up catalogs with known
answers, and no real one. The fast reader has to give the plain one's counts or error on generated and
damaged catalogs. test/example.py and test/load.py compare the built program's counts with separate
versions in Python.

## Speed
These are for four cores, with the file in the system's cache. example/make_load.py makes the catalogs.

| 200 boxes, 8 periods and 3 bands | With AVX-512 | With AVX2 | Only reading the file | Memory |
|-|-|-|-|-|
| 10 million rows of a USGS download (1.9 GB) | 0.19 s | 0.33 s | 0.09 s | 9 MB |
| 20 million rows of five columns (1.1 GB) | 0.14 s | 0.24 s | 0.06 s | 9 MB |

Each core reads its own pieces of the file (src/reading.stet). Vector code then finds a batch of rows
(lines), lines up their digits (shape, shapes), makes numbers of them (values), and finds their cells
(grid, batch). The magnitudes are gathered for the vector tallies (sorter, tally).

- A row that this can't be sure of is read by itself (row), which takes 10 to 15 times as long. That's
  so for a place on an edge, a time that isn't in UTC, a number with an exponent or over 12 decimals,
  and a row whose needed cells don't end within its first 64 bytes.
- A pipe is read by one core at a time, at about 1.5 GB a second. A file is read that way too, from
  the start, if it has a mistake, or if a piece would end in a quoted cell or a row of over 1 KB.
- A catalog that isn't in order of time, or the reverse, takes 14 MB.
