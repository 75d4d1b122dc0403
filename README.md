# completeness

More instruments detect more small earthquakes, which can make a quiet fault seem to be waking up.
This command finds the smallest magnitude that a network reliably recorded in each period, and then
compares activity above it, for each fault segment and depth band. You give it a catalog, the fault's
segments, and the dates when the network changed.

## A first run
These commands build the program, make up a catalog in which only Atacama's rate really changes, and
print the report. Each `…` stands for rows that are left out here.

    stet build
    python3 example/make_catalog.py > tmp/catalog.csv
    tmp/main tmp/catalog.csv --segments example/segments.csv --changes example/changes.csv

    Counted 47876 of 50000 events, from 2000-01-01 through 2023-12-31.
    Left out: 0 outside those dates, 2124 outside the segments, 0 with no depth or magnitude.

    Cutoffs and slopes, with yearly rates from the highest cutoff of each segment and depth band
    segment   depth_km  from        through     events  cutoff  complete     b  b_error  min_mag   rate  rate_error  note
    Tarapacá  <70       2000-01-01  2006-12-31     249     4.2       106  1.12    0.109      4.2  15.14        1.47
    Tarapacá  <70       2007-01-01  2013-12-31    1110     3.7       373  1.05    0.054      4.2  16.43        1.53
    Tarapacá  <70       2014-01-01  2023-12-31    6169     3.1      2078  0.99    0.022      4.2  16.50        1.28
    …

    Each period against the one before, from the higher of their two cutoffs
    segment   depth_km  before      after       min_mag  n_before  n_after  rate_before  rate_after       p  verdict
    Tarapacá  <70       2000-01-01  2007-01-01      4.2       106      115        15.14       16.43  0.5906  no clear change
    Tarapacá  <70       2007-01-01  2014-01-01      3.7       373      541        53.28       54.11  0.8467  no clear change
    …
    Atacama   <70       2000-01-01  2007-01-01      4.2       157      151        22.43       21.57  0.7758  no clear change
    Atacama   <70       2007-01-01  2014-01-01      3.6       576     1768        82.28      176.82  0.0000  rose
    …

- The **cutoff** is the smallest magnitude that was reliably recorded. As the network grew, Tarapacá's
  shallow cutoff fell from 4.2 to 3.1, and its events on record went from 249 to 6,169.
- The **rate** is the events a year from `min_mag` up. Counted from 4.2, which all three networks
  recorded in full, Tarapacá's stayed between 15 and 17.
- The **verdict** compares two periods from the higher of their cutoffs. Tarapacá shows "no clear
  change". Atacama "rose" in 2014, from 82 to 177 events a year of magnitude 3.6 and up.

Give `--windows` if your catalog has aftershocks, and read the [limits](#limits) before you trust a
verdict, since several common flaws in a catalog give a false one with no warning.

## What's proved, and what's only tested
The compiler proves these rules for every input, each for one stage of the program:
- The fast code's count at every magnitude equals that from taking one event at a time.
- An event that's been read is counted once, in one segment, depth band and period, or is left out once.
- The step that compares two periods counts no event below the higher of their cutoffs.
- No slope is estimated from too few events.
- The aftershocks are those that checking every pair of events gives, and taking them out never makes
  a rise or a fall.

Reading numbers from the files, joining the stages, judging where the counts look complete, the values
of distances, slopes, rates and p, and printing the report are only tested, on made-up catalogs and no
real one. No proof covers the whole run, rules out a panic, or shows that a verdict is true of the
fault. [The proofs](#the-proofs-in-detail) and [the tests](#the-tests-in-detail) are listed below.

## Input
All the files are CSV with a header. Other columns are ignored, and so is the order of the rows,
apart from the segments'.

| File | Columns |
|-|-|
| The catalog, or `-` for standard input | `time`, `latitude`, `longitude`, `depth` (km) and `mag`, as in a USGS download |
| `--segments` | `name`, `south`, `north`, `west` and `east`. Rows with one name make one segment. Boxes may touch but not overlap, and a shared edge goes to the first that's listed |
| `--changes` | `date`. Each starts a new period at midnight UTC |
| `--windows`, which is optional | `mag` (whole tenths, none repeated), `km` (0 to 2000) and `days` (whole, 0 to 36500). See [Aftershocks](#aftershocks) |

A lone `"`, as a ditto mark, would open a quoted cell and swallow the rows up to the next one. So in all
four files, a quoted cell is refused if it holds a line break and its opening quote is directly followed
by a comma or a line ending. The message names that quote's line. Other quoted cells may span lines.

| Option | |
|-|-|
| `--depths 70,300` | The boundaries between depth bands, or `none`. A boundary belongs to the deeper band |
| `--from DATE`, `--through DATE` | The days that the catalog covers. By default they're the first and last rows' days |
| `--min-events 50` | The fewest events at or above a cutoff that give a slope |
| `--margin 0.2` | What's added to the lowest magnitude that looks complete. See [False rises](#false-rises) for when to raise it |
| `--min-mag MAG` | Gives the rates from this magnitude up, unless a cutoff is higher, so that you can read along the fault. It's in whole tenths from -5.0 to 9.9 |
| `--pause-mag 7.0` | With `--windows`, the smallest magnitude that pauses the segments near it, or `none` |
| `--csv TABLE` | Prints only `periods`, `comparisons`, `counts` (at every magnitude) or, with `--windows`, `pauses`, as CSV |

A row with no magnitude is left out. So is one with no depth, except with `--depths none`, when it's
counted like any other. The `depth` column is needed even then.

The rows can't say which days were covered if there's a gap among them, as after a stray date or a
historic earthquake. So unless both `--from` and `--through` are given, a catalog is refused if two
rows' UTC days, with none between them, are more than 365 days apart. The message names the latest
such gap. Rows outside the dates don't count here, but rows that are left out for another reason do.

The command exits with 1 for a gap or a mistake in a file, 2 for a wrong option or a file that can't
be read, and 3 if output was lost, or 141 if that's because a pipe was closed.

## Reading the report
- The summary says how many rows were left out, and why. If any had no depth or magnitude, a third
  line says how many each period lost.
- **cutoff** is the magnitude of completeness, and **complete** is the count at or above it.
  Magnitudes are rounded to 0.1, and a half goes up. From the commonest one up, the command looks for
  the first whose slope holds steady over the next 0.4 (Woessner and Wiemer, 2005) and whose counts fit
  that slope (Kolmogorov-Smirnov), and adds the margin.
- **b** is the maximum-likelihood Gutenberg-Richter slope, and **b_error** its standard error.
- **rate** is the events a year at or above **min_mag**, with its Poisson standard error. In the
  first table, min_mag is the highest cutoff of that segment and band, so all its rates compare. In
  the second, it's the higher cutoff of the two periods, which are named by their first days.
  A period with no such event has a rate of 0.00, and the error that one event would have. A period
  with no cutoff has no rate.
- `--min-mag` can raise min_mag in both tables. Errors, `independent`, `n_before`, `n_after`, p and
  verdicts go with the rates. No row of the catalog is left out for it, so the other numbers don't change.
- **verdict** is "rose" or "fell" if an exact binomial test gives **p** below 0.01. The two
  "depends" verdicts below leave the row's numbers and p as they are.
- **depends on aftershocks** takes the place of "rose" or "fell", with `--windows`, unless the same test
  gives that verdict with the aftershocks included, from the same min_mag and over the same unpaused
  days. So aftershocks can withhold a verdict, but never make one.
- **depends on small events** takes the place of a "rose" or "fell" that still stands, if the large
  events tell another story. Those are the ones from min_mag + 1.0 up, among the events behind
  `n_before` and `n_after`. Both of these have to hold:
  - The same test on the large events alone doesn't give that verdict.
  - They lean the other way: that test on them, with `n_before` and `n_after` in place of the days,
    gives p below 0.05 in the opposite direction. They don't lean if either count is 0.
- **not compared** means that the `after` period has no cutoff, or that no earlier one has. Each period
  but the first has exactly one row as `after`, in each segment and band. Its `before` is the last
  earlier period with a cutoff, or in these rows, which have no numbers, the period just before it.

## Aftershocks
Aftershocks can make a steady fault seem to change. `--windows` keeps them out of the rates:

    tmp/main tmp/catalog.csv --segments example/segments.csv --changes example/changes.csv \
      --windows example/windows.csv --csv pauses

    Counted 46839 of 50000 events, from 2000-01-01 through 2023-12-31.
    Left out: 0 outside those dates, 2124 outside the segments, 0 with no depth or magnitude.
    Left out on paused days: 1037. Aftershocks among those counted: 10707.
    segment,date,mag,from,through
    Atacama,2005-10-03,7.6,2005-10-04,2006-11-07
    Atacama,2010-11-18,7.0,2010-11-19,2011-12-23
    Maule,2008-01-17,7.2,2008-01-18,2009-02-20
    Maule,2009-03-07,7.1,2009-03-08,2010-04-11

Without `--csv pauses` it prints the report, where Atacama is still the only segment that rose.

- An event's **window** is the row with the largest `mag` at or below its rounded magnitude, if
  there's one. That goes for every row with a magnitude, even an aftershock or one that's left out.
- An **aftershock** is 0 to `days` UTC days after an event with a window, is within its `km` by great
  circle, and is smaller, or equal and on a later day. Depth and the time of day play no part.
  Aftershocks stay in `events`, the cutoffs, `complete`, the slopes and the counts table, since
  removing them bends the slope. Rates, errors, `n_before`, `n_after` and p leave them out.
- A great earthquake's window swallows ordinary events too. So one at or above `--pause-mag`
  **pauses** each segment that has a box within its `km`, for the `days` days after its own. That's
  measured to the box's point that's nearest in latitude and in longitude. The segment's events on
  those days are left out, if no other reason applies, and the days come off its periods.
- The periods table gains **days**, which are the unpaused ones, and **independent**, the count behind
  the rate. `--csv pauses` lists each pause that has a covered day, trimmed to those days.

## Limits
**The catalog is taken at its word.** Each of these can give a false change, with no warning.
- Days with no data count as quiet days. That's so for an outage of up to a year, a segment whose rows
  start late, and a `--from` or `--through` that's far beyond the rows. A stray row within a year of
  the others isn't noticed either, so give both dates if you know them.
- Repeated rows count twice, as when two downloads overlap.
- A magnitude of 0.0 that means "unknown" is counted as real.
- Mine blasts count as earthquakes, since a download's `type` column is ignored.
- The catalog has to be on one magnitude scale. Scales aren't converted, and a shift of 0.1, as at a
  change to the network, can look like a rise.
- Going from one decimal to two in the magnitudes adds 1.2% to the rates, since a half rounds up. That
  made a false rise with 300,000 events, but not with 100,000.
- Stray quotes other than ditto marks can pair up, as `"a` and a later `b"` do, and the rows between
  them are lost.

**A cutoff can be too low,** and a better network then looks like a rise.
- A network has to cover each segment evenly. If it misses small events in one part, a steady fault
  seems to rise when the network spreads there. The rule on small events misses many such cases. So
  split the segment where the coverage differs, or raise `--min-mag` to what its worst part records in full.
- A network loses small events gradually, and may miss some above its cutoff. That's likeliest to matter
  with few events or a steep slope, and raising `--margin` helps, as the table [below](#false-rises) shows.

**Aftershocks can mislead,** since p assumes independent events. `--windows` has limits of its own.
- Aftershocks that outlast their window, or lie beyond it, can still look like a rise.
- Crowded windows understate a real rise, since the busier a fault is, the more of its ordinary events
  fall in one. They can even make the rate go down, but that isn't called "fell".
  The example has no true aftershocks, and still loses 10,707 events, mostly small ones.
- Earthquakes before the catalog starts are unseen, as are those outside its area. Their aftershocks
  count, and they pause nothing. So supply earlier rows if you have them, and set `--from`.

**The report can hide a real change, or be misread.**
- Either "depends" verdict can hide one, as when a fault gets so busy that its windows are crowded, or
  really gains small events alone.
- The largest changes can end up "not compared", so look at their `events` in the first table.
- A higher `--min-mag` leaves fewer events, so a real change is likelier to get "no clear change".
- `--min-mag` never lowers min_mag, and gives no warning when it's below a cutoff. With `--min-mag 4.0`,
  the example's shallow rates in the first table are still from 4.2, as are the comparisons with the
  first period. So check a row's min_mag before you quote its rate.
- A period that lost a larger share of its rows to blank depths or magnitudes has rates that are too
  low beside the others'. Only the summary's third line shows that.

**A few inputs take much more time or memory.**
- With `--windows`, every row is kept, which takes about 300 MB a million.
- Each box is checked against all the others, which takes 0.5 s for 10,000 and 5 s for 40,000.
- A row is held whole, so a quote that's never closed takes about three times the size of the rest of
  the file.

### False rises
test/false_rises.py simulates steady faults over two equal periods, with a network that covers them
evenly and reaches 0.6 of a magnitude lower in the second. Detection follows a normal curve, and goes
from 16% to 84% over the **width**, in magnitudes. **Events** is how many the first period has on
average. These are the shares that "rose", **of the pairs that were compared**:

| Width | `--margin` | Events | Slope 1.0 | Slope 1.2 | Slope 1.5 |
|-|-|-|-|-|-|
| 0.6 | 0.2 | 100 | 6.7% (137 of 2041) | 11.5% (127 of 1105) | 30.4% (112 of 368) |
| 0.6 | 0.2 | 300 | 2.7% (86 of 3206) | 2.9% (86 of 2987) | 5.2% (116 of 2212) |
| 0.6 | 0.2 | 1000 | 2.1% (21 of 1000) | 1.9% (19 of 996) | 3.4% (32 of 939) |
| 0.8 | 0.2 | 100 | 19.4% (363 of 1874) | 38.9% (442 of 1137) | 61.3% (312 of 509) |
| 0.8 | 0.2 | 1000 | 5.2% (52 of 1000) | 7.9% (77 of 980) | 12.2% (109 of 890) |
| 1.0 | 0.2 | 100 | 38.8% (700 of 1802) | 57.6% (712 of 1237) | 73.3% (562 of 767) |
| 1.0 | 0.2 | 1000 | 11.5% (115 of 997) | 18.1% (174 of 963) | 31.8% (263 of 827) |
| 0.6 | 0.5 | 300 | 0.2% (5 of 2051) | 0.2% (2 of 860) | 0.0% (0 of 113) |
| 1.0 | 0.5 | 300 | 4.0% (70 of 1769) | 8.5% (70 of 821) | 22.0% (56 of 255) |
| 1.0 | 0.5 | 1000 | 2.3% (22 of 944) | 3.1% (23 of 746) | 6.1% (21 of 344) |

Each figure comes from 10,000 faults with 100 events, 3,330 with 300, or 1,000 with 1000. Those that
aren't in its count were "not compared". `--margin 0.5` helps, but it leaves half as many events at a
slope of 1.0, and fewer pairs to compare.

## The proofs in detail
For speed, most rows are read and counted many at a time, by "vector code". The rest are read singly.

**Reading**
- A file that doesn't change while the cores read it is cut into pieces that have each line after
  the header exactly once. Pieces are dealt in order, and a core parses each one that it's dealt,
  once. Input that's read from start to end, as a pipe is, is cut with no gap or overlap too.
- The vector code works through a piece in batches. Each row that a batch gets through is counted
  once, even if it has to be read singly.

**Placing**
- A place inside a box or on its edge gets the segment of the first such box, and any other place
  gets none. Boxes share at most an edge.
- A depth is in exactly one band, and a day in exactly one period. A boundary belongs to the deeper
  band or the later period.
- Each segment, band and period has counts of its own. An event goes to the right ones, or is left
  out for the first reason that applies: its date, its place, or a blank depth or magnitude. With
  `--depths none`, it makes no difference whether it has a depth, or what that is.
- The vector code places a row in just the same way, and rounds its magnitude to the nearest tenth,
  with a half going up. That it picks the right digits out of the row's text is only tested.

**Counting**
- The vector code's counts at and above every magnitude, and its magnitude sums, equal those from
  taking one event at a time.
- An event that's been placed is counted once, at its own magnitude, or is left out once. Merging two
  cores' counts loses and repeats none.
- The events that are counted and those that are left out add up to the summary's total. That this
  is the number of rows in the file is only tested.
- Each period that's shown gets its own count of rows with no depth or magnitude. That those add up
  to the summary's count of such rows is only tested.

**Gaps**
- Given the rows' days, the first, the last and the gaps of over 365 days are found exactly.
  Collecting those days from the file is only tested.
- Unless both `--from` and `--through` are given, a catalog with such a gap within its dates is
  refused. No other is refused for a gap.

**Aftershocks and pauses**
- An event's window is the row with the largest magnitude at or below its own.
- The aftershocks are exactly those that checking every pair gives, by the same measure of distance.
  That this is the great circle's, to within a meter, is only tested.
- No smaller earthquake makes a larger one an aftershock, and the order of the rows changes no
  aftershock. That it changes nothing else in the report is only tested.
- Each row that was read is counted or left out once. It's left out as paused when its segment is
  paused that day and no other reason applies, and only then. The independent events are exactly the
  counted ones that aren't aftershocks.
- Each row that has a window and is at or above `--pause-mag` makes a pause, and no other does. A
  segment is paused on the days of the pauses that reach it. Which ones reach it is only tested.
- A period is given its own independent events, and each of its unpaused days once, however pauses
  overlap. Without `--windows`, it's given all its events and days.

**Estimating and comparing**
- The report is given each segment and band once, and each period with its own counts and the cutoff
  and slope from those. Each covered day counts toward one period, the same one as its events.
- A cutoff is found whenever some magnitude, from the commonest up, passes the tests of the slope
  and the counts, and leaves enough events, with some above the cutoff. It's the margin above the
  lowest such magnitude, and the slope is taken from the cutoff. That those two tests judge rightly,
  or ever pass, is only tested.
- No slope is estimated from fewer than the minimum number of events at or above its cutoff.
- Two periods are compared only if both have cutoffs. Their independent events are counted from the
  higher cutoff up, or from `--min-mag` if that's higher still, over their own unpaused days.
- "Rose" or "fell" is given only if the test gives it both for those counts and with the aftershocks
  included. "Depends on aftershocks" is given just when those counts give a rise or a fall that the
  counts with aftershocks don't.
- Once the cutoffs, the aftershocks and those days are settled, a period's events below the
  comparison's min_mag can't change the verdict.
- A segment and band's min_mag for the first table is its highest cutoff, or `--min-mag` if that's
  higher. With no cutoff there's none.

## The tests in detail
These jobs are only tested:
- Parsing: the options and the small files, finding a catalog's header, rows and cells, lining up
  their digits, and reading a row by itself, which includes rounding its magnitude. So is refusing ditto
  marks, and that a piece that's read in order ends within a row only if it has a mistake.
- Joining the stages: going from one batch to the next, starting again after a cut in a quoted cell,
  choosing which of a batch's days to record, and gathering every core's counts and days, or with
  `--windows` its rows.
- That the vector code takes ordinary rows. The proofs would let it leave them all to slower code.
- The values of slopes, rates and p, which verdict a pair of counts gets, and when a change "depends
  on small events".
- The report: which periods it pairs, which counts its rates use, and printing it.
- That `--min-mag` reaches both tables, and changes only their titles and what goes with the rates.

Tests use plain versions and made-up catalogs with known answers, and no real one. The fast reader
has to give the plain one's counts or error on generated and damaged catalogs, and a failing disk
may stop a run but not change a count. test/example.py and test/load.py compare the built program's
counts with separate versions in Python, and the first also compares its cutoffs, slopes, rates and
p, with and without `--min-mag`. test/windows.py does that for aftershocks, paused days and rates. It
also simulates 100 steady faults, each with a magnitude 8.8 and with aftershocks that stay within
their windows. 91 "rose" without windows. With windows and no pauses, 97 got "depends on aftershocks"
and 3 "fell". None changed with both. test/verdicts.py compares the verdicts on 650 made-up faults with
a separate version in exact fractions.

The ranges of the values, that a span doesn't end before it starts, and that a rate has at least one
day, are checked at run time.

The tests of the whole command are in src/end_to_end/, with a file for each rule, and src/main.tests
has their setup. `stet prove` checks the proofs, and `stet test --scripts` runs all the tests.

## Speed
These are for four cores, with the file in the system's cache. example/make_load.py makes the catalogs.

| 200 boxes, 8 periods and 3 bands | With AVX-512 | With AVX2 | Only reading the file | Memory |
|-|-|-|-|-|
| 10 million rows of a USGS download (1.9 GB) | 0.19 s | 0.33 s | 0.09 s | 9 MB |
| 20 million rows of five columns (1.1 GB) | 0.14 s | 0.24 s | 0.06 s | 9 MB |

Each core reads its own pieces of the file (src/reading.stet). Vector code then finds a batch of rows
(lines), lines up their digits (shape, shapes), makes numbers of them (values), and finds their cells
(units, axis, grid, batch). The magnitudes are gathered for the vector tallies (sorter, tally).

- A row that this can't be sure of is read by itself (row), which takes 10 to 15 times as long. That's
  so for a place on an edge, a time that isn't in UTC, a number with an exponent or over 12 decimals,
  and a row whose needed cells don't end within its first 64 bytes.
- A pipe is read by one core at a time, at about 1.5 GB a second. A file is read that way too, from
  the start, if it has a mistake, or if a piece would end in a quoted cell or a row of over 1 KB.
- A catalog that isn't in order of time, or the reverse, takes 14 MB.

With `--windows`, every row is read by the plain reader, and each magnitude's events go in a k-d tree
(aftershocks, nearby). A million events, a third of them in one sequence, take under 2 s with the
example's windows, from a file or a pipe, and the slowest windows that were tried took 4 s. 20 million
events take 22 s and 6 GB.
