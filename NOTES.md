# Notes

## Open questions
- **Should aftershocks be removed?** The spec doesn't say, so every row counts as one event. The
  verdicts assume independent events, so an aftershock sequence shows as a rise. For background
  rates, supply a declustered catalog.
- **Are boxes enough for the segments?** The spec gives no shape. A segment is one or more boxes of
  latitude and longitude, which suits a fault that runs north to south.
- **Which cutoff method does the group use?** The spec names none. This one is slope stability, a
  test of the counts, and a margin of 0.2. In simulations, the usual 95% goodness-of-fit rule
  mistook a better network for a rise in most large catalogs.
- **How few events are too few?** Fewer than 50 at or above the cutoff, unless the user says.

## Rules that must always hold
1. The count at every magnitude is exactly what counting one event at a time gives.
2. An event on a boundary belongs to one segment, one depth band and one period. It's never counted
   twice, and never falls between two.
3. Two periods are compared only at and above the higher of their cutoffs, so small earthquakes that
   only the better network could record never make a fault seem to wake up.
4. Too few events produce no slope, and no cutoff or comparison that would rest on one.
5. No row of the catalog vanishes: it's counted, or reported as left out, or it stops the run.

## Other rules
- A magnitude that's halfway between two tenths rounds up.
- A row with a blank depth or magnitude is left out, and counted in the summary. Any other bad value
  stops the run and names its line, including a magnitude that rounds outside -5.0 to 9.9 and a depth
  outside -10 to 1000 km, so that placeholders such as -9.9 aren't counted.
- A time is a date or an RFC 3339 timestamp. One with no offset is in UTC.
- A byte-order mark is skipped before the header and just after it. Anywhere else it's part of a cell.
- Column names ignore case. The catalog's may also be `date`, `lat`, `lon` and `magnitude`.
- Repeated rows are separate events, and magnitude scales aren't converted.
- A segment that crosses longitude 180 needs a box on each side.
- The default first and last days come from all the rows, even those outside the segments.
- A repeated change date counts once. A period that lies outside the covered days isn't shown.
- A year is 365.25 days.
- A period with no cutoff gets no rate. Comparisons pass over it, to the last period that has one.
- With `--csv`, the summary goes to standard error.
