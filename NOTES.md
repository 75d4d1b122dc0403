# Notes

## Open questions
- **Should aftershocks be removed?** The spec doesn't say, so every row counts as one event. The
  verdicts assume independent events, so an aftershock sequence shows as a rise. For background
  rates, supply a declustered catalog.
- **Are boxes enough for the segments?** The spec gives no shape. A segment is one or more boxes of
  latitude and longitude, which suits a fault that runs north to south.
- **Which cutoff method does the group use?** The spec names none. This one is slope stability, a
  test of the counts, and a margin of 0.2. In simulations, the usual 95% goodness-of-fit rule
  mistook a better network for a rise in most large catalogs.
- **How few events are too few?** Fewer than 50 at or above the cutoff, unless the user says.

## Rules that must always hold
1. The count at every magnitude is exactly what counting one event at a time gives.
2. An event on a boundary belongs to one segment, one depth band and one period. It's never counted
   twice, and never falls between two.
3. Two periods are compared only at and above the higher of their cutoffs, so small earthquakes that
   only the better network could record never make a fault seem to wake up.
4. Too few events produce no slope, and no cutoff or comparison that would rest on one.
5. No row of the catalog vanishes: it's counted, or reported as left out, or it stops the run.
