# Reviews

## 2027-01-07, of e53046b

**No bug was found.** The program did what its rules say in every case that was tried. Some of those
rules give a misleading answer, and they're listed below for the owner.

### What was tried
- 2,000 random runs against a separate version in Python, which agreed on every count, cutoff, slope,
  rate, p, verdict and refused gap that was checked. They mixed `--min-mag`, windows, pauses and
  dates, with events on boundaries, at the poles and at longitude 180. The catalogs had shuffled
  columns, blanks, CRLF and quoted text that looks like rows, and came from files and pipes.
- The 24 given cases, and the edges of each kind of cell and of `--min-mag`, such as leap seconds,
  offsets, the years 0 and 9999, halves, and negative magnitudes.
- A catalog that's cut short, shortened or replaced while it's read, linked, given twice, or not CSV,
  and the program's own output piped in. One that's cut at a row's end or in its last cell is read
  as if it were whole.
- 4 million rows, 22,400 segments, 9,100 changes, 2 million identical events, 70,000 columns and the
  extreme windows. None took over 6 s.

### For the owner to decide
The worst comes first. "The example" is README.md's first run, where only Atacama really changes.

1. **With `--windows`, a busy fault whose rate triples is said to have fallen.** README.md and the
   ticket say only that crowded windows understate a rise, but they can reverse it. This catalog has
   no aftershocks, and goes from 500 to 1,500 events a year in one square degree:

       import datetime as d, random as r
       r.seed(1); print("time,latitude,longitude,depth,mag")
       for year, n in (2000, 5000), (2010, 15000):
           for _ in range(n):
               day = d.date(year, 1, 1) + d.timedelta(r.randrange(3652))
               place = r.uniform(-25.5, -24.5), r.uniform(-71, -70)
               print(day, *place, 10, 2.95 + r.expovariate(2.3), sep=",")

   Use the example's segments and one change, on 2010-01-01. Without windows it "rose", from 316.96
   to 955.03. With example/windows.csv it "fell", from 70.40 to 32.35, with a p of 0.0000, as did 100
   of 100 such catalogs. The only hint is the summary's 16,659 aftershocks among 17,763 events.
   With longer windows (40 km and 155 days at 5.0, 54 km and 510 days at 6.0), going from 150 to 450
   a year "fell" in 77 of 100, and a steady 150 a year "rose" or "fell" in 14 of 100.
   It isn't listed as a bug, since these are the aftershocks that the ticket's rule gives. Should a
   period that loses most of its events get a warning, or no verdict?
2. **Days with no data count as quiet days, with no warning.**
   - Drop the example's rows of 2013, and add one on 2013-01-01, so that the gap is just allowed.
     Shallow Tarapacá and Maule "rose" in 2014.
   - Drop its rows north of -23 before 2003, as if the network had grown northward. Shallow Tarapacá
     "rose" in 2007, from 8.43 to 16.43. Gaps are looked for only in the catalog as a whole.
   - A given date is trusted. With `--from 1990-01-01`, ten years before the first row, every shallow
     segment "rose" in 2007. With `--through 2026-12-31`, Tarapacá and Maule "fell" in 2014.
3. **Repeated rows count twice,** as when two downloads overlap. Append the example's rows of 2022
   and 2023 again, and shallow Maule "rose", from 100.42 to 125.52, with no warning.
4. **A magnitude of 0.0 that stands for "unknown" is counted as a real one.** Put that in 30% of the
   example's rows before 2014, and Tarapacá and Maule "rose", with no warning. Blanking those rows'
   depths gives the same verdicts, though the summary's third line then shows the loss.
5. **`--min-mag` below a cutoff isn't obeyed, and only the `min_mag` column says so.** That's
   NOTES.md's open question. With `--min-mag 4.0` and the example's windows, the first table has
   shallow rates from 4.2 and deeper ones from 4.0. Shallow Tarapacá from 2014 is 15.10 there, and
   23.40 in the second table. Keeping to the cutoff is what the spec's rule on comparing needs.
6. **Two limits that the owner has already accepted are as README.md says.** Where detection goes
   from 16% to 84% over 1.0 of a magnitude, a steady fault "rose" in up to 25 of 100 runs. Adding 0.1
   to the example's magnitudes from 2014 made Tarapacá and Maule rise.
