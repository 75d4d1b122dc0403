# Reviews

## 2027-01-07, of e53046b

**No bug was found.** The program did what its rules say in every case that was tried. Some of those
rules give a misleading answer, and they're listed below for the owner.

### What was tried
- 2,000 random runs against a separate version in Python, which agreed on every count, cutoff, slope,
  rate, p, verdict and refused gap that was checked. They mixed `--min-mag`, windows, pauses and
  dates, with events on boundaries, at the poles and at longitude 180. The catalogs had shuffled
  columns, blanks, CRLF and quoted text that looks like rows, and came from files and pipes.
- The 24 given cases, and the edges of each kind of cell and of `--min-mag`, such as leap seconds,
  offsets, the years 0 and 9999, halves, and negative magnitudes.
- A catalog that's cut short, shortened or replaced while it's read, linked, given twice, or not CSV,
  and the program's own output piped in. One that's cut at a row's end or in its last cell is read
  as if it were whole.
- 4 million rows, 22,400 segments, 9,100 changes, 2 million identical events, 70,000 columns and the
  extreme windows. None took over 6 s.

### For the owner to decide
The worst comes first. "The example" is README.md's first run, where only Atacama really changes.

1. **With `--windows`, a busy fault whose rate triples is said to have fallen.** README.md and the
   ticket say only that crowded windows understate a rise, but they can reverse it. This catalog has
   no aftershocks, and goes from 500 to 1,500 events a year in one square degree:

       import datetime as d, random as r
       r.seed(1); print("time,latitude,longitude,depth,mag")
       for year, n in (2000, 5000), (2010, 15000):
           for _ in range(n):
               day = d.date(year, 1, 1) + d.timedelta(r.randrange(3652))
               place = r.uniform(-25.5, -24.5), r.uniform(-71, -70)
               print(day, *place, 10, 2.95 + r.expovariate(2.3), sep=",")

   Use the example's segments and one change, on 2010-01-01. Without windows it "rose", from 316.96
   to 955.03. With example/windows.csv it "fell", from 70.40 to 32.35, with a p of 0.0000, as did 100
   of 100 such catalogs. The only hint is the summary's 16,659 aftershocks among 17,763 events.
   With longer windows (40 km and 155 days at 5.0, 54 km and 510 days at 6.0), going from 150 to 450
   a year "fell" in 77 of 100, and a steady 150 a year "rose" or "fell" in 14 of 100.
   It isn't listed as a bug, since these are the aftershocks that the ticket's rule gives. Should a
   period that loses most of its events get a warning, or no verdict?
2. **Days with no data count as quiet days, with no warning.**
   - Drop the example's rows of 2013, and add one on 2013-01-01, so that the gap is just allowed.
     Shallow Tarapacá and Maule "rose" in 2014.
   - Drop its rows north of -23 before 2003, as if the network had grown northward. Shallow Tarapacá
     "rose" in 2007, from 8.43 to 16.43. Gaps are looked for only in the catalog as a whole.
   - A given date is trusted. With `--from 1990-01-01`, ten years before the first row, every shallow
     segment "rose" in 2007. With `--through 2026-12-31`, Tarapacá and Maule "fell" in 2014.
3. **Repeated rows count twice,** as when two downloads overlap. Append the example's rows of 2022
   and 2023 again, and shallow Maule "rose", from 100.42 to 125.52, with no warning.
4. **A magnitude of 0.0 that stands for "unknown" is counted as a real one.** Put that in 30% of the
   example's rows before 2014, and Tarapacá and Maule "rose", with no warning. Blanking those rows'
   depths gives the same verdicts, though the summary's third line then shows the loss.
5. **`--min-mag` below a cutoff isn't obeyed, and only the `min_mag` column says so.** That's
   NOTES.md's open question. With `--min-mag 4.0` and the example's windows, the first table has
   shallow rates from 4.2 and deeper ones from 4.0. Shallow Tarapacá from 2014 is 15.10 there, and
   23.40 in the second table. Keeping to the cutoff is what the spec's rule on comparing needs.
6. **Two limits that the owner has already accepted are as README.md says.** Where detection goes
   from 16% to 84% over 1.0 of a magnitude, a steady fault "rose" in up to 25 of 100 runs. Adding 0.1
   to the example's magnitudes from 2014 made Tarapacá and Maule rise.

## 2027-01-07, a second review, of ee1e613

**No bug was found.** This one looked where the first didn't. It found more ways for the rules to
mislead, and the first of them is the very mistake that the program is meant to prevent.

### What was tried
- 1,010 catalogs with mixed ways of writing numbers and times, rows of many KB, tiny boxes, and values
  just beside an edge or a depth boundary. Every count matched a separate version in Python. Those and
  11,110 copies with damaged bytes got the same counts or message from a file, a pipe, a build with
  `--no-avx512`, and the reader that `--windows` uses.
- Named pipes, `<(…)`, a late writer, 7 bytes at a time, standard input that's partly read or closed,
  odd file names, UTF-16, one core, and output that's full or closed.
- 74 odd segments, changes, windows and options, such as spreadsheet exports and decimal commas.
- Catalogs with known slopes of 0.7 to 1.5. The mean b was within 0.01, and 92% to 97% were within two
  errors. Old magnitudes that were rounded to halves gave no more false verdicts than chance does.
- 100 million rows (4.7 GB), with exact counts, and the right line for a bad last row. A cell of 100 MB,
  150 bands by 294 periods, and a million events just beyond one another's windows. None took over 4 s.
- A million events in 70,000 segments took 17 s, or 26 s with windows. In 14,000 they took 5 s with
  windows, but were stopped after 100 s with `--pause-mag 2`. Every event then makes a pause, which
  no real run would ask for.

### For the owner to decide
The worst comes first.

1. **A steady fault "rose" when a better network spread from half of a segment to all of it.** Here
   the north records everything from 2.6 up, and the south only from 3.8 until 2014:

       import datetime as d, random as r
       r.seed(1); print("time,latitude,longitude,depth,mag")
       for _ in range(2000):
           day = d.date(2007, 1, 1) + d.timedelta(r.randrange(5114))
           lat, mag = r.uniform(-23, -18), 2.55 + r.expovariate(2.3)
           if lat > -20.5 or day.year >= 2014 or mag >= 3.75: print(day, lat, -70, 10, mag, sep=",")

   Use the example's segments and changes. The first period's true cutoff is 3.8, and the right verdict
   is "no clear change". It got a cutoff of 2.8, and "rose" from 36.34 to 74.48 with a p of 0.0000, as
   did 99 of 100 such catalogs. The only hint is that b goes from 0.87 to 1.07.
   README.md's advice to raise the margin hardly helps: with `--margin 0.5`, 92 still "rose". None did
   with `--min-mag 3.8`, nor did this one with its halves as two segments. Where the halves differ by
   0.6 and not 1.2, up to 10% "rose".
   It isn't listed as a bug, since the owner has kept this cutoff method, and the counts pass its tests.
   But README.md doesn't say that the network has to cover each segment evenly, and a box that's partly
   offshore may well not be. Should it say so, or should parts of a segment get cutoffs of their own?
2. **The largest changes get no verdict, and no row in the second table.** Keep one in 20 of the
   example's rows north of -23 before 2014. Shallow Tarapacá then really grows 20-fold, and isn't among
   the comparisons at all. Keep one in 300 of them from 2014 instead, and its only row there says "no
   clear change", about 2007. The first table does say "too few events", as the spec asks, but
   `--csv comparisons` gives no sign. Should a pair that can't be compared have a row that says so?
3. **Mine blasts count as earthquakes.** A USGS download marks them in its `type` column, which is
   ignored. Add 500 rows of `mining explosion` to the example from 2014, at -22.3, -68.9, with magnitudes
   of 3.5 ± 0.3. Shallow Tarapacá "rose", from 43.42 to 53.91. Smaller blasts changed no verdict there.
4. **Ditto marks in a note swallow rows.** A cell that's just `"` opens a quoted cell, and the next
   closes it, which is valid CSV. As the notes of the example's two changes, they lose the change of 2014.
   As notes on the catalog's lines 1,000 and 3,000, they give "of 48000 events". Neither gets a warning.
5. **README.md's "at most 3%" of false rises is too hopeful for few events or a steep slope.** With
   detection as it describes, and a network that gains 0.6, up to 2.8% of 2,000 steady faults "rose" at a
   slope of 1.0, and up to 5% at 1.5. But small periods often get no verdict. With 100 events in the
   first period, 30 of 396 verdicts were "rose" at 1.0, 27 of 211 at 1.2, and 30 of 69 at 1.5.
6. **Going from one decimal to two in the magnitudes adds 1.2% to the rates,** since a half rounds up.
   It takes a large catalog to matter. The same 300,000 events, written each way in two equal periods,
   "rose" with a p of 0.0005. With 100,000, there was "no clear change".
