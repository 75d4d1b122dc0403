# Notes

## Rules that must always hold
1. The count at every magnitude is exactly what counting one event at a time gives, and the order of
   the catalog's rows changes nothing.
2. Each row of the catalog is counted or reported as left out, exactly once, or it stops the run. So
   an event on a boundary belongs to one segment, one depth band and one period, and the summary's
   counts by period of rows with no depth or magnitude add up to the last count on its second line.
3. Two periods are compared only at and above the higher of their cutoffs, whatever `--min-mag` is.
   No event below min_mag affects any verdict, once the cutoffs, aftershocks and pauses are settled.
4. Too few events produce no slope, and no cutoff, rate or comparison that would rest on one.
5. Unless both `--from` and `--through` are given, no rate is worked out across a gap of more than
   365 days between rows. Rows outside the dates don't count toward the gaps or the covered days. All
   others do, even on a paused day.
6. With `--depths none`, blanking depths changes nothing in the report.
7. The aftershocks are exactly those that checking every pair of rows gives, and no smaller earthquake
   ever makes a larger one an aftershock.
8. Aftershocks stay out of rates, errors and p, and stay in the counts, cutoffs and slopes. They can
   withhold a verdict, but never make one: "rose" or "fell" is never given unless the counts with them
   included give it too.
9. A paused day gives its segment's rates neither events nor time. Every other covered day counts
   exactly once, however pauses overlap.
10. `--min-mag` changes only min_mag, what's counted from it, and the tables' titles. It leaves no row
    of the catalog out, and doesn't decide which periods have a rate.

## Other rules
**Reading the files**
- A depth or a magnitude may be blank. Any other bad value stops the run and names its line, whatever
  the options. That includes a magnitude that rounds outside -5.0 to 9.9 and a depth outside -10 to
  1000 km, so that placeholders such as -9.9 aren't counted.
- A message shows at most 60 bytes of a bad cell.
- A time is a date or an RFC 3339 timestamp. One with no offset is in UTC.
- A byte-order mark is skipped before the header and just after it. Anywhere else it's part of a cell.
- For ditto marks, a line break is LF or CR LF, and not a lone CR. A mistake that comes before the mark
  is named in its place, and one whose cell is never closed gets "a quote isn't closed".
- Column names ignore case. The catalog's may also be `date`, `lat`, `lon` and `magnitude`.
- In the segments, the changes and the windows, no two columns may have one name, even if they aren't
  used.
- A column that isn't used may be in any encoding, such as Latin-1. A segment's name has to be UTF-8.

**Segments, periods and windows**
- Capitals tell segments' names apart. Spaces around a name don't, nor does how an accent was typed.
- A segment that crosses longitude 180 needs a box on each side.
- A repeated change date counts once. A period that lies outside the covered days isn't shown.
- A window's `km` may have decimals. A larger magnitude may have a smaller window.
- "To within a meter" errs toward near, for aftershocks and for pauses: up to 96 cm beyond `km` is
  within it, and over a meter beyond isn't.

**The report**
- A year is 365.25 days.
- Rates and errors have two decimals, so one event's prints as 0.00 in a period of over 200 years.
- With `--csv`, the summary goes to standard error.
- Two pausing events with one day and magnitude have a row each in `--csv pauses`.
