Counted 5 of 7 events, from 2000-01-05 through 2000-12-05.
Left out: 0 outside those dates, 1 outside the segments, 1 with no depth or magnitude.
No depth or magnitude, by period: 0 from 2000-01-05, 0 from 2000-05-01, 1 from 2000-09-01.

Cutoffs and slopes, with yearly rates from the highest cutoff of each segment and depth band
segment  depth_km  from        through     events  cutoff  complete  b  b_error  min_mag  rate  rate_error  note
Maule    all       2000-01-05  2000-04-30       3                                                           too few events
Maule    all       2000-05-01  2000-08-31       1                                                           too few events
Maule    all       2000-09-01  2000-12-05       1                                                           too few events

Each period against the one before, from the higher of their two cutoffs
segment  depth_km  before      after       min_mag  n_before  n_after  rate_before  rate_after  p  verdict
Maule    all       2000-01-05  2000-05-01                                                          not compared
Maule    all       2000-05-01  2000-09-01                                                          not compared
