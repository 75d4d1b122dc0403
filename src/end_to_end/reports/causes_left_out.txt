Counted 4 of 8 events, from 2010-01-01 through 2010-12-31.
Left out: 1 outside those dates, 1 outside the segments, 2 with no depth or magnitude.
No depth or magnitude, by period: 2 from 2010-01-01.
Left out on paused days: 0. Aftershocks among those counted: 3.

Cutoffs and slopes, with yearly rates from the highest cutoff of each segment and depth band
segment  depth_km  from        through     days  events  cutoff  complete  b  b_error  min_mag  independent  rate  rate_error  note
Maule    <70       2010-01-01  2010-12-31   365       3                                                                        too few events
Maule    >=70      2010-01-01  2010-12-31   365       1                                                                        too few events

Each period against the one before, from the higher of their two cutoffs
segment  depth_km  before  after  min_mag  n_before  n_after  rate_before  rate_after  p  verdict
