Counted 12 of 12 events, from 2010-01-01 through 2010-12-31.
Left out: 0 outside those dates, 0 outside the segments, 0 with no depth or magnitude.
Left out on paused days: 0. Aftershocks among those counted: 5.

Cutoffs and slopes, with yearly rates from the highest cutoff of each segment and depth band
segment  depth_km  from        through     days  events  cutoff  complete  b  b_error  min_mag  independent  rate  rate_error  note
Maule    all       2010-01-01  2010-12-31   365      12                                                                        too few events

Each period against the one before, from the higher of their two cutoffs
segment  depth_km  before  after  min_mag  n_before  n_after  rate_before  rate_after  p  verdict
