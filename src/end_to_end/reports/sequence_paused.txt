Counted 80 of 109 events, from 2009-01-01 through 2010-12-31.
Left out: 0 outside those dates, 0 outside the segments, 0 with no depth or magnitude.
Left out on paused days: 29. Aftershocks among those counted: 27.

Cutoffs and slopes, with yearly rates from the highest cutoff of each segment and depth band
segment  depth_km  from        through     days  events  cutoff  complete     b  b_error  min_mag  independent   rate  rate_error  note
Maule    all       2009-01-01  2009-12-31   365      27     3.0        27  1.25    0.241      3.0           27  27.02        5.20
Maule    all       2010-01-01  2010-12-31   335      53     3.0        53  1.13    0.156      3.0           26  28.35        5.56

Each period against the one before, from the higher of their two cutoffs
segment  depth_km  before      after       min_mag  n_before  n_after  rate_before  rate_after       p  verdict
Maule    all       2009-01-01  2010-01-01      3.0        27       26        27.02       28.35  0.9687  no clear change
