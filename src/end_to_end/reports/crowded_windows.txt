Counted 160 of 160 events, from 2021-01-01 through 2022-12-31.
Left out: 0 outside those dates, 0 outside the segments, 0 with no depth or magnitude.
Left out on paused days: 0. Aftershocks among those counted: 132.

Cutoffs and slopes, with yearly rates from the highest cutoff of each segment and depth band
segment  depth_km  from        through     days  events  cutoff  complete     b  b_error  min_mag  independent   rate  rate_error  note
North    all       2021-01-01  2021-12-31   365      40     3.1        33  1.15    0.201      3.1           21  21.01        4.59
North    all       2022-01-01  2022-12-31   365     120     3.0       120  0.91    0.083      3.1            6   6.00        2.45

Each period against the one before, from the higher of their two cutoffs
segment  depth_km  before      after       min_mag  n_before  n_after  rate_before  rate_after       p  verdict
North    all       2021-01-01  2022-01-01      3.1        21        6        21.01        6.00  0.0059  depends on aftershocks
