Counted 48 of 48 events, from 2021-01-01 through 2022-12-31.
Left out: 0 outside those dates, 0 outside the segments, 0 with no depth or magnitude.

Cutoffs and slopes, with yearly rates from min_mag
segment  depth_km  from        through     events  cutoff  complete     b  b_error  min_mag  rate  rate_error  note
North    all       2021-01-01  2021-12-31      14     3.2        14  2.00    0.538      6.0  0.00        1.00
North    all       2022-01-01  2022-12-31      34     3.0        34  2.03    0.352      6.0  0.00        1.00

Each period against the one before, from min_mag
segment  depth_km  before      after       min_mag  n_before  n_after  rate_before  rate_after       p  verdict
North    all       2021-01-01  2022-01-01      6.0         0        0         0.00        0.00  1.0000  no clear change
