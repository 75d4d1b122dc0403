Counted 48 of 51 events, from 2021-01-01 through 2022-12-31.
Left out: 0 outside those dates, 1 outside the segments, 0 with no depth or magnitude.
Left out on paused days: 2. Aftershocks among those counted: 1.

Cutoffs and slopes, with yearly rates from min_mag
segment  depth_km  from        through     days  events  cutoff  complete     b  b_error  min_mag  independent  rate  rate_error  note
North    all       2021-01-01  2021-12-31   365      14     3.2        14  2.00    0.538      3.4            6  6.00        2.45
North    all       2022-01-01  2022-12-31   355      34     3.0        34  1.87    0.324      3.4            5  5.14        2.30

Each period against the one before, from min_mag
segment  depth_km  before      after       min_mag  n_before  n_after  rate_before  rate_after       p  verdict
North    all       2021-01-01  2022-01-01      3.4         6        5         6.00        5.14  1.0000  no clear change
