Counted 130 of 130 events, from 2021-01-01 through 2022-12-31.
Left out: 0 outside those dates, 0 outside the segments, 0 with no depth or magnitude.

Cutoffs and slopes, with yearly rates from min_mag
segment  depth_km  from        through     events  cutoff  complete     b  b_error  min_mag   rate  rate_error  note
North    all       2021-01-01  2021-12-31      14     3.2        14  2.00    0.538      3.2  14.01        3.74
North    all       2022-01-01  2022-12-31      34     3.0        34  2.03    0.352      3.2  14.01        3.74
South    all       2021-01-01  2021-12-31      12     3.0        12  2.04    0.595      3.2   5.00        2.24
South    all       2022-01-01  2022-12-31      70     3.0        70  2.01    0.242      3.2  28.02        5.30

Each period against the one before, from min_mag
segment  depth_km  before      after       min_mag  n_before  n_after  rate_before  rate_after       p  verdict
North    all       2021-01-01  2022-01-01      3.2        14       14        14.01       14.01  1.0000  no clear change
South    all       2021-01-01  2022-01-01      3.2         5       28         5.00       28.02  0.0001  rose
