Counted 240 of 240 events, from 2021-01-01 through 2022-12-31.
Left out: 0 outside those dates, 0 outside the segments, 0 with no depth or magnitude.

Cutoffs and slopes, with yearly rates from the highest cutoff of each segment and depth band
segment  depth_km  from        through     events  cutoff  complete     b  b_error  min_mag   rate  rate_error  note
North    all       2021-01-01  2021-12-31      40     3.0        40  0.61    0.097      3.0  40.03        6.33
North    all       2022-01-01  2022-12-31      80     3.0        80  1.21    0.136      3.0  80.05        8.95
South    all       2021-01-01  2021-12-31      80     3.0        80  1.13    0.127      3.0  80.05        8.95
South    all       2022-01-01  2022-12-31      40     3.0        40  0.58    0.092      3.0  40.03        6.33

Each period against the one before, from the higher of their two cutoffs
segment  depth_km  before      after       min_mag  n_before  n_after  rate_before  rate_after       p  verdict
North    all       2021-01-01  2022-01-01      3.0        40       80        40.03       80.05  0.0003  depends on small events
South    all       2021-01-01  2022-01-01      3.0        80       40        80.05       40.03  0.0003  depends on small events
