Counted 3310 of 3313 events, from 2000-01-01 through 2007-12-31.
Left out: 1 outside those dates, 1 outside the segments, 1 with no depth or magnitude.
No depth or magnitude, by period: 1 from 2000-01-01, 0 from 2004-01-01.

Cutoffs and slopes, with yearly rates from the highest cutoff of each segment and depth band
segment  depth_km  from        through     events  cutoff  complete     b  b_error  min_mag   rate  rate_error  note
North    all       2000-01-01  2003-12-31     100     4.2        63  1.00    0.126      4.2  15.75        1.98
North    all       2004-01-01  2007-12-31    1000     3.2       631  1.00    0.040      4.2  15.75        1.98
Center   all       2000-01-01  2003-12-31     100     4.2        63  1.00    0.126      4.2  15.75        1.98
Center   all       2004-01-01  2007-12-31    2000     3.2      1262  1.00    0.028      4.2  31.50        2.81
South    all       2000-01-01  2003-12-31      10                                                               too few events
South    all       2004-01-01  2007-12-31     100     3.2        63  1.00    0.126      3.2  15.75        1.98

Each period against the one before, from the higher of their two cutoffs
segment  depth_km  before      after       min_mag  n_before  n_after  rate_before  rate_after       p  verdict
North    all       2000-01-01  2004-01-01      4.2        63       63        15.75       15.75  1.0000  no clear change
Center   all       2000-01-01  2004-01-01      4.2        63      126        15.75       31.50  0.0000  rose
South    all       2000-01-01  2004-01-01                                                               not compared
