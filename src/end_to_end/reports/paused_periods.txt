Counted 4 of 11 events, from 2010-01-01 through 2010-12-31.
Left out: 2 outside those dates, 1 outside the segments, 1 with no depth or magnitude.
No depth or magnitude, by period: 0 from 2010-01-01, 1 from 2010-04-01, 0 from 2010-06-01.
Left out on paused days: 3. Aftershocks among those counted: 1.

Cutoffs and slopes, with yearly rates from the highest cutoff of each segment and depth band
segment  depth_km  from        through     days  events  cutoff  complete  b  b_error  min_mag  independent  rate  rate_error  note
Maule    all       2010-01-01  2010-03-31    58       2                                                                        too few events
Maule    all       2010-04-01  2010-05-31     0       0                                                                        all days paused
Maule    all       2010-06-01  2010-12-31   195       0                                                                        too few events
Illapel  all       2010-01-01  2010-03-31    61       1                                                                        too few events
Illapel  all       2010-04-01  2010-05-31     0       0                                                                        all days paused
Illapel  all       2010-06-01  2010-12-31   195       1                                                                        too few events
Fiji     all       2010-01-01  2010-03-31    90       0                                                                        too few events
Fiji     all       2010-04-01  2010-05-31    61       0                                                                        too few events
Fiji     all       2010-06-01  2010-12-31   184       0                                                                        too few events

Each period against the one before, from the higher of their two cutoffs
segment  depth_km  before      after       min_mag  n_before  n_after  rate_before  rate_after  p  verdict
Maule    all       2010-01-01  2010-04-01                                                          not compared
Maule    all       2010-04-01  2010-06-01                                                          not compared
Illapel  all       2010-01-01  2010-04-01                                                          not compared
Illapel  all       2010-04-01  2010-06-01                                                          not compared
Fiji     all       2010-01-01  2010-04-01                                                          not compared
Fiji     all       2010-04-01  2010-06-01                                                          not compared
