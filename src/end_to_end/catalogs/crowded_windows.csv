time,latitude,longitude,depth,mag
2021-01-04,-22,-71,20,3.6
2021-01-05,-22,-71,20,3.2
2021-01-09,-22,-71,20,3.7
2021-01-14,-22,-71,20,3.0
2021-01-16,-22,-71,20,3.2
2021-02-10,-22,-71,20,3.1
2021-02-25,-22,-71,20,4.0
2021-03-13,-22,-71,20,3.0
2021-03-21,-22,-71,20,3.2
2021-04-01,-22,-71,20,3.8
2021-04-22,-22,-71,20,3.2
2021-04-28,-22,-71,20,3.6
2021-05-26,-22,-71,20,3.1
2021-05-26,-22,-71,20,3.4
2021-06-01,-22,-71,20,3.1
2021-06-07,-22,-71,20,3.3
2021-06-29,-22,-71,20,3.2
2021-07-30,-22,-71,20,3.5
2021-08-10,-22,-71,20,3.5
2021-08-12,-22,-71,20,3.6
2021-09-04,-22,-71,20,3.0
2021-09-15,-22,-71,20,3.3
2021-09-16,-22,-71,20,3.1
2021-09-30,-22,-71,20,3.1
2021-10-02,-22,-71,20,3.4
2021-11-03,-22,-71,20,3.1
2021-11-14,-22,-71,20,3.1
2021-11-15,-22,-71,20,3.4
2021-11-17,-22,-71,20,4.1
2021-11-18,-22,-71,20,3.0
2021-11-21,-22,-71,20,3.4
2021-11-22,-22,-71,20,3.0
2021-11-22,-22,-71,20,3.7
2021-12-08,-22,-71,20,3.0
2021-12-12,-22,-71,20,3.0
2021-12-13,-22,-71,20,3.9
2021-12-15,-22,-71,20,3.2
2021-12-21,-22,-71,20,3.1
2021-12-28,-22,-71,20,3.1
2021-12-30,-22,-71,20,4.9
2022-01-02,-22,-71,20,4.6
2022-01-04,-22,-71,20,3.4
2022-01-07,-22,-71,20,3.1
2022-01-07,-22,-71,20,3.2
2022-01-10,-22,-71,20,3.9
2022-01-11,-22,-71,20,3.0
2022-01-11,-22,-71,20,3.5
2022-01-12,-22,-71,20,3.1
2022-01-12,-22,-71,20,3.2
2022-01-16,-22,-71,20,3.2
2022-01-21,-22,-71,20,3.4
2022-01-26,-22,-71,20,3.3
2022-01-29,-22,-71,20,4.5
2022-01-30,-22,-71,20,3.4
2022-02-02,-22,-71,20,4.4
2022-02-04,-22,-71,20,3.3
2022-02-07,-22,-71,20,3.6
2022-02-16,-22,-71,20,3.1
2022-02-16,-22,-71,20,3.3
2022-02-19,-22,-71,20,4.5
2022-02-20,-22,-71,20,3.1
2022-02-22,-22,-71,20,3.4
2022-03-01,-22,-71,20,3.1
2022-03-05,-22,-71,20,3.1
2022-03-06,-22,-71,20,3.0
2022-03-08,-22,-71,20,3.2
2022-03-12,-22,-71,20,3.3
2022-03-18,-22,-71,20,4.4
2022-03-20,-22,-71,20,3.0
2022-03-21,-22,-71,20,3.0
2022-03-21,-22,-71,20,3.1
2022-03-26,-22,-71,20,3.3
2022-03-31,-22,-71,20,3.0
2022-04-03,-22,-71,20,3.2
2022-04-05,-22,-71,20,3.3
2022-04-07,-22,-71,20,4.0
2022-04-15,-22,-71,20,3.0
2022-04-21,-22,-71,20,3.6
2022-04-22,-22,-71,20,3.9
2022-04-24,-22,-71,20,3.3
2022-04-29,-22,-71,20,3.5
2022-04-30,-22,-71,20,3.0
2022-05-09,-22,-71,20,4.9
2022-05-18,-22,-71,20,3.2
2022-05-24,-22,-71,20,3.3
2022-05-29,-22,-71,20,4.1
2022-05-30,-22,-71,20,3.3
2022-06-05,-22,-71,20,3.0
2022-06-06,-22,-71,20,3.0
2022-06-08,-22,-71,20,3.1
2022-06-08,-22,-71,20,3.2
2022-06-11,-22,-71,20,3.0
2022-06-12,-22,-71,20,3.4
2022-06-15,-22,-71,20,3.1
2022-06-17,-22,-71,20,3.4
2022-06-18,-22,-71,20,3.7
2022-06-21,-22,-71,20,3.0
2022-06-22,-22,-71,20,3.8
2022-06-23,-22,-71,20,3.1
2022-06-23,-22,-71,20,3.5
2022-06-24,-22,-71,20,3.5
2022-06-25,-22,-71,20,3.3
2022-07-02,-22,-71,20,4.5
2022-07-03,-22,-71,20,3.2
2022-07-03,-22,-71,20,3.5
2022-07-05,-22,-71,20,3.6
2022-07-09,-22,-71,20,4.1
2022-07-13,-22,-71,20,3.0
2022-07-13,-22,-71,20,3.3
2022-07-17,-22,-71,20,3.1
2022-07-18,-22,-71,20,3.9
2022-07-21,-22,-71,20,3.0
2022-07-26,-22,-71,20,3.0
2022-07-29,-22,-71,20,3.0
2022-07-29,-22,-71,20,4.0
2022-08-03,-22,-71,20,3.3
2022-08-06,-22,-71,20,3.0
2022-08-06,-22,-71,20,3.2
2022-08-12,-22,-71,20,3.4
2022-08-15,-22,-71,20,3.0
2022-08-17,-22,-71,20,4.2
2022-08-18,-22,-71,20,3.3
2022-08-19,-22,-71,20,3.6
2022-08-21,-22,-71,20,4.0
2022-08-25,-22,-71,20,3.1
2022-08-25,-22,-71,20,3.6
2022-09-07,-22,-71,20,3.8
2022-09-10,-22,-71,20,3.1
2022-09-15,-22,-71,20,3.1
2022-09-16,-22,-71,20,3.1
2022-09-23,-22,-71,20,3.2
2022-09-30,-22,-71,20,3.1
2022-10-06,-22,-71,20,3.5
2022-10-06,-22,-71,20,4.5
2022-10-08,-22,-71,20,3.3
2022-10-15,-22,-71,20,3.0
2022-10-17,-22,-71,20,3.2
2022-10-24,-22,-71,20,5.7
2022-10-26,-22,-71,20,3.1
2022-10-26,-22,-71,20,3.2
2022-10-28,-22,-71,20,3.0
2022-11-03,-22,-71,20,3.1
2022-11-05,-22,-71,20,3.1
2022-11-06,-22,-71,20,3.8
2022-11-12,-22,-71,20,4.6
2022-11-14,-22,-71,20,3.6
2022-11-17,-22,-71,20,3.2
2022-11-24,-22,-71,20,3.0
2022-11-29,-22,-71,20,3.0
2022-11-29,-22,-71,20,3.1
2022-12-05,-22,-71,20,4.0
2022-12-06,-22,-71,20,3.1
2022-12-06,-22,-71,20,3.4
2022-12-08,-22,-71,20,3.6
2022-12-10,-22,-71,20,3.4
2022-12-17,-22,-71,20,3.5
2022-12-18,-22,-71,20,3.0
2022-12-23,-22,-71,20,3.3
2022-12-29,-22,-71,20,3.0
2022-12-29,-22,-71,20,4.0
