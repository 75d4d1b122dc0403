time,latitude,longitude,depth,mag
2021-01-11,-33,-71,20,3.0
2021-01-13,-33,-71,20,3.4
2021-01-17,-33,-71,20,3.1
2021-01-19,-33,-71,20,3.6
2021-01-31,-33,-71,20,3.0
2021-02-02,-22.9,-71,20,3.1
2021-02-07,-20.8,-71,20,3.6
2021-02-17,-21.3,-71,20,3.3
2021-02-24,-33,-71,20,3.1
2021-02-24,-33,-71,20,3.3
2021-02-27,-33,-71,20,4.7
2021-02-28,-33,-71,20,5.8
2021-03-07,-33,-71,20,3.9
2021-03-11,-33,-71,20,3.3
2021-03-14,-21.1,-71,20,4.7
2021-03-22,-33,-71,20,3.6
2021-03-24,-33,-71,20,4.3
2021-03-27,-33,-71,20,3.0
2021-04-08,-33,-71,20,3.2
2021-04-17,-33,-71,20,3.2
2021-05-06,-33,-71,20,3.1
2021-05-07,-33,-71,20,3.6
2021-05-08,-33,-71,20,3.0
2021-06-08,-23.2,-71,20,3.8
2021-06-13,-20.9,-71,20,4.0
2021-06-16,-21.4,-71,20,3.4
2021-06-16,-33,-71,20,3.3
2021-06-20,-22.8,-71,20,3.6
2021-06-24,-33,-71,20,3.0
2021-07-01,-33,-71,20,3.5
2021-07-04,-33,-71,20,3.0
2021-07-07,-33,-71,20,3.1
2021-07-17,-33,-71,20,4.0
2021-07-24,-21.4,-71,20,4.0
2021-07-24,-33,-71,20,4.2
2021-07-28,-33,-71,20,3.3
2021-08-11,-22.6,-71,20,3.3
2021-08-18,-23.2,-71,20,3.7
2021-08-21,-33,-71,20,3.4
2021-08-25,-33,-71,20,3.0
2021-08-25,-33,-71,20,3.1
2021-09-03,-33,-71,20,3.2
2021-09-07,-33,-71,20,3.4
2021-09-08,-33,-71,20,4.4
2021-09-13,-33,-71,20,3.7
2021-09-24,-22.7,-71,20,3.1
2021-09-25,-33,-71,20,3.5
2021-10-08,-20.8,-71,20,3.2
2021-10-10,-22.1,-71,20,3.6
2021-10-13,-33,-71,20,3.4
2021-10-14,-23.2,-71,20,3.1
2021-10-15,-33,-71,20,5.2
2021-10-18,-22.8,-71,20,4.0
2021-10-30,-33,-71,20,3.9
2021-11-10,-22,-71,20,3.1
2021-11-12,-33,-71,20,3.1
2021-11-12,-33,-71,20,3.2
2021-11-16,-33,-71,20,3.0
2021-11-24,-20.8,-71,20,3.2
2021-11-30,-33,-71,20,4.2
2021-12-01,-33,-71,20,3.2
2021-12-09,-21.6,-71,20,3.3
2021-12-11,-33,-71,20,3.3
2021-12-17,-22.5,-71,20,3.2
2021-12-28,-33,-71,20,3.5
2022-01-07,-22.1,-71,20,3.7
2022-01-11,-32.8,-71,20,3.5
2022-01-12,-21.9,-71,20,3.1
2022-01-12,-22.9,-71,20,4.1
2022-01-13,-32.6,-71,20,4.1
2022-01-20,-22,-71,20,3.1
2022-01-21,-21.7,-71,20,3.7
2022-01-26,-21.1,-71,20,3.4
2022-01-27,-31.9,-71,20,3.2
2022-01-30,-21.1,-71,20,3.0
2022-02-01,-20.7,-71,20,3.3
2022-02-01,-22,-71,20,3.0
2022-02-06,-21.6,-71,20,3.1
2022-02-07,-23.4,-71,20,3.2
2022-02-09,-33.8,-71,20,3.3
2022-02-14,-31.8,-71,20,3.0
2022-02-16,-22.4,-71,20,3.0
2022-02-18,-32.5,-71,20,3.4
2022-02-23,-33.6,-71,20,3.2
2022-03-01,-23.4,-71,20,3.1
2022-03-02,-21.7,-71,20,3.0
2022-03-02,-32.7,-71,20,3.2
2022-03-04,-33.7,-71,20,3.0
2022-03-04,-34.3,-71,20,3.4
2022-03-09,-21.4,-71,20,4.7
2022-03-14,-32.1,-71,20,3.1
2022-03-23,-21,-71,20,3.0
2022-03-26,-22.2,-71,20,3.0
2022-04-05,-21.3,-71,20,3.0
2022-04-13,-22.7,-71,20,4.7
2022-04-17,-31.8,-71,20,3.1
2022-04-18,-32.3,-71,20,3.6
2022-04-19,-32.4,-71,20,4.7
2022-04-25,-21.6,-71,20,3.1
2022-04-29,-34,-71,20,3.1
2022-05-03,-21.2,-71,20,3.2
2022-05-13,-21.4,-71,20,3.2
2022-05-14,-23.3,-71,20,3.6
2022-05-18,-33,-71,20,3.3
2022-05-26,-34.4,-71,20,3.2
2022-05-28,-21.5,-71,20,3.2
2022-05-29,-32.4,-71,20,3.9
2022-06-01,-33.3,-71,20,3.1
2022-06-06,-31.7,-71,20,3.0
2022-06-09,-21,-71,20,3.7
2022-06-21,-21.3,-71,20,3.4
2022-06-21,-23,-71,20,3.3
2022-06-21,-32.6,-71,20,3.3
2022-06-25,-21.9,-71,20,3.0
2022-06-26,-33.3,-71,20,3.0
2022-06-29,-22.2,-71,20,3.1
2022-07-02,-34,-71,20,3.0
2022-07-03,-31.6,-71,20,3.2
2022-07-10,-33.6,-71,20,3.0
2022-07-13,-21.4,-71,20,3.0
2022-07-18,-21.3,-71,20,3.1
2022-07-29,-20.8,-71,20,3.5
2022-08-01,-23.4,-71,20,3.1
2022-08-02,-31.8,-71,20,3.1
2022-08-03,-31.7,-71,20,3.7
2022-08-07,-32.4,-71,20,3.3
2022-08-11,-33.2,-71,20,3.8
2022-08-15,-21.5,-71,20,3.5
2022-08-17,-21.9,-71,20,3.0
2022-08-20,-34.3,-71,20,3.0
2022-08-21,-33.6,-71,20,3.6
2022-08-23,-21.3,-71,20,3.1
2022-08-26,-34.1,-71,20,3.0
2022-08-29,-21,-71,20,3.1
2022-08-29,-32.2,-71,20,5.2
2022-09-02,-32.3,-71,20,3.4
2022-09-03,-22.9,-71,20,3.6
2022-09-03,-33.4,-71,20,3.1
2022-09-04,-22.4,-71,20,3.1
2022-09-07,-20.8,-71,20,3.6
2022-09-09,-33.9,-71,20,3.0
2022-09-18,-20.7,-71,20,3.7
2022-09-23,-31.6,-71,20,3.0
2022-09-24,-32.5,-71,20,3.2
2022-09-26,-32.8,-71,20,3.1
2022-10-01,-21.7,-71,20,5.6
2022-10-06,-22.7,-71,20,3.7
2022-10-07,-34.1,-71,20,3.5
2022-10-15,-21.4,-71,20,3.1
2022-10-19,-23,-71,20,3.0
2022-10-20,-33.4,-71,20,3.0
2022-10-22,-23.1,-71,20,3.1
2022-10-22,-34.2,-71,20,3.2
2022-10-27,-32.3,-71,20,3.0
2022-10-30,-20.7,-71,20,3.4
2022-11-01,-22.9,-71,20,3.0
2022-11-02,-33.7,-71,20,3.2
2022-11-06,-21.2,-71,20,3.8
2022-11-11,-34.3,-71,20,3.4
2022-11-14,-23.2,-71,20,3.0
2022-11-21,-20.9,-71,20,3.5
2022-11-22,-22.9,-71,20,3.1
2022-11-23,-33,-71,20,4.3
2022-11-25,-33.4,-71,20,3.5
2022-11-28,-34.4,-71,20,3.1
2022-11-29,-22.4,-71,20,3.3
2022-11-30,-23.3,-71,20,3.1
2022-12-03,-22.7,-71,20,3.3
2022-12-06,-21.4,-71,20,3.2
2022-12-11,-21.8,-71,20,3.0
2022-12-11,-22.9,-71,20,3.4
2022-12-11,-32,-71,20,3.3
2022-12-15,-31.5,-71,20,3.0
2022-12-15,-33.6,-71,20,3.5
2022-12-17,-31.8,-71,20,4.0
2022-12-17,-33.3,-71,20,3.3
2022-12-24,-31.7,-71,20,3.0
2022-12-25,-20.5,-71,20,3.0
2022-12-26,-21.8,-71,20,3.5
2022-12-28,-33,-71,20,3.1
