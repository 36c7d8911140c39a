batch,time,temperature
lot 7,2027-01-06 09:00,45.5
lot 7,2027-01-06 09:01,47.2
lot 7,2027-01-06 09:02,48.0
lot 7,2027-01-06 09:03,47.6
lot 7,2027-01-06 09:04,27.9
lot 7,2027-01-06 09:05,27.5
lot 7,2027-01-06 09:06,27.2
lot 7,2027-01-06 09:07,27.4
lot 7,2027-01-06 09:08,33.1
lot 7,2027-01-06 09:09,31.9
lot 7,2027-01-06 09:10,31.6
lot 7,2027-01-06 09:11,31.4
