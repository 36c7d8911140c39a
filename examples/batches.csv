batch,time,temperature
good,2027-01-06 09:00,41.0
good,2027-01-06 09:01,45.5
good,2027-01-06 09:02,47.2
good,2027-01-06 09:03,48.0
good,2027-01-06 09:04,47.6
good,2027-01-06 09:05,38.4
good,2027-01-06 09:06,31.5
good,2027-01-06 09:07,27.9
good,2027-01-06 09:08,27.5
good,2027-01-06 09:09,27.2
good,2027-01-06 09:10,27.4
good,2027-01-06 09:11,29.8
good,2027-01-06 09:12,31.2
good,2027-01-06 09:13,31.6
good,2027-01-06 09:14,31.8
two-short-holds,2027-01-06 10:00,45.2
two-short-holds,2027-01-06 10:01,46.8
two-short-holds,2027-01-06 10:02,47.5
two-short-holds,2027-01-06 10:03,47.1
two-short-holds,2027-01-06 10:04,35.0
two-short-holds,2027-01-06 10:05,27.8
two-short-holds,2027-01-06 10:06,27.6
two-short-holds,2027-01-06 10:07,27.9
two-short-holds,2027-01-06 10:08,28.4
two-short-holds,2027-01-06 10:09,27.7
two-short-holds,2027-01-06 10:10,27.5
two-short-holds,2027-01-06 10:11,27.8
two-short-holds,2027-01-06 10:12,30.1
two-short-holds,2027-01-06 10:13,31.3
two-short-holds,2027-01-06 10:14,31.5
two-short-holds,2027-01-06 10:15,31.4
overheated,2027-01-06 11:00,45.9
overheated,2027-01-06 11:01,47.0
overheated,2027-01-06 11:02,47.8
overheated,2027-01-06 11:03,47.3
overheated,2027-01-06 11:04,34.2
overheated,2027-01-06 11:05,27.9
overheated,2027-01-06 11:06,27.4
overheated,2027-01-06 11:07,27.3
overheated,2027-01-06 11:08,27.6
overheated,2027-01-06 11:09,30.9
overheated,2027-01-06 11:10,33.1
overheated,2027-01-06 11:11,33.8
overheated,2027-01-06 11:12,31.9
overheated,2027-01-06 11:13,31.5
overheated,2027-01-06 11:14,31.4
logger-dropout,2027-01-06 12:00,46.1
logger-dropout,2027-01-06 12:01,47.4
logger-dropout,2027-01-06 12:02,48.2
logger-dropout,2027-01-06 12:03,47.7
logger-dropout,2027-01-06 12:04,33.6
logger-dropout,2027-01-06 12:05,27.8
logger-dropout,2027-01-06 12:06,27.5
logger-dropout,2027-01-06 12:07,27.3
logger-dropout,2027-01-06 12:08,27.5
logger-dropout,2027-01-06 12:09,31.1
logger-dropout,2027-01-06 12:15,31.4
logger-dropout,2027-01-06 12:16,31.6
logger-dropout,2027-01-06 12:17,31.5
