batch,time,temperature
dark-41,2027-01-05 09:00,46.2
dark-41,2027-01-05 09:01,47.0
dark-41,2027-01-05 09:02,27.5
dark-41,2027-01-05 09:03,27.4
dark-41,2027-01-05 09:04,31.2
dark-41,2027-01-05 09:05,31.6
dark-41,2027-01-05 09:06,33.1
dark-42,2027-01-06 09:00,46.0
dark-42,2027-01-06 09:01,47.1
dark-42,2027-01-06 09:02,27.6
dark-42,2027-01-06 09:03,27.3
dark-42,2027-01-06 09:04,31.4
dark-42,2027-01-06 09:05,31.7
dark-43,2027-01-06 23:54,45.9
dark-43,2027-01-06 23:55,46.8
dark-43,2027-01-06 23:56,27.7
dark-43,2027-01-06 23:57,27.5
dark-43,2027-01-06 23:58,31.3
dark-43,2027-01-06 23:59,31.8
dark-43,2027-01-07 00:00,32.9
