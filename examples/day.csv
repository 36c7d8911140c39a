batch,time,temperature,recipe
dark-1,2027-01-06 09:00,46.2,
dark-1,2027-01-06 09:01,47.0,
dark-1,2027-01-06 09:02,27.5,
dark-1,2027-01-06 09:03,27.4,
dark-1,2027-01-06 09:04,31.2,
dark-1,2027-01-06 09:05,31.6,
Dark-Milk-3,2027-01-06 10:00,45.8,
Dark-Milk-3,2027-01-06 10:01,46.5,
Dark-Milk-3,2027-01-06 10:02,27.6,
Dark-Milk-3,2027-01-06 10:03,27.3,
Dark-Milk-3,2027-01-06 10:04,30.4,
Dark-Milk-3,2027-01-06 10:05,30.8,
lot 9,2027-01-06 11:00,42.0,white
lot 9,2027-01-06 11:01,43.1,
lot 9,2027-01-06 11:02,25.6,
lot 9,2027-01-06 11:03,25.4,
lot 9,2027-01-06 11:04,28.3,
lot 9,2027-01-06 11:05,28.7,
70% Peru,2027-01-06 12:00,46.0,
70% Peru,2027-01-06 12:01,47.3,
70% Peru,2027-01-06 12:02,27.8,
70% Peru,2027-01-06 12:03,27.5,
70% Peru,2027-01-06 12:04,31.4,
70% Peru,2027-01-06 12:05,31.9,
70% Peru,2027-01-06 12:06,33.0,
