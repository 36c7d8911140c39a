PASS  dark-1
  recipe   Dark (batch name begins with dark-)
  melt     ok      held at 45 to 50 for 1m
      line 2  2027-01-06 09:00  46.2  hold begins
      line 3  2027-01-06 09:01  47    hold is complete
  cool     ok      held at 27 to 28 for 1m
      line 4  2027-01-06 09:02  27.5  hold begins
      line 5  2027-01-06 09:03  27.4  hold is complete
  warm     ok      held at 31 to 32 for 1m
      line 6  2027-01-06 09:04  31.2  hold begins
      line 7  2027-01-06 09:05  31.6  hold is complete
  ceiling  ok      never above 32.5 after the cool hold
      line 7  2027-01-06 09:05  31.6  highest reading

PASS  Dark-Milk-3
  recipe   Dark milk (batch name begins with dark-milk-)
  melt     ok      held at 45 to 50 for 1m
      line 8  2027-01-06 10:00  45.8  hold begins
      line 9  2027-01-06 10:01  46.5  hold is complete
  cool     ok      held at 27 to 28 for 1m
      line 10  2027-01-06 10:02  27.6  hold begins
      line 11  2027-01-06 10:03  27.3  hold is complete
  warm     ok      held at 30 to 31 for 1m
      line 12  2027-01-06 10:04  30.4  hold begins
      line 13  2027-01-06 10:05  30.8  hold is complete
  ceiling  ok      never above 31.5 after the cool hold
      line 13  2027-01-06 10:05  30.8  highest reading

PASS  lot 9
  recipe   White (named on line 14)
  melt     ok      held at 40 to 45 for 1m
      line 14  2027-01-06 11:00  42    hold begins
      line 15  2027-01-06 11:01  43.1  hold is complete
  cool     ok      held at 25 to 26 for 1m
      line 16  2027-01-06 11:02  25.6  hold begins
      line 17  2027-01-06 11:03  25.4  hold is complete
  warm     ok      held at 28 to 29 for 1m
      line 18  2027-01-06 11:04  28.3  hold begins
      line 19  2027-01-06 11:05  28.7  hold is complete
  ceiling  ok      never above 29.5 after the cool hold
      line 19  2027-01-06 11:05  28.7  highest reading

FAIL  70% Peru
  recipe   Dark (batch name begins with 70%)
  melt     ok      held at 45 to 50 for 1m
      line 20  2027-01-06 12:00  46    hold begins
      line 21  2027-01-06 12:01  47.3  hold is complete
  cool     ok      held at 27 to 28 for 1m
      line 22  2027-01-06 12:02  27.8  hold begins
      line 23  2027-01-06 12:03  27.5  hold is complete
  warm     ok      held at 31 to 32 for 1m
      line 24  2027-01-06 12:04  31.4  hold begins
      line 25  2027-01-06 12:05  31.9  hold is complete
  ceiling  FAILED  above 32.5 after the cool hold, which melts the seed crystals
      line 26  2027-01-06 12:06  33  too hot

2 batches of Dark: 1 passed, 1 failed
1 batch of Dark milk: 1 passed, 0 failed
1 batch of White: 1 passed, 0 failed
4 batches: 3 passed, 1 failed
