PASS  good
  melt     ok      held at 45 to 50 for 3m
      line 3  2027-01-06 09:01  45.5  hold begins
      line 6  2027-01-06 09:04  47.6  hold is complete
  cool     ok      held at 27 to 28 for 3m
      line 9   2027-01-06 09:07  27.9  hold begins
      line 12  2027-01-06 09:10  27.4  hold is complete
  warm     ok      held at 31 to 32 for 2m
      line 14  2027-01-06 09:12  31.2  hold begins
      line 16  2027-01-06 09:14  31.8  hold is complete
  ceiling  ok      never above 32.5 after the cool hold
      line 16  2027-01-06 09:14  31.8  highest reading

FAIL  two-short-holds
  melt     ok      held at 45 to 50 for 3m
      line 17  2027-01-06 10:00  45.2  hold begins
      line 20  2027-01-06 10:03  47.1  hold is complete
  cool     FAILED  never held at 27 to 28 for 3m without a break
      line 22  2027-01-06 10:05  27.8  stretch 1 of 2 begins
      line 24  2027-01-06 10:07  27.9  stretch 1 of 2 lasts 2m, which is 1m short
      line 25  2027-01-06 10:08  28.4  above the band
      line 26  2027-01-06 10:09  27.7  stretch 2 of 2 begins
      line 28  2027-01-06 10:11  27.8  stretch 2 of 2 lasts 2m, which is 1m short
      line 29  2027-01-06 10:12  30.1  above the band
  warm     -       counts only after a complete cool hold
  ceiling  -       counts only after a complete cool hold

FAIL  overheated
  melt     ok      held at 45 to 50 for 3m
      line 33  2027-01-06 11:00  45.9  hold begins
      line 36  2027-01-06 11:03  47.3  hold is complete
  cool     ok      held at 27 to 28 for 3m
      line 38  2027-01-06 11:05  27.9  hold begins
      line 41  2027-01-06 11:08  27.6  hold is complete
  warm     ok      held at 31 to 32 for 2m
      line 45  2027-01-06 11:12  31.9  hold begins
      line 47  2027-01-06 11:14  31.4  hold is complete
  ceiling  FAILED  above 32.5 after the cool hold, which melts the seed crystals
      line 44  2027-01-06 11:11  33.8  highest of 2 too hot, from line 43 to line 44

FAIL  logger-dropout
  melt     ok      held at 45 to 50 for 3m
      line 48  2027-01-06 12:00  46.1  hold begins
      line 51  2027-01-06 12:03  47.7  hold is complete
  cool     ok      held at 27 to 28 for 3m
      line 53  2027-01-06 12:05  27.8  hold begins
      line 56  2027-01-06 12:08  27.5  hold is complete
  warm     ok      held at 31 to 32 for 2m
      line 58  2027-01-06 12:15  31.4  hold begins
      line 60  2027-01-06 12:17  31.5  hold is complete
  ceiling  FAILED  could have gone above 32.5 during a long gap
      line 58  2027-01-06 12:15  31.4  gap of 6m since line 57 (max-gap is 1m30s)

4 batches: 1 passed, 3 failed
