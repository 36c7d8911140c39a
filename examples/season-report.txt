PASS  dark-42
  recipe   Dark (batch name begins with dark-)
  melt     ok      held at 45 to 50 for 1m
      line 9   2027-01-06 09:00  46    hold begins
      line 10  2027-01-06 09:01  47.1  hold is complete
  cool     ok      held at 27 to 28 for 1m
      line 11  2027-01-06 09:02  27.6  hold begins
      line 12  2027-01-06 09:03  27.3  hold is complete
  warm     ok      held at 31 to 32 for 1m
      line 13  2027-01-06 09:04  31.4  hold begins
      line 14  2027-01-06 09:05  31.7  hold is complete
  ceiling  ok      never above 32.5 after the cool hold
      line 14  2027-01-06 09:05  31.7  highest reading

FAIL  dark-43
  recipe   Dark (batch name begins with dark-)
  melt     ok      held at 45 to 50 for 1m
      line 15  2027-01-06 23:54  45.9  hold begins
      line 16  2027-01-06 23:55  46.8  hold is complete
  cool     ok      held at 27 to 28 for 1m
      line 17  2027-01-06 23:56  27.7  hold begins
      line 18  2027-01-06 23:57  27.5  hold is complete
  warm     ok      held at 31 to 32 for 1m
      line 19  2027-01-06 23:58  31.3  hold begins
      line 20  2027-01-06 23:59  31.8  hold is complete
  ceiling  FAILED  above 32.5 after the cool hold, which melts the seed crystals
      line 21  2027-01-07 00:00  32.9  too hot

2 batches of Dark: 1 passed, 1 failed
2 batches on 2027-01-06: 1 passed, 1 failed
