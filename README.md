# temper

Checks a log of thermometer readings against a chocolate tempering recipe. It passes or fails each
batch, and points to the readings responsible.

    stet build
    tmp/main examples/dark.recipe examples/batches.csv

That prints [examples/report.txt](examples/report.txt), where one batch passes and three fail. Part
of it:

    FAIL  two-short-holds
      melt     ok      held at 45 to 50 for 3m
          line 17  2027-01-06 10:00  45.2  hold begins
          line 20  2027-01-06 10:03  47.1  hold is complete
      cool     FAILED  never held at 27 to 28 for 3m without a break
          line 22  2027-01-06 10:05  27.8  stretch 1 of 2 begins
          line 24  2027-01-06 10:07  27.9  stretch 1 of 2 lasts 2m, which is 1m short
          line 25  2027-01-06 10:08  28.4  above the band

Give `-` as the log to read standard input. The exit code is 0 if every batch passes, 1 if any
fails, 2 if the command line or a file can't be used, and 3 if the report couldn't be written.

## The recipe

    # Dark chocolate, in degrees Celsius
    melt 45 to 50 for 3m
    cool 27 to 28 for 3m
    warm 31 to 32 for 2m
    ceiling 32.5
    max-gap 90s  # optional, and 90s if it's left out

Write times as `90s`, `5m` or `1m30s`. Temperatures are plain numbers, in Celsius or Fahrenheit, so
long as the log uses the same.

## The log

    batch,time,temperature
    good,2027-01-06 09:00,41.0
    good,2027-01-06 09:01,45.5

It's a CSV file in UTF-8, with these columns in any order. Other columns are ignored. Batches may be
interleaved, but each one's readings have to be in time order. A time may have seconds, and then a
UTC offset too, as in `2027-01-06T09:00:30+01:00`. A line that can't be understood stops the check,
with its line number, and no batch is judged.

## When a batch passes

- It has a melt hold, then a cool hold, then a warm hold. A hold is a run of readings that are all
  inside the band, edges included, with no long gap, and with at least the hold time between the
  first and the last. A long gap is more than `max-gap` between two readings.
- From the moment that the cool hold is complete until the batch's last reading, no reading is above
  the ceiling, and there's no long gap in which it could have been.

## What's proved, and what's tested

Proved, for every recipe and every batch of readings:

- A batch that passes has three unbroken holds in order, none of which spans a long gap. So it took
  at least as long as the three hold times together.
- In a batch that passes, no reading above the ceiling and no long gap follows a complete cool hold
  that came after the melt hold.
- A batch that has the three holds in order is failed only for such a reading or gap.
- A batch's readings are always in time order.

Only tested: reading the two files, sorting the rows into batches, the report and the lines that it
cites, and the exit codes. The whole command is compared with a model that tries every stretch, and
is run on damaged files and on logs of half a million readings. Indexes and arithmetic that aren't
proved safe are checked as it runs. The log is held in memory, at about 300 bytes a reading.
