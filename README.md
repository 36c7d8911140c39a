# temper

Chocolate is tempered by melting it, cooling it until seed crystals form, and warming it slightly
for pouring. This command checks a log of thermometer readings against your recipe for that. It
passes or fails each batch, and points to the readings responsible.

## A first check

The recipe in examples/dark.recipe gives each phase a band and a time to hold there, and a ceiling
above which the seed crystals melt:

    # Dark chocolate, in degrees Celsius
    melt 45 to 50 for 3m
    cool 27 to 28 for 3m
    warm 31 to 32 for 2m
    ceiling 32.5
    max-gap 90s  # optional, and 90s if it's left out

The log in examples/one-batch.csv has a reading each minute, and begins like this:

    batch,time,temperature
    lot 7,2027-01-06 09:00,45.5
    lot 7,2027-01-06 09:01,47.2

From the project's top, build the program, and give it the recipe and the log:

    stet build
    tmp/main examples/dark.recipe examples/one-batch.csv

It reports that the batch had all three holds, but got too hot on line 10 of the log:

    FAIL  lot 7
      melt     ok      held at 45 to 50 for 3m
          line 2  2027-01-06 09:00  45.5  hold begins
          line 5  2027-01-06 09:03  47.6  hold is complete
      cool     ok      held at 27 to 28 for 3m
          line 6  2027-01-06 09:04  27.9  hold begins
          line 9  2027-01-06 09:07  27.4  hold is complete
      warm     ok      held at 31 to 32 for 2m
          line 11  2027-01-06 09:09  31.9  hold begins
          line 13  2027-01-06 09:11  31.4  hold is complete
      ceiling  FAILED  above 32.5 after the cool hold, which melts the seed crystals
          line 10  2027-01-06 09:08  33.1  too hot

    1 batch: 0 passed, 1 failed

With examples/batches.csv as the log, it prints [examples/report.txt](examples/report.txt), where
one batch passes and three fail in different ways. Give `-` as the log to read standard input.

The exit code is 0 if every batch passes, 1 if any fails, 2 if the command line or a file can't be
used, and 3 if the report couldn't be written.

## When a batch passes

A **hold** is a run of readings that are all inside a band, edges included, with no long gap, and
with at least the hold time between the first and the last. A **long gap** is more than `max-gap`
between two readings. A batch passes if both of these are true:

1. It has a melt hold, then a cool hold, then a warm hold.
2. From the moment that the cool hold is complete until the batch's last reading, no reading is above
   the ceiling, and there's no long gap in which one could have been.

## How a bad batch can still pass

- **An unplugged probe can look fine.** Some probes then log -127, which counts as under the ceiling.
- **Nothing but the ceiling limits what happens between holds.** A batch may scorch or wait for days
  before its cool hold, and may go cold after it.
- **A ceiling inside the melt band, or at its top, lets a batch melt again and pass.**
- **A mistyped name makes another batch,** so an overheating on that row is missed by its own.
  `--day` doesn't show the other batch if it's on another day.
- **Only a column headed `recipe` names a recipe.** One headed `recipe name` is ignored, and each
  batch's recipe is then chosen by how its name begins.
- **A time with no seconds is taken at face value.** If a spreadsheet drops the seconds, readings at
  09:02:50 and 09:03:00 become a whole minute apart.
- **A log that was cut off in its last number can't be detected.** The last line needn't end with a
  line break, so a final 35 that was cut to 3 is read as 3.
- **Without UTC offsets, a dropout while the clocks go back can go unseen.** If the logger is off
  for the hour that's repeated, its times show no gap.

## Writing a recipe

Write each setting once, on a line of its own, in any order. A `#` begins a comment. Write times as
`90s`, `5m` or `1m30s`. Temperatures are plain numbers, in Celsius or Fahrenheit, so long as the log
uses the same. A ceiling above the top of the melt band is refused, since a slip such as `325` for
`32.5` would switch it off.

## Writing a log

The log is a CSV file in UTF-8, with batch, time and temperature columns in any order. Other columns
are ignored, apart from `recipe` if you use a book. A cell may be quoted, but has to stay on one
line. Batches may be interleaved, but each one's readings have to be in time order. A time may have
seconds, and then a UTC offset too, as in `2027-01-06T09:00:30+01:00`.

A line that can't be understood stops the check, with its line number, and no batch is judged. That
includes a header that's repeated lower down, as a logger may write when it restarts. A power cut
can leave stray bytes where rows were lost, so a log is also refused for a NUL anywhere, or for any
other control character in a batch's name. Tab, vertical tab, form feed and U+0085 count as spaces.

All the rows with one name are one batch, however far apart they are. So a lot number that's used
again joins the old batch, and a second tempering needs a new name.

Names ignore case, and the kind and number of spaces between words. A missing space still counts, so
`DarkMilk` isn't `Dark Milk`. So that Turkish capitals match too, `i`, `I`, `ı` and `İ` count as one
letter. `FINDIK` is then `fındık`, but `kır` and `kir` are one name as well. Other accents count.

The whole log is held in memory. With few columns, that takes 100 to 400 bytes a reading. Wider logs
take more, and one with 60 other columns took 509.

## A book of recipes

For a day of several chocolates, the recipe file may be a book:

    tmp/main examples/day.recipes examples/day.csv

That prints [examples/day-report.txt](examples/day-report.txt), which says which recipe each batch
got and why. It also sums up each recipe that was used, in the book's order. The book begins like
this:

    max-gap 2m  # for each recipe that has none of its own

    recipe Dark
    batches dark-, 70%
    melt 45 to 50 for 1m
    cool 27 to 28 for 1m
    warm 31 to 32 for 1m
    ceiling 32.5

    recipe Dark milk
    batches dark-milk-
    melt 45 to 50 for 1m
    cool 27 to 28 for 1m
    warm 30 to 31 for 1m
    ceiling 31.5
    max-gap 90s

Each recipe runs from its `recipe` line to the next, and only `max-gap` may stand above the first.
A recipe may have one `batches` line, which lists beginnings of batch names between commas. They're
plain text, with no wildcards. Beginnings and recipes' names ignore the same differences that batch
names do.

Each batch's recipe is chosen like this:

1. If the log has a `recipe` column, any one row can name the recipe for its whole batch. A blank
   cell says nothing, and the rest have to agree, and name a recipe that's in the book.
2. Otherwise the batch gets the recipe with the longest beginning that its name has. So
   `Dark-Milk-3` is Dark milk.
3. Otherwise the log is refused and nothing is judged, even if the book has only one recipe.

On a `recipe` or `batches` line, what a `#` means depends on what comes straight after it:

- Before a digit from 0 to 9, it's part of the name or beginning, as in `batches blend #2, dark-`.
- Before white space or the line's end, it begins a comment, which may hold any other `#`.
- Before anything else, as in `#old`, it could be either, so the book is refused.

A file with no `recipe` line is a single recipe, which covers every batch. A `batches` line in it is
refused, and any `recipe` column in the log is ignored.

## One day of a growing log

To check only the batches that have a reading on one day, give that day:

    tmp/main --day 2027-01-06 examples/day.recipes examples/season.csv

That prints [examples/season-report.txt](examples/season-report.txt). It works with a single recipe
too. If you give `--day` more than once, the last one counts.

- A reading's day is the date that's written in its time cell, whatever UTC offset follows it.
- Any other batch is left out of the report, the totals and the exit code, and a recipe that only
  such batches use gets no total. Line numbers are still those of the whole log.
- A batch that runs past midnight is judged whole, and counts on both days. So the example's
  `dark-43` fails on the 6th for overheating just after midnight.
- The exit code is 2, with no report, if the day has no readings, doesn't exist or isn't written as
  YYYY-MM-DD. Whatever refuses a log or a recipe still does, whichever day the fault is on.

## What's proved

What's proved holds for every input, in any run that finishes. `stet prove` checks it.

- **The verdict follows the rules.** A batch that passes has three unbroken holds in order, and no
  reading above the ceiling or long gap from the end of its cool hold on. A batch that has the three
  holds is failed only for such a reading or gap.
- **The findings point to the right readings.** A phase is ok exactly when its hold was found, and
  then it cites that hold's two ends. Each long gap that fails a batch is cited, and so is at least
  one reading if it overheated. A pass has only findings that are ok, and a failure has one that
  failed, with a reading to point to.
- **No reading is lost.** In a log that's accepted, each row that isn't blank reaches its own batch
  exactly once, with the time and temperature from its own cells, and each batch's readings are in
  time order. No cell hides a line break or a NUL, and no batch's name has a control character that
  isn't a space.
- **A batch gets the right recipe.** A book's recipe is chosen by the three steps above, whatever
  order the book is in, and no other recipe touches the batch's verdict or findings.
- **A day has the right batches.** With `--day`, exactly the batches that have a reading on the day
  are kept for judging, each with all of its readings. Without it, every batch is kept.
- **A recipe that's accepted makes sense.** No band is upside down, and the ceiling isn't below the
  whole cool or warm band, or above the melt band. So no batch passes that got hotter than its melt
  band after its cool hold.

## What's only tested

The rest is tried on examples and on generated inputs, by `stet test --scripts`.

- **All that's printed is only tested,** including each PASS or FAIL, the totals, which near misses
  are shown, and that every batch appears. So are the exit code, and that the command joins the
  proved steps correctly. Whole reports are compared with those of a slow, plain model.
- **What the text of a log means is only tested.** That covers line numbers, times, which day a
  reading is on, which names are the same, and that each row is one line of the file. Generated logs
  are read back and compared, reading by reading.
- **That a recipe or a book is read as it's written is only tested,** including where its comments
  begin. Generated recipes and books are read back in the same way.
- **That a good file is accepted, and a bad one refused by the right line, is only tested.** Bad
  rows, stray quotes and damaged bytes are put all through sample files.

The scripts in test/ run the built program on this page's examples, and on logs of half a million
readings. Each module's tests are beside it in src/, and those of the whole command are in
src/main.tests and src/command/, by subject. The slow model is src/model.tests.
[NOTES.md](NOTES.md) has the rules that must always hold, and the finer ones that this page leaves
out.
