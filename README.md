# temper

Checks a log of thermometer readings against a chocolate tempering recipe, or a book of them. It
passes or fails each batch, and points to the readings responsible.

    stet build
    tmp/main examples/dark.recipe examples/batches.csv

That prints [examples/report.txt](examples/report.txt), where one batch passes and three fail. Part
of it:

    FAIL  two-short-holds
      melt     ok      held at 45 to 50 for 3m
          line 17  2027-01-06 10:00  45.2  hold begins
          line 20  2027-01-06 10:03  47.1  hold is complete
      cool     FAILED  never held at 27 to 28 for 3m without a break
          line 22  2027-01-06 10:05  27.8  stretch 1 of 2 begins
          line 24  2027-01-06 10:07  27.9  stretch 1 of 2 lasts 2m, which is 1m short
          line 25  2027-01-06 10:08  28.4  above the band

Give `-` as the log to read standard input. The exit code is 0 if every batch passes, 1 if any
fails, 2 if the command line or a file can't be used, and 3 if the report couldn't be written.

## The recipe

    # Dark chocolate, in degrees Celsius
    melt 45 to 50 for 3m
    cool 27 to 28 for 3m
    warm 31 to 32 for 2m
    ceiling 32.5
    max-gap 90s  # optional, and 90s if it's left out

Write times as `90s`, `5m` or `1m30s`. Temperatures are plain numbers, in Celsius or Fahrenheit, so
long as the log uses the same. A ceiling above the top of the melt band is refused, since a slip
such as `325` for `32.5` would switch it off.

## The log

    batch,time,temperature
    good,2027-01-06 09:00,41.0
    good,2027-01-06 09:01,45.5

It's a CSV file in UTF-8, with these columns in any order. Other columns are ignored, apart from
`recipe` if you use a book. A cell may be quoted, but has to stay on one line. Batches may be
interleaved, but each one's readings have to be in time order. A time may have seconds, and then a
UTC offset too, as in `2027-01-06T09:00:30+01:00`. A line that can't be understood stops the check,
with its line number, and no batch is judged.

Case is ignored in batch names, recipes' names and beginnings. So that Turkish capitals match too,
`i`, `I`, `ı` and `İ` count as one letter. `FINDIK` is then `fındık`, but `kır` and `kir` are one
name as well. Other accents still count.

A power cut can leave stray bytes where rows were lost. So a log is refused for a NUL anywhere, or
for any other control character in a batch's name. Tab, vertical tab, form feed and U+0085 count as
spaces.

Two faults in a log can let a bad batch pass:

- **A log that was cut off in its last number can't be detected.** The last line needn't end with a
  line break, so a final 35 that was cut to 3 is read as 3.
- **Without UTC offsets, a dropout while the clocks go back can go unseen.** If the logger is off
  for the hour that's repeated, its times show no gap.

## A book of recipes

For a day of several chocolates, the recipe file may be a book:

    tmp/main examples/day.recipes examples/day.csv

That prints [examples/day-report.txt](examples/day-report.txt). The book begins:

    max-gap 2m  # for each recipe that has none of its own

    recipe Dark
    batches dark-, 70%
    melt 45 to 50 for 1m
    cool 27 to 28 for 1m
    warm 31 to 32 for 1m
    ceiling 32.5

    recipe Dark milk
    batches dark-milk-
    melt 45 to 50 for 1m
    cool 27 to 28 for 1m
    warm 30 to 31 for 1m
    ceiling 31.5
    max-gap 90s

Each recipe runs from its `recipe` line to the next, and only `max-gap` may stand above the first.
A recipe may have one `batches` line, which lists beginnings of batch names between commas. They're
plain text, with no wildcards. Case and spacing are ignored in them, and in recipes' names, as they
are in batch names.

On a `recipe` or `batches` line, what a `#` means depends on what comes straight after it:

- **A digit, 0 to 9:** it's part of the name or beginning, as in `batches blend #2, dark-milk-`.
- **White space or the line's end:** it begins a comment, which may hold any other `#`.
- **Anything else,** as in `#old`: it could be either, so the book is refused.

On any other line, every `#` begins a comment.

Each batch's recipe is chosen like this:

1. If the log has a `recipe` column, any one row can name the recipe for its whole batch. A blank
   cell says nothing, and the rest have to agree, and name a recipe that's in the book.
2. Otherwise the batch gets the recipe with the longest beginning that its name has. So
   `Dark-Milk-3` is Dark milk.
3. Otherwise the log is refused and nothing is judged, even if the book has only one recipe.

The report says which recipe each batch got and why, and sums up each recipe that was used, in the
book's order. Without its findings, the example's is:

    PASS  dark-1
      recipe   Dark (batch name begins with dark-)
    PASS  Dark-Milk-3
      recipe   Dark milk (batch name begins with dark-milk-)
    PASS  lot 9
      recipe   White (named on line 14)
    FAIL  70% Peru
      recipe   Dark (batch name begins with 70%)
    2 batches of Dark: 1 passed, 1 failed
    1 batch of Dark milk: 1 passed, 0 failed
    1 batch of White: 1 passed, 0 failed
    4 batches: 3 passed, 1 failed

**A file with no `recipe` line** is a single recipe, and works exactly as it did before there were
books. It covers every batch, its report has none of these lines, a `batches` line in it is refused,
and any `recipe` column in the log is ignored.

## One day of a growing log

    tmp/main --day 2027-01-06 examples/day.recipes examples/season.csv

That checks only the batches that have a reading on that day, and prints
[examples/season-report.txt](examples/season-report.txt). It works with a single recipe too, and
with `-` as the log. Without most of its findings, the example's report is:

    PASS  dark-42
    FAIL  dark-43
          line 21  2027-01-07 00:00  32.9  too hot
    2 batches of Dark: 1 passed, 1 failed
    2 batches on 2027-01-06: 1 passed, 1 failed

- A reading's day is the date that's written in its time cell, whatever UTC offset follows it.
- Any other batch is left out of the report, the totals and the exit code, and a recipe that only
  such batches use gets no total. Line numbers are still those of the whole log.
- **A batch that runs past midnight is judged whole,** and counts on both days. So `dark-43` fails
  on the 6th for overheating just after midnight.
- The exit code is 2, with no report, if the day has no readings, doesn't exist or isn't written as
  YYYY-MM-DD. Whatever refuses a log or a recipe still does, whichever day the fault is on.

## When a batch passes

- It has a melt hold, then a cool hold, then a warm hold. A hold is a run of readings that are all
  inside the band, edges included, with no long gap, and with at least the hold time between the
  first and the last. A long gap is more than `max-gap` between two readings.
- From the moment that the cool hold is complete until the batch's last reading, no reading is above
  the ceiling, and there's no long gap in which it could have been.

## What's proved, and what's tested

### Proved

The proofs cover reading a log, choosing recipes and a day's batches, and judging each batch.
**What's printed is only tested,** including each PASS or FAIL, the totals, and that every batch
that was judged appears. So are the exit code, and that the command joins the proved steps correctly.

Of any log that's accepted:

- Each row reaches its own batch exactly once, in the log's order, with the time and temperature
  from its own cells. A batch has no other readings, and only a row of blank cells is skipped.
  Which names count as the same batch is only tested.
- It has just one batch, time and temperature column, and each row below the header has as many
  cells as the header.
- No cell holds an LF, a CR or a NUL, even in the header or a blank row.
- No row's batch name holds a control character that isn't a space.
- A batch's readings are in time order.

With a book:

- A log that's accepted has at most one recipe column. A batch takes its recipe from the first of
  its own rows that names one. That recipe is in the book, and no row of the batch names another.
- Any other batch gets the recipe with the longest beginning that its name has. If its name has
  none of them, the log is refused. No other batch is refused for having no recipe.
- The order of the book's recipes doesn't change which one a batch gets.
- No recipe's name and no beginning is empty, and no two recipes share one.
- A batch is judged by its own readings and the recipe chosen for it, and by nothing else.

That the book's file is read into the right recipes, settings and beginnings is only tested.

With `--day`:

- A batch with no reading on the day is never shown.
- Exactly the batches that have one are kept for judging, in their order, each with all of its
  readings. If there are none, there's no report. Without the option, every batch is kept.

Which day a reading is on is only tested.

Of any batch, under any recipe:

- A batch that passes has three unbroken holds in order, none of which spans a long gap. So it took
  at least as long as the three hold times together.
- In a batch that passes, no reading above the ceiling and no long gap follows a complete cool hold
  that came after the melt hold.
- A batch that has the three holds in order is failed only for such a reading or gap.
- A phase is missed only if it has no hold that follows the earlier phases' holds. Otherwise the
  first such hold is the one that counts.
- From the end of the cool hold on, every reading above the ceiling and every long gap counts
  against the batch, once each. No others do.
- For a missed hold, the search for near misses finds every unbroken stretch in the band after the
  previous hold, whole and once. The report shows at most three.

Of a batch's findings, which its melt, cool, warm and ceiling lines are printed from:

- A phase is ok exactly when its hold was found, and then cites that hold's first and last readings.
- Each long gap that counts against the batch is cited. So is at least one reading of a batch that
  overheated, and only readings that count against it are cited as too hot.
- A pass has only findings that are ok. A failure has one that failed, with a reading to point to.

The step that writes the report answers "all passed" exactly when every batch that it was given
passes. Turning that answer into the exit code is only tested.

A recipe that's accepted, alone or in a book, has no band upside down, no negative hold time, a
max-gap above zero, and a ceiling that isn't below the whole cool band or the whole warm band, or
above the top of the melt band. So no batch passes that got hotter than its melt band after its cool
hold.

### Only tested

| Where the proofs stop | What tests it |
|-|-|
| Each reading's line number, what a time's text means, which names are the same, the order of the batches, and that a good log is accepted | Generated logs are read back and compared, reading by reading |
| That capitals never make another name, and that other accents do | Each character that has a case is tried in the other, by the usual rules and Turkish ones, and each `i` under pairs of accents |
| That a bad line is refused by its number | Bad rows and NULs are put anywhere in generated logs, and each control character anywhere in a name. A log with one damaged byte has to be refused, or judged with every line counted |
| That the first line with a byte that isn't UTF-8 is named | Each kind of bad byte is put in generated text, which is read as a log and as a recipe file |
| That each row is one line of the file, since the proof takes the rows as the CSV library finds them, and that an open quote is refused by its own line | Two quotes are put at every pair of places in a log, and in generated rows that have other slips too. A line break is put in any cell of any kind of row |
| That a recipe's numbers are the ones in its file, that a comment hides no line, and that a good recipe is accepted | Generated recipes are read back. Each line is ended with every kind of line break |
| That each recipe in a book has the settings and beginnings of its own lines, or else the shared max-gap, and that a bad book is refused by the right line | Generated books are read back, and each fault is put in a sample book |
| That a name or a list of beginnings counts in full up to its comment, or the book is refused | Names and lists are generated with every kind of `#` and comment, and read back. Each character up to U+3001, which takes in all white space, is tried after a `#` |
| That reordering a book's file changes nothing but the order of the totals, that a log is refused by the right line if a recipe isn't settled, and the report's recipe lines and totals | Generated mixed days go through the whole command, under books in several orders, and are compared with a slow model |
| Which day a reading is on, a day's totals, and that a bad day or a fault on another day is refused | Each form of time is tried at both ends of a day, and so are bad days and faults. Each day of generated logs, with overnight batches and UTC offsets, is compared with a slow model |
| That some batch could pass a recipe that's accepted | Recipes with their bands and ceiling in every order are tried on batches |
| Which near misses are shown, that each overheating is cited by its highest reading, the rest of the ceiling's finding, that every batch is printed, and all of the printed words and numbers | Every line of the report is compared with a slow model (src/model.tests), under generated recipes, and on every short ending of each phase |
| That the command joins the proved steps correctly, and its exit code | The same comparison, through the whole command, and scripts that run the built program |

Indexes and arithmetic that aren't proved safe are checked as the program runs, and the proofs are
about runs that finish. The scripts include logs of half a million readings. The log is held in
memory, at 100 to 400 bytes a reading.
