# Reviews

## 2027-01-06, of commit 9a64385

Two bugs, both in reading a damaged log. I found none in the rules for holds, order, the ceiling or
gaps, in choosing a book's recipe, or in choosing a day's batches.

### What I tried

- 4,000 generated logs against a separate model, with books, interleaved and overnight batches, UTC
  offsets and `--day`. Every verdict, total and exit code agreed, and every citation matched its line.
- 6,000 logs with one small slip, to see that a refusal names the right line. Only bug 2 showed.
- The edges of temperatures, times, hold times and days, and names in several scripts.
- The same rows, log or book twice, a log cut short, a link, a full disk, and the report as a log.
- A million readings in awkward shapes, and a book of 50,000 recipes, each in under 2 s. A season of
  15 million readings took 4 s and 2 GB with `--day`.

The commands below run from the project's top, after `stet build` and
`sed -n 5,8p examples/day.recipes > tmp/one.recipe`.

### Bugs

**1. NUL bytes before a row take it away from its batch, which can then pass though it overheated.**
A power cut can leave such bytes in a file, and the logger then adds its next row after them.

    sed '21s/^/\x00\x00\x00/' examples/season.csv > tmp/nul.csv
    tmp/main --day 2027-01-06 tmp/one.recipe tmp/nul.csv

- Right answer: `FAIL  dark-43` and exit 1, for the 32.9 on line 21, as with a byte-order mark in
  the same place. `cat` shows that line unchanged, and NOTES.md says that names are the same batch
  if they differ only "in characters that can't be seen". Refusing the log by line 21 would also
  keep rules 3 and 7.
- What it did: `PASS  dark-43`, `2 batches on 2027-01-06: 2 passed, 0 failed` and exit 0, with no
  warning. Without `--day`, `dark-43` still passes, and a second batch, `���dark-43`, fails. With the
  bytes on line 9 instead, the good `dark-42` fails.

**2. A line with a byte that isn't UTF-8 is refused without its line number.** This is minor, since
nothing is misjudged. But one `°` saved as Windows-1252 blocks every day of a season's log, and
nothing says where it is.

    sed '11s/$/\xb0/' examples/season.csv > tmp/degree.csv
    tmp/main examples/day.recipes tmp/degree.csv

- Right answer: exit 2, naming line 11, as for a `°` in UTF-8. README.md says that a line that can't
  be understood "stops the check, with its line number".
- What it did: exit 2, with only `this isn't UTF-8 text` after the file's name.

### For the owner to decide

Each of these looks deliberate, or is a known gap. I ran each, and each could hurt.

1. **Should a `#` in a `batches` line begin a comment?** It does, though README.md calls beginnings
   "plain text". With `batches blend #2, dark-milk-` in examples/day.recipes, all that's listed is
   `blend`. So `dark-milk-3`, warmed to 31.7, passes as Dark with exit 0, though it fails as Dark
   milk. Likewise `blend #7` gets the recipe that was meant for `blend #2`.
2. **Should a last line with no line break get a warning, now that the log is read as it grows?**
   With the last 32.9 of examples/season.csv cut to 3, `dark-43` passes, and the 6th exits with 0.
   You accepted this gap before there was `--day`.
3. **Should a reading that no chocolate could have count as under the ceiling?** Some probes log
   -127 when unplugged. A batch with 24 minutes of those after its holds passes, though 24 minutes
   with no readings would fail it.
4. **Should `--day` warn of a stray reading on another day?** If line 21 of examples/season.csv is
   mistyped as `dark-34`, the 6th passes with exit 0, and the overheating only shows on the 7th.
5. **Is an overnight batch to be judged whole?** This is the open question in NOTES.md, and it looks
   like the safer choice. But a lot number that's used again also joins the old batch. With
   `dark-41` renamed `dark-42`, the good batch of the 6th fails, for what happened on the 5th.
6. **Should a recipe column under another heading be noticed?** One headed `recipe name` is ignored.
   A batch then passes under the recipe that its name begins with, though its rows name one that it
   fails.
7. **Should times need a UTC offset?** Without one, an hour's dropout while the clocks go back still
   passes, as README.md warns. The same readings with offsets fail.

## 2027-01-06, a second review, of commit 6825e6b

One more bug, which only touches names in Turkish or Azerbaijani. The code hasn't changed since the
review above, so its two bugs and seven questions are still open.

### What I tried

- 6,000 generated batches against a separate model of the findings: which readings are cited, and
  each stretch's number, length and shortfall. They had overlapping bands, many ties, blank rows,
  mixed line endings, and steps from a microsecond to hours. Everything agreed.
- 3,000 logs with several faults at once, where the first was always named. 5,000 damaged pairs of
  book and log, with no panic, and no report beside a refusal.
- Ways to write a length of time, a time and a temperature that could be misread, such as `2M`,
  `1,5m` and `33C`. Each was read rightly or refused. Names in capitals, and lookalikes.
- Slips on the command line, such as an empty `--day`, slow pipes, and closed standard streams.
- 600 runs while the log was being added to, in whole rows, or replaced. Every report was right.
- A log of 4.4 GB through a pipe, whose last reading was rightly cited. A million readings with 60
  other columns took 509 MB, which is a little over README.md's 400 bytes a reading.

The commands below need the same `stet build` and tmp/one.recipe as those above.

### Bug

**1. A Turkish name in capitals is taken for another name, so an overheated batch can pass.**
`FINDIK` is `fındık` (hazelnut) in capitals, as `BİTTER` is `bitter`. Neither pair is matched.

    sed 's/dark-milk-/dark-fındıklı-/' examples/day.recipes > tmp/nut.recipes
    sed '15,$d; s/dark-42/DARK-FINDIKLI-42/' examples/season.csv > tmp/nut.csv
    tmp/main --day 2027-01-06 tmp/nut.recipes tmp/nut.csv

- Right answer: `FAIL` as Dark milk and exit 1, for the 31.7 on line 14, as when the batch is
  written `dark-fındıklı-42`. README.md says that case is ignored in beginnings.
- What it did: `PASS  DARK-FINDIKLI-42`, as Dark, and exit 0.

The same goes for the rows of one batch:

    sed 's/dark-43/Fındık-43/; 21s/Fındık/FINDIK/' examples/season.csv > tmp/caps.csv
    tmp/main --day 2027-01-06 tmp/one.recipe tmp/caps.csv

- Right answer: `FAIL  Fındık-43` and exit 1, for the 32.9 on line 21, as with `Crème` and `CRÈME`.
  NOTES.md says that names are the same batch "if they differ only in case", with no exception.
- What it did: `PASS  Fındık-43` and exit 0. Without `--day` it still passes, and a second batch,
  `FINDIK-43`, fails.

### For the owner to decide

Each of these looks deliberate, or is a known gap. I ran each, and each could hurt.

1. **Should a ceiling above the whole melt band be refused?** With `ceiling 90.5`, in Fahrenheit,
   and bands in Celsius, every batch of examples/season.csv passes, even with line 21 raised to 48,
   where it has melted again. The opposite mix of units is refused.
2. **Should anything between the holds matter, apart from the ceiling?** NOTES.md says not. So a
   batch passes that was melted on the 2nd, and has no more readings until its cool hold on the
   6th. So does one that reached 95 after its melt hold, or fell to 15 after its cool hold.
3. **Should several readings in one minute, with no seconds, get a warning?** A spreadsheet may drop
   the seconds when it saves a log. Readings in the cool band at just 09:02:50 and 09:03:00 fail a
   hold of 1m. The same log without its seconds passes.
4. **Should a second `--day` be refused?** Only the last counts. With line 21 of examples/season.csv
   removed, `--day 2027-01-05 --day 2027-01-06` exits with 0, though `dark-41` failed on the 5th. So
   does `--day 2027-02-30 --day 2027-01-06`.
5. **Should a missing space be ignored in a name?** README.md says that "spacing" is ignored, but
   it's only the kind and number of spaces. With `dark` listed for Dark and `dark milk` for Dark
   milk, `DarkMilk 42` passes as Dark, though it fails as Dark milk.
6. **Should a header that's repeated lower down be skipped?** A logger may write it again when it
   restarts. That refuses every day of the season, until the line is removed by hand.

## Since those reviews

All three bugs are fixed, and the owner has answered the questions. A `#` in a `batches` line and a
ceiling above the melt band have new rules, which README.md gives. An overnight batch is judged
whole. For the other questions, the program stays as it is.
