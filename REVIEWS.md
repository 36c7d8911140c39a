# Reviews

## 2027-01-06, of commit 9a64385

Two bugs, both in reading a damaged log. I found none in the rules for holds, order, the ceiling or
gaps, in choosing a book's recipe, or in choosing a day's batches.

### What I tried

- 4,000 generated logs against a separate model, with books, interleaved and overnight batches, UTC
  offsets and `--day`. Every verdict, total and exit code agreed, and every citation matched its line.
- 6,000 logs with one small slip, to see that a refusal names the right line. Only bug 2 showed.
- The edges of temperatures, times, hold times and days, and names in several scripts.
- The same rows, log or book twice, a log cut short, a link, a full disk, and the report as a log.
- A million readings in awkward shapes, and a book of 50,000 recipes, each in under 2 s. A season of
  15 million readings took 4 s and 2 GB with `--day`.

The commands below run from the project's top, after `stet build` and
`sed -n 5,8p examples/day.recipes > tmp/one.recipe`.

### Bugs

**1. NUL bytes before a row take it away from its batch, which can then pass though it overheated.**
A power cut can leave such bytes in a file, and the logger then adds its next row after them.

    sed '21s/^/\x00\x00\x00/' examples/season.csv > tmp/nul.csv
    tmp/main --day 2027-01-06 tmp/one.recipe tmp/nul.csv

- Right answer: `FAIL  dark-43` and exit 1, for the 32.9 on line 21, as with a byte-order mark in
  the same place. `cat` shows that line unchanged, and NOTES.md says that names are the same batch
  if they differ only "in characters that can't be seen". Refusing the log by line 21 would also
  keep rules 3 and 7.
- What it did: `PASS  dark-43`, `2 batches on 2027-01-06: 2 passed, 0 failed` and exit 0, with no
  warning. Without `--day`, `dark-43` still passes, and a second batch, `���dark-43`, fails. With the
  bytes on line 9 instead, the good `dark-42` fails.

**2. A line with a byte that isn't UTF-8 is refused without its line number.** This is minor, since
nothing is misjudged. But one `°` saved as Windows-1252 blocks every day of a season's log, and
nothing says where it is.

    sed '11s/$/\xb0/' examples/season.csv > tmp/degree.csv
    tmp/main examples/day.recipes tmp/degree.csv

- Right answer: exit 2, naming line 11, as for a `°` in UTF-8. README.md says that a line that can't
  be understood "stops the check, with its line number".
- What it did: exit 2, with only `this isn't UTF-8 text` after the file's name.

### For the owner to decide

Each of these looks deliberate, or is a known gap. I ran each, and each could hurt.

1. **Should a `#` in a `batches` line begin a comment?** It does, though README.md calls beginnings
   "plain text". With `batches blend #2, dark-milk-` in examples/day.recipes, all that's listed is
   `blend`. So `dark-milk-3`, warmed to 31.7, passes as Dark with exit 0, though it fails as Dark
   milk. Likewise `blend #7` gets the recipe that was meant for `blend #2`.
2. **Should a last line with no line break get a warning, now that the log is read as it grows?**
   With the last 32.9 of examples/season.csv cut to 3, `dark-43` passes, and the 6th exits with 0.
   You accepted this gap before there was `--day`.
3. **Should a reading that no chocolate could have count as under the ceiling?** Some probes log
   -127 when unplugged. A batch with 24 minutes of those after its holds passes, though 24 minutes
   with no readings would fail it.
4. **Should `--day` warn of a stray reading on another day?** If line 21 of examples/season.csv is
   mistyped as `dark-34`, the 6th passes with exit 0, and the overheating only shows on the 7th.
5. **Is an overnight batch to be judged whole?** This is the open question in NOTES.md, and it looks
   like the safer choice. But a lot number that's used again also joins the old batch. With
   `dark-41` renamed `dark-42`, the good batch of the 6th fails, for what happened on the 5th.
6. **Should a recipe column under another heading be noticed?** One headed `recipe name` is ignored.
   A batch then passes under the recipe that its name begins with, though its rows name one that it
   fails.
7. **Should times need a UTC offset?** Without one, an hour's dropout while the clocks go back still
   passes, as README.md warns. The same readings with offsets fail.
