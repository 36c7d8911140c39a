# Notes

## Rules that must always hold

1. A hold counts only if it's one unbroken stretch inside the band. Two short stretches never add
   up.
2. My batch passes only if it was melted, then cooled, then warmed, in that order.
3. Once the cooling hold is complete, one reading above the ceiling fails my batch, however good
   the rest looks.
4. A long gap is never taken as proof that the temperature stayed put, either inside a band or
   under the ceiling.
5. A batch that did everything my recipe asks is never failed.
6. The report points to the readings responsible, by their lines in my log.
7. Every line below my log's header is blank or is exactly one reading, or else the log is refused.
   No line is skipped, guessed at or hidden inside another, since it may be the one that fails the
   batch.
8. No reading leaves its batch because of capitals, or a control character that isn't a space.
9. No setting on a line of its own is silently ignored, and every beginning that I list before a
   comment counts in full, or else my recipe file is refused.
10. A batch's recipe is never guessed, and never depends on the order of the book. If the log and the
    book don't settle it, nothing is judged.
11. Each batch gets exactly the verdict and findings that its own recipe would give it alone. No
    other recipe's settings touch it.
12. Every batch is shown and counted, unless I ask for a day on which it has no reading, and then it
    never is. It's always judged whole, so one that runs past midnight counts on both days, with the
    same verdict.

## Other rules

These are the ones that neither SPEC.md nor README.md gives.

### Judging and the report

- A hold is complete at the first reading that reaches its time, even if the batch stays in the band
  for longer, so a hold of 0s needs one reading. The next phase's hold can begin at the following
  reading, so no reading counts twice.
- Time in the cool band before the melt hold is complete doesn't count, and doesn't start the ceiling.
- Readings with the same time are taken in the log's order, and add no time to a hold.
- The report lists batches in the order that they first appear, as they were first spelled.
- For a missed hold, the report shows the three longest stretches, or the closest reading if there
  were none. The phases after it aren't judged.
- If a batch had a missed phase's hold, but it began too early, the headline ends "after the melt
  hold" or "after the cool hold", and that hold's first reading is cited as too early. No headline
  blames the order, since every batch cools through the warm band.
- Each run of readings above the ceiling is cited once, by its highest reading. A long gap is cited
  by the reading that ends it. Where readings or stretches tie, the report cites the earliest.
- Control characters in a name or a beginning are shown as �, so none of them can forge a line of the
  report.
- A batch isn't shown for a day that only falls between two of its readings.

### Names

- Batch names, recipes' names, beginnings, the log's recipe cells and that column's heading all
  ignore the same differences. So a column headed `RECİPE` or `recıpe` is the recipe column.
- Beside what README.md lists, they ignore the spaces around them, even at the end of a beginning,
  and characters that can't be seen, such as a byte-order mark. A batch name with nothing to see is
  refused, and such a recipe cell is blank.
- A beginning matches whole letters, so `cafe` doesn't match `café`. An accent on any of `i`, `I`,
  `ı` and `İ` makes the same letter, so `ı` with an acute is `í`. A dot typed straight after one of
  the four is ignored.

### Logs

- Times are kept to the microsecond, and any finer digits are dropped. A temperature with more than
  six decimals is refused, and not rounded, in a recipe too.
- A batch can't mix times that have a UTC offset with times that don't. Without one, the clocks going
  forward make a long gap, and if they go back, the log is refused once a time is out of order.
- An empty line is skipped, and so is a row whose cells are all blank. The header is the first row
  that isn't. Below it, a line with too few or too many cells is refused, even if it has only spaces.
  So is a log with no readings.
- A log with two batch, time or temperature columns is refused. With a book, so is one with two
  recipe columns. Other columns may share a name.
- Lines end with LF or CR LF, and are counted by LF. A CR with no LF after it is refused. A column
  that's ignored may hold any other control character but NUL, and U+2028 or U+2029. None of those
  breaks a line, however an editor shows it.

### Recipes and books

- A recipe file is refused for a CR with no LF after it, a vertical tab, a form feed, U+0085, U+2028
  or U+2029, even in a comment, since an editor may show those as line breaks.
- A recipe is refused if a band is upside down, max-gap is zero, or the ceiling is below the whole
  cool band or the whole warm band. The ceiling may be inside any band, even at either end, and still
  applies.
- A book is refused for a recipe's name that's empty or already taken, and for a beginning that's
  empty or already listed, even by the same recipe. A comma at the end of a `batches` line leaves an
  empty beginning.
- Every recipe in a book is checked, even if no batch uses it, and so is the max-gap above the first
  one. One that lacks a setting is refused by its `recipe` line.

### Which fault is named

- In either file, the first line with a byte that isn't UTF-8 is named ahead of any other fault, even
  one on an earlier line.
- Otherwise a log is refused by its first faulty line. A quoted cell that holds an LF or a CR, or is
  never closed, counts as a fault of the line where it opens. If that line has a NUL too, the NUL is
  named, unless the row is valid CSV.
- A row that names a recipe that isn't in the book is refused with a list of those that are. One that
  names a different recipe from an earlier row of its batch is refused with both lines.
- A batch with no recipe is refused by its first line, but only if every row of the log can be read,
  since any later row could name its recipe. Of several such batches, the first is named.
- With `--day`, any of these is named ahead of a day that has no readings.
