# Notes

## Rules that must always hold

1. A hold counts only if it's one unbroken stretch inside the band. Two short stretches never add
   up.
2. My batch passes only if it was melted, then cooled, then warmed, in that order.
3. Once the cooling hold is complete, one reading above the ceiling fails my batch, however good
   the rest looks.
4. A long gap is never taken as proof that the temperature stayed put, either inside a band or
   under the ceiling.
5. A batch that did everything my recipe asks is never failed.
6. The report points to the readings responsible, by their lines in my log.
7. Every line below my log's header is blank or is exactly one reading, or else the log is refused.
   No line is skipped, guessed at or hidden inside another, since it may be the one that fails the
   batch.
8. No reading leaves its batch because of capitals, or a control character that isn't a space.
9. No setting on a line of its own is silently ignored, and every beginning that I list before a
   comment counts in full, or else my recipe file is refused.
10. A batch's recipe is never guessed, and never depends on the order of the book. If the log and the
    book don't settle it, nothing is judged.
11. Each batch gets exactly the verdict and findings that its own recipe would give it alone. No
    other recipe's settings touch it.
12. Every batch is shown and counted, unless I ask for a day on which it has no reading, and then it
    never is. It's always judged whole, so one that runs past midnight counts on both days, with the
    same verdict.

## Other rules

- A hold is complete at the first reading that reaches its time, even if the batch stays in the band
  for longer. The next phase's hold can begin at the following reading, so no reading counts twice.
- Time in the cool band before the melt hold is complete doesn't count, and doesn't start the ceiling.
- A long gap at any time after the cool hold fails the batch, up to its last reading, even if no
  hold spans the gap.
- A second tempering needs a new batch name. Under the old one, melting it again is an overheating.
- What happens between holds doesn't matter, apart from the ceiling. Nor does cooling off after the
  warm hold.
- Readings with the same time are taken in the log's order, and add no time to a hold.
- Times needn't have a UTC offset, and without one they're taken at face value. If the clocks go
  forward during a batch, that's a long gap, and if they go back, the log is refused once a time is
  out of order. A batch can't mix times that have an offset with times that don't.
- Batch names are the same batch if they differ only in case, in the spaces around them, in the kind
  or number of spaces between their words, or in characters that can't be seen, such as a byte-order
  mark. A name with nothing to see is refused. The report lists batches in the order that they first
  appear, as they were first spelled.
- An accent on any of `i`, `I`, `ı` and `İ` makes the same letter, so `ı` with an acute is `í`, and
  doesn't match a beginning that ends in a plain `ı`. A dot typed straight after one is ignored.
- Times are kept to the microsecond, and any finer digits are dropped.
- A temperature with more than six decimals is refused, and not rounded.
- An empty line in a log is skipped, and so is a row whose cells are all blank. The header is the
  first row that isn't. Below it, a line with too few or too many cells is refused, even if it has
  only spaces. So is a log with no readings.
- A log whose last line has no line break is judged.
- A log with two batch, time or temperature columns is refused. With a book, so is one with
  two recipe columns. Other columns may share a name.
- A log is refused if a quoted cell holds an LF or a CR, in any row or column, even if it's a real
  note. The message names the line where the quote opens, as it does if the quote is never closed.
  If an earlier line has a fault too, that's the one that's named.
- Lines end with LF or CR LF, and are counted by LF. Either file is refused for a CR with no LF after
  it. A recipe is also refused for a vertical tab, a form feed, U+0085, U+2028 or U+2029, even in a
  comment, since an editor may show those as line breaks.
- Only LF and CR break a line of a log. So a cell may hold a vertical tab, a form feed, U+0085,
  U+2028 or U+2029, and what follows it is part of that cell, however an editor shows it.
- A recipe's lines may come in any order, and each only once. It's refused if a band is upside down,
  max-gap is zero, or the ceiling is below the whole cool band, below the whole warm band or above
  the whole melt band. The ceiling may be inside any band, even at either end, and still applies. A
  hold of 0s needs one reading in the band.
- For a missed hold, the report shows the three longest stretches, or the closest reading if there
  were none. The phases after it aren't judged.
- If a batch had a missed phase's hold, but it began too early, the headline ends "after the melt
  hold" or "after the cool hold", and that hold's first reading is cited as too early. No headline
  blames the order, since every batch cools through the warm band.
- Each run of readings above the ceiling is cited once, by its highest reading. A long gap is cited
  by the reading that ends it. Where readings or stretches tie, the report cites the earliest.
- Either file is refused by the first line that has a byte that isn't UTF-8. That's named ahead of
  any other fault in the file, even one on an earlier line.
- A NUL in a log, or a control character in a batch's name, is refused by its line, unless an
  earlier line has a fault too. A column that's ignored may hold any control character but NUL, LF
  and CR.
- Control characters in a recipe's name or a beginning are shown as �, so none of them can forge a
  line of the report. So are those that count as spaces inside a batch's name.
- Recipes' names, beginnings and the log's recipe cells ignore the same differences that batch names
  do. So the beginning `cafe` doesn't match `café`, and a space at the end of a beginning doesn't
  count. A recipe cell with nothing to see is blank.
- The heading of the recipe column ignores those differences too, so a column headed `RECİPE` or
  `recıpe` is the recipe column.
- A book is refused for a recipe's name that's empty or already taken, and for a beginning that's
  empty or already listed, even by the same recipe. A comma at the end of a `batches` line leaves an
  empty beginning.
- Every recipe in a book is checked, even if no batch uses it, and so is the max-gap above the first
  one. Any other setting there is refused. A recipe that lacks a setting is refused by its `recipe`
  line.
- A log is refused for a row that names a recipe that isn't in the book, with a list of those that
  are, and for a row that names a different recipe from an earlier row of its batch, with both lines.
- A batch with no recipe is refused by its first line, but only if every row of the log can be read,
  since any later row could name its recipe. Of several such batches, the first is named.
- With `--day`, a fault on any day still refuses the log, and so does another day's batch that has
  no recipe. Either is named before a day that has no readings.
- A batch isn't shown for a day that only falls between two of its readings.
- If `--day` is given more than once, the last one counts.
