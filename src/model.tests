// The report that the rules ask for, worked out the slow way, by trying every span of readings. It
// shares only plain records with the program, and has to stay that way.
import printf
import ./batches { Reading }
import ./recipes { Phase, Recipe, Temperature }

// A row of the log.
pub data Row { name: Text, reading: Reading, recipe_cell: Text = "" }

// A recipe in a book, and its lines there.
pub data Listed { name: Text, beginnings: List<Text>, recipe: Recipe, text: Text }

pub type Recipes = single(Recipe) | book(List<Listed>)

pub type Answer =
  | report(lines: List<Text>, exit_code: Int)
  | bad_row(line: Int, words: Text)  // The log is refused by this line, with these words.
  | empty_day(Text)

data Run { first: Int, last: Int }

// Leaves out blank lines and the padding of columns, which the examples in report.tests cover.
pub fn without_layout(report: Str) -> List<Text> {
  report.lines().filter(line => not line.is_empty()).map(line => line.words().list().join(" "))
}

// What the whole command answers. A batch is shown if any of its times has the day written in it.
pub fn model_answer(rows: [Row], recipes: Recipes, day: Str?) -> Answer {
  if recipes is :book(_) and first_disagreement(rows) is some(refusal) { return refusal }

  var lines = List<Text>(), outcomes = List<(Text, Bool)>()
  for name in batch_names(rows) {
    own = rows.filter(row => row.name.equals_no_case_ascii(name))
    (listed, why) = choose(own, recipes) else return :bad_row(own[0].reading.line, name)
    readings = own.map(row => row.reading)
    if day is some(date) and not readings.any(reading => reading.time_text.contains(date)) {
      continue
    }

    var section = model_section(printf.replace_control_chars(name), readings, listed.recipe)
    if recipes is :book(_) { section.insert(1, "recipe {listed.name} ({why})") }
    lines.append(section)
    outcomes.push((listed.name, model_passes(readings, listed.recipe)))
  }

  if day is some(date) and outcomes.is_empty() { return :empty_day(date) }
  if recipes is :book(book) {
    for listed in book {
      own = outcomes.filter(outcome => outcome.0 == listed.name).map(outcome => outcome.1)
      if not own.is_empty() { lines.push(total(own, " of {listed.name}")) }
    }
  }

  passes = outcomes.map(outcome => outcome.1)
  lines.push(total(passes, day.map(date => " on {date}") else ""))
  :report(lines, if passes.all(pass => pass) { 0 } else { 1 })
}

fn batch_names(rows: [Row]) -> List<Text> {
  var names = List<Text>()
  for row in rows {
    if not names.any(name => name.equals_no_case_ascii(row.name)) { names.push(row.name) }
  }

  names
}

// Refuses the first row that names a different recipe from an earlier row of its batch.
fn first_disagreement(rows: [Row]) -> Answer? {
  naming = rows.filter(row => row.recipe_cell != "")
  for row in naming {
    first = naming.filter(other => other.name.equals_no_case_ascii(row.name))[0]
    if not first.recipe_cell.equals_no_case_ascii(row.recipe_cell) {
      return :bad_row(row.reading.line, "on line {first.reading.line}\n")
    }
  }

  none
}

// A batch's recipe, and why. In a book, that's the first that its rows name, or else the one with
// the longest beginning that its name has.
fn choose(rows: [Row], recipes: Recipes) -> (Listed, Text)? {
  book = match recipes {
    :single(recipe) => return (Listed { name: "", beginnings: [], recipe, text: "" }, "")
    :book(pages) => pages
  }

  if rows.first_where(row => row.recipe_cell != "") is some(row) {
    listed = try book.first_where(page => page.name.equals_no_case_ascii(row.recipe_cell))
    return (listed, "named on line {row.reading.line}")
  }

  name = letters(rows[0].name)
  matches = book
    .flat_map(page => page.beginnings.map(beginning => (page, beginning)))
    .filter(((_, beginning)) => name.starts_with(letters(beginning)))
  (listed, longest) = try matches.max_by(((_, beginning)) => beginning.size)
  (listed, "batch name begins with {longest}")
}

fn letters(name: Str) -> Text { name.replace("ı", "i").replace("İ", "i").lower_ascii() }

fn total(passes: [Bool], label: Str) -> Text {
  batches = passes.size.with_noun("batch", "batches")
  "{batches}{label}: {passes.count(pass => pass)} passed, {passes.count(pass => not pass)} failed"
}

fn model_passes(readings: [Reading], recipe: Recipe) -> Bool {
  melts = holds(readings, recipe.melt, recipe.max_gap)
  cools = following(melts, holds(readings, recipe.cool, recipe.max_gap))
  warms = following(cools, holds(readings, recipe.warm, recipe.max_gap))
  not warms.is_empty() and cools.all(cool => {
    readings[cool.last..].all(reading => reading.temperature <= recipe.ceiling)
      and long_gaps(readings, recipe.max_gap).all(after => after <= cool.last)
  })
}

pub fn model_section(name: Str, readings: [Reading], recipe: Recipe) -> List<Text> {
  var lines: List<Text> = ["{if model_passes(readings, recipe) { "PASS" } else { "FAIL" }} {name}"]
  melt = add_phase(edit lines, "melt", readings, recipe.melt, recipe.max_gap, 0) else {
    lines.push("cool - counts only after a complete melt hold")
    return lines + never_cooled
  }

  cool = add_phase(edit lines, "cool", readings, recipe.cool, recipe.max_gap, melt.last + 1)
    else return lines + never_cooled
  _ = add_phase(edit lines, "warm", readings, recipe.warm, recipe.max_gap, cool.last + 1)
  lines + ceiling_lines(readings[cool.last..], recipe)
}

const never_cooled: List<Text> = [
  "warm - counts only after a complete cool hold",
  "ceiling - counts only after a complete cool hold",
]

fn runs_where(size: Int, accepts: fn(Run) -> Bool) -> List<Run> {
  var runs = List<Run>()
  for last in 0..size {
    for first in 0..=last {
      if accepts(Run { first, last }) { runs.push(Run { first, last }) }
    }
  }

  runs
}

fn outermost(runs: [Run]) -> List<Run> {
  runs.filter(run => runs.count(other => other.first <= run.first and run.last <= other.last) == 1)
}

fn following(earlier: [Run], runs: [Run]) -> List<Run> {
  runs.filter(run => earlier.any(previous => previous.last < run.first))
}

// Lists the position of the reading after each long gap.
fn long_gaps(readings: [Reading], max_gap: Duration) -> List<Int> {
  var gaps = List<Int>()
  for i in 1..readings.size {
    if readings[i - 1].at + max_gap < readings[i].at { gaps.push(i) }
  }

  gaps
}

fn unbroken_runs(readings: [Reading], phase: Phase, max_gap: Duration) -> List<Run> {
  runs_where(readings.size, run => {
    inside = readings[run.first..=run.last]
    inside.all(reading => phase.low <= reading.temperature <= phase.high)
      and long_gaps(inside, max_gap).is_empty()
  })
}

// They're listed in the order in which they end, and then in which they begin.
fn holds(readings: [Reading], phase: Phase, max_gap: Duration) -> List<Run> {
  unbroken_runs(readings, phase, max_gap).filter(run => lasted(readings, run) >= phase.hold)
}

fn lasted(readings: [Reading], run: Run) -> Duration {
  readings[run.last].at - readings[run.first].at
}

// Returns the phase's hold, if it has one from position `start` on.
fn add_phase(
  edit lines: List<Text>,
  name: Str,
  readings: [Reading],
  phase: Phase,
  max_gap: Duration,
  start: Int,
) -> Run? {
  goal = "held at {number(phase.low)} to {number(phase.high)} for {written(phase.hold)}"
  found = holds(readings, phase, max_gap)
  if found.first_where(run => run.first >= start) is some(hold) {
    lines.push("{name} ok {goal}")
    lines.push(cite(readings[hold.first], "hold begins"))
    lines.push(cite(readings[hold.last], "hold is complete"))
    return hold
  }

  if found.first() is some(early) {
    previous = if name == "cool" { "melt" } else { "cool" }
    lines.push("{name} FAILED never {goal} without a break after the {previous} hold")
    note = "too early: the previous hold is only complete at line {readings[start - 1].line}"
    lines.push(cite(readings[early.first], note))
  } else {
    lines.push("{name} FAILED never {goal} without a break")
  }

  if start == readings.size {
    lines.push(cite(readings[start - 1], "the batch's readings end here"))
  } else {
    lines.append(near_misses(readings[start..], phase, max_gap))
  }

  none
}

fn near_misses(readings: [Reading], phase: Phase, max_gap: Duration) -> List<Text> {
  found = outermost(unbroken_runs(readings, phase, max_gap))
  if found.is_empty() {
    closest = readings.sorted_by(reading => {
      temperature = reading.temperature
      if temperature < phase.low { phase.low - temperature } else { temperature - phase.high }
    })[0]

    return [cite(closest, "closest reading, still {side(closest, phase)}")]
  }

  var lines = List<Text>()
  for index, run in found {
    length = lasted(readings, run)
    better_count = found[..index].count(other => lasted(readings, other) >= length)
      + found[index + 1..].count(other => lasted(readings, other) > length)
    if better_count >= 3 { continue }

    label = "stretch {index + 1} of {found.size}"
    if run.first != run.last { lines.push(cite(readings[run.first], "{label} begins")) }
    note = "{label} lasts {written(length)}, which is {written(phase.hold - length)} short"
    after = run.last + 1
    if after == readings.size {
      lines.push(cite(readings[run.last], "{note}, and the readings end"))
    } else if long_gaps(readings, max_gap).has(after) {
      lines.append([cite(readings[run.last], note), cite_gap(readings, after, max_gap)])
    } else {
      cause = cite(readings[after], side(readings[after], phase))
      lines.append([cite(readings[run.last], note), cause])
    }
  }

  lines
}

fn ceiling_lines(readings: [Reading], recipe: Recipe) -> List<Text> {
  var lines = List<Text>()
  above = "above {number(recipe.ceiling)}"
  overheatings = outermost(runs_where(readings.size, run => {
    readings[run.first..=run.last].all(reading => reading.temperature > recipe.ceiling)
  }))

  if not overheatings.is_empty() {
    lines.push("ceiling FAILED {above} after the cool hold, which melts the seed crystals")
  }

  for run in overheatings {
    hot = readings[run.first..=run.last]
    extent = "from line {hot[0].line} to line {hot[hot.size - 1].line}"
    note: Text = if hot.size == 1 { "too hot" } else { "highest of {hot.size} too hot, {extent}" }
    lines.push(cite(highest(hot), note))
  }

  gaps = long_gaps(readings, recipe.max_gap)
  if not gaps.is_empty() {
    lines.push("ceiling FAILED could have gone {above} during a long gap")
  }

  for after in gaps { lines.push(cite_gap(readings, after, recipe.max_gap)) }

  if not lines.is_empty() { return lines }
  ["ceiling ok never {above} after the cool hold", cite(highest(readings), "highest reading")]
}

fn highest(readings: [Reading]) -> Reading {
  readings.filter(reading => readings.all(other => other.temperature <= reading.temperature))[0]
}

fn side(reading: Reading, phase: Phase) -> Text {
  if reading.temperature < phase.low { "below the band" } else { "above the band" }
}

fn cite(reading: Reading, note: Str) -> Text {
  "line {reading.line} {reading.time_text} {number(reading.temperature)} {note}"
}

fn cite_gap(readings: [Reading], after: Int, max_gap: Duration) -> Text {
  before = readings[after - 1]
  gap = written(readings[after].at - before.at)
  cite(readings[after], "gap of {gap} since line {before.line} (max-gap is {written(max_gap)})")
}

fn number(temperature: Temperature) -> Text { temperature.text().without_trailing_zeros() }

// The model is only given whole seconds.
fn written(duration: Duration) -> Text {
  seconds = duration.seconds()
  parts = [(seconds / 3600, "h"), (seconds / 60 % 60, "m"), (seconds % 60, "s")]
  if seconds == 0 { return "0s" }
  parts.filter(part => part.0 > 0).map(part => "{part.0}{part.1}").join("")
}
