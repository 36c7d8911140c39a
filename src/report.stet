// Lays out the verdicts and their findings for a terminal.
import printf
import time { Date }
import unicode
import ./batches { Batch }
import ./books { Reason }
import ./findings { Citation, degrees, explain }
import ./recipes { Recipe }
import ./verdicts { Verdict }

// Which of a book's recipes a batch got, and why.
pub data Origin { recipe_name: Str, reason: read Reason }

pub data Tally { passed: Size = 0, failed: Size = 0 }

// The batches that a total sums up.
pub type Scope = whole_log | day(Date) | recipe(Str)

pub fn Tally.count(edit self, verdict: Verdict) {
  if verdict.passed() { @passed += 1 } else { @failed += 1 }
}

pub fn Tally.batch_count(self) -> Int { @passed + @failed }

// A batch has no origin under a single recipe.
pub fn batch_section(
  batch: Batch,
  recipe: Recipe,
  verdict: Verdict,
  origin: Origin? = none,
) -> Text {
  word = if verdict.passed() { "PASS" } else { "FAIL" }
  var section = "{word}  {printf.replace_control_chars(batch.name)}\n"
  if origin is some(chosen) { section.add(recipe_line(chosen)) }
  for finding in explain(batch, recipe, verdict) {
    section.add(
      "  {finding.subject.pad_end(8)} {finding.status.label.pad_end(7)} {finding.summary}\n"
    )
    table_text = unicode.format_table(finding.citations.map(citation_row), [])
    for row in table_text.lines() { section.add("      {row}\n") }
  }

  section
}

fn recipe_line(origin: Origin) -> Text {
  why = match origin.reason {
    :named_on(line) => "named on line {line}"
    :begins_with(beginning) => "batch name begins with {printf.replace_control_chars(beginning)}"
  }

  "  recipe   {printf.replace_control_chars(origin.recipe_name)} ({why})\n"
}

fn citation_row(citation: Citation) -> List<Text> {
  reading = citation.reading
  ["line {reading.line}", reading.time_text, degrees(reading.temperature), citation.note]
}

pub fn total_line(tally: Tally, scope: Scope) -> Text {
  noun = if tally.batch_count() == 1 { "batch" } else { "batches" }
  label: Text = match scope {
    :whole_log => ""
    :day(day) => " on {day}"
    :recipe(name) => " of {printf.replace_control_chars(name)}"
  }

  "{tally.batch_count()} {noun}{label}: {tally.passed} passed, {tally.failed} failed\n"
}
