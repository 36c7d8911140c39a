// Lays out the verdicts and their findings for a terminal.
import printf
import time { Date }
import unicode
import ./batches { Batch }
import ./books { Reason }
import ./findings { Citation, degrees, explain }
import ./recipes { Recipe }
import ./verdicts { Verdict }

// `origin` is a recipe_line, or nothing if there's no book.
pub fn batch_section(batch: Batch, recipe: Recipe, verdict: Verdict, origin: Str = "") -> Text {
  word = if verdict.passed() { "PASS" } else { "FAIL" }
  var section = "{word}  {printf.replace_control_chars(batch.name)}\n{origin}"
  for finding in explain(batch, recipe, verdict) {
    section.add(
      "  {finding.subject.pad_end(8)} {finding.status.label.pad_end(7)} {finding.summary}\n"
    )
    table_text = unicode.format_table(finding.citations.map(citation_row), [])
    for row in table_text.lines() { section.add("      {row}\n") }
  }

  section
}

pub fn recipe_line(name: Str, reason: Reason) -> Text {
  why = match reason {
    :named_on(line) => "named on line {line}"
    :begins_with(beginning) => "batch name begins with {printf.replace_control_chars(beginning)}"
  }

  "  recipe   {printf.replace_control_chars(name)} ({why})\n"
}

fn citation_row(citation: Citation) -> List<Text> {
  reading = citation.reading
  ["line {reading.line}", reading.time_text, degrees(reading.temperature), citation.note]
}

// Sums up the batches of one recipe, or all of them if none is named.
pub fn summary(
  batch_count: Size,
  failed_count: Size,
  recipe_name: Str? = none,
  day: Date? = none,
) -> Text {
  noun = if batch_count == 1 { "batch" } else { "batches" }
  of = recipe_name.map(name => " of {printf.replace_control_chars(name)}") else ""
  on = day.map(date => " on {date}") else ""
  "{batch_count} {noun}{of}{on}: {batch_count - failed_count} passed, {failed_count} failed\n"
}
