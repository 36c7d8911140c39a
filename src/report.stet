// Lays out the verdicts and their findings for a terminal.
import printf
import unicode
import ./batches { Batch }
import ./findings { Citation, degrees, explain }
import ./recipes { Recipe }
import ./verdicts { Verdict }

pub fn batch_section(batch: Batch, recipe: Recipe, verdict: Verdict) -> Text {
  word = if verdict.passed() { "PASS" } else { "FAIL" }
  var section = "{word}  {printf.replace_control_chars(batch.name)}\n"
  for finding in explain(batch, recipe, verdict) {
    section.add(
      "  {finding.subject.pad_end(8)} {finding.status.label.pad_end(7)} {finding.summary}\n"
    )
    table_text = unicode.format_table(finding.citations.map(citation_row), [])
    for row in table_text.lines() { section.add("      {row}\n") }
  }

  section
}

fn citation_row(citation: Citation) -> List<Text> {
  reading = citation.reading
  ["line {reading.line}", reading.time_text, degrees(reading.temperature), citation.note]
}

pub fn summary(batch_count: Size, failed_count: Size) -> Text {
  noun = if batch_count == 1 { "batch" } else { "batches" }
  "{batch_count} {noun}: {batch_count - failed_count} passed, {failed_count} failed\n"
}
