import ./model { model_section, without_layout }
import ./samples { batch_of, dark }
import ./verdicts { judge }

fn section_of(minutes: Str) -> Text {
  batch = batch_of(minutes)
  batch_section(batch, dark, judge(batch, dark)).trim_end()
}

test "a pass shows each hold, and how near the ceiling it came" {
  expect section_of("46 47 48 27 27.5 28 31 32 32.25 30") == """
    PASS  sample
      melt     ok      held at 45 to 50 for 2m
          line 2  0s    46  hold begins
          line 4  120s  48  hold is complete
      cool     ok      held at 27 to 28 for 2m
          line 5  180s  27  hold begins
          line 7  300s  28  hold is complete
      warm     ok      held at 31 to 32 for 1m
          line 8  360s  31  hold begins
          line 9  420s  32  hold is complete
      ceiling  ok      never above 32.5 after the cool hold
          line 10  480s  32.25  highest reading
    """
}

test "every overheating and every long gap after the cooling hold is cited" {
  section = section_of("46 46 46 27 27 27 33 35 34 31 31 32.6 - - 31")
  expect section.starts_with("FAIL  sample\n")
  expect section.lines()[10..] == [
    "  ceiling  FAILED  above 32.5 after the cool hold, which melts the seed crystals",
    "      line 9   420s  35    highest of 3 too hot, from line 8 to line 10",
    "      line 13  660s  32.6  too hot",
    "  ceiling  FAILED  could have gone above 32.5 during a long gap",
    "      line 14  840s  31  gap of 3m since line 13 (max-gap is 1m30s)",
  ]
}

// Returns the first failed finding and its citations, without their indentation.
fn failure_of(minutes: Str) -> List<Text> {
  section = section_of(minutes)
  var lines = List<Text>()
  for line in section.lines() {
    if not lines.is_empty() and not line.starts_with("      ") { break }
    if not lines.is_empty() or line.contains("FAILED") { lines.push(line.trim()) }
  }

  lines
}

test "a missed hold shows its stretches, and what cut each one off" {
  expect failure_of("46 46 46 27 27 26 28 28 - 27") == [
    "cool     FAILED  never held at 27 to 28 for 2m without a break",
    "line 5   180s  27  stretch 1 of 3 begins",
    "line 6   240s  27  stretch 1 of 3 lasts 1m, which is 1m short",
    "line 7   300s  26  below the band",
    "line 8   360s  28  stretch 2 of 3 begins",
    "line 9   420s  28  stretch 2 of 3 lasts 1m, which is 1m short",
    "line 10  540s  27  gap of 2m since line 9 (max-gap is 1m30s)",
    "line 10  540s  27  stretch 3 of 3 lasts 0s, which is 2m short, and the readings end",
  ]
}

test "of many stretches, the three longest are shown in the order they happened" {
  lines = failure_of("46 51 46 46 51 46 51 46 46 51 46 46 51")
  expect lines
      .filter(line => line.contains("lasts"))
      .map(line => "{line.cut_text("stretch ").1 else ""}")
    == [
      "2 of 5 lasts 1m, which is 1m short",
      "4 of 5 lasts 1m, which is 1m short",
      "5 of 5 lasts 1m, which is 1m short",
    ]
}

test "a band that was never reached shows the closest reading after the previous hold" {
  expect failure_of("27.5 46 46 46 30 28.5 26")[1..]
    == ["line 7  300s  28.5  closest reading, still above the band"]
  expect failure_of("-9000000000000 44 9000000000000")[1..]
    == ["line 3  60s  44  closest reading, still below the band"]
  expect failure_of("46 46 46")[1..] == ["line 4  120s  46  the batch's readings end here"]
}

test "a hold that came too early is pointed out" {
  expect failure_of("46 46 46 31 31 27 27 27 29") == [
    "warm     FAILED  never held at 31 to 32 for 1m without a break after the cool hold",
    "line 5   180s  31  too early: the previous hold is only complete at line 9",
    "line 10  480s  29  closest reading, still below the band",
  ]
}

test "what follows a missed hold isn't judged" {
  section = section_of("40 27 27 27 31 31 40")
  expect section.starts_with("FAIL  sample\n  melt     FAILED  never held at 45 to 50 for 2m")
  expect section.lines().last_items(3) == [
    "  cool     -       counts only after a complete melt hold",
    "  warm     -       counts only after a complete cool hold",
    "  ceiling  -       counts only after a complete cool hold",
  ]
}

// Lists every way for a batch to go on for up to `count` more readings.
fn continuations(choices: [Str], count: Int) -> List<Text> {
  if count == 0 { return [""] }
  shorter = continuations(choices, count - 1)
  [""] + choices.flat_map(choice => shorter.map(rest => "{choice} {rest}"))
}

// In each phase, a reading may be in the band, in it after a gap, just below it, just above it, or
// far above it. For the warm phase, those last two are above the ceiling.
test "every short ending of each phase is reported as the model would report it" {
  set_time_limit(120s)
  (opening, choices) = each(
    ("20", ["46", "- 47", "44", "51", "53"]),
    ("27 27 27 46 46 46", ["27", "- 28", "26", "29", "33"]),
    ("46 46 46 27 27 27", ["31", "- 32", "30", "33", "35"]),
    ("46 46 46 32 31 27 27 27", ["31", "- 32", "30", "33", "35"]),
  )

  for ending in continuations(choices, 6) {
    batch = batch_of("{opening} {ending}")
    section = batch_section(batch, dark, judge(batch, dark))
    expect without_layout(section) == model_section("sample", batch.readings, dark)
  }
}

test "a batch's name can't forge a line of the report" {
  batch = Batch("a\nPASS  b\u{1b}[2J", batch_of("20").readings[0])
  expect batch_section(batch, dark, judge(batch, dark)).lines()[0]
    == "FAIL  a\u{fffd}PASS  b\u{fffd}[2J"
}

expect total_line(Tally { passed: 1 }, :whole_log) == "1 batch: 1 passed, 0 failed\n"
expect total_line(Tally { passed: 3, failed: 2 }, :whole_log) == "5 batches: 3 passed, 2 failed\n"

expect total_line(Tally { passed: 2000, failed: 1000 }, :whole_log)
  == "3000 batches: 2000 passed, 1000 failed\n"
