import ./samples { batch_of, dark }
import ./verdicts { judge }

fn section_of(minutes: Str) -> Text {
  batch = batch_of(minutes)
  batch_section(batch, dark, judge(batch, dark)).trim_end()
}

test "a pass shows each hold, and how near the ceiling it came" {
  expect section_of("46 47 48 27 27.5 28 31 32 32.25 30") == """
    PASS  sample
      melt     ok      held at 45 to 50 for 2m
          line 2  0s    46  hold begins
          line 4  120s  48  hold is complete
      cool     ok      held at 27 to 28 for 2m
          line 5  180s  27  hold begins
          line 7  300s  28  hold is complete
      warm     ok      held at 31 to 32 for 1m
          line 8  360s  31  hold begins
          line 9  420s  32  hold is complete
      ceiling  ok      never above 32.5 after the cool hold
          line 10  480s  32.25  highest reading
    """
}

test "every overheating and every long gap after the cooling hold is cited" {
  section = section_of("46 46 46 27 27 27 33 35 34 31 31 32.6 - - 31")
  expect section.starts_with("FAIL  sample\n")
  expect section.lines()[10..] == [
    "  ceiling  FAILED  above 32.5 after the cool hold, which melts the seed crystals",
    "      line 9   420s  35    highest of 3 too hot, from line 8 to line 10",
    "      line 13  660s  32.6  too hot",
    "  ceiling  FAILED  could have gone above 32.5 in a gap of over 1m30s",
    "      line 14  840s  31  after a gap of 3m since line 13",
  ]
}

test "what follows a missed hold isn't judged" {
  section = section_of("40 27 27 27 31 31 40")
  expect section.starts_with("FAIL  sample\n  melt     FAILED  never held at 45 to 50 for 2m")
  expect section.lines().last_items(3) == [
    "  cool     -       counts only after a complete melt hold",
    "  warm     -       counts only after a complete cool hold",
    "  ceiling  -       counts only after a complete cool hold",
  ]
}

test "a batch's name can't forge a line of the report" {
  batch = Batch("a\nPASS  b\u{1b}[2J", batch_of("20").readings[0])
  expect batch_section(batch, dark, judge(batch, dark)).lines()[0]
    == "FAIL  a\u{fffd}PASS  b\u{fffd}[2J"
}

expect summary(1, 0) == "1 batch: 1 passed, 0 failed\n"
expect summary(5, 2) == "5 batches: 3 passed, 2 failed\n"
