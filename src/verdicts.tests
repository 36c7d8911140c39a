import ./recipes { Phase, Temperature }
import ./samples { batch_of, dark, timed_batch }

fn verdict_of(minutes: Str) -> Verdict { judge(batch_of(minutes), dark) }

test "melting, cooling and warming passes, though it cools through the ceiling" {
  verdict = verdict_of("20 46 47 48 40 33 27 27 27 30 31 32")
  expect verdict.passed()
  expect verdict == Verdict {
    melt: Span { first: 1, last: 3 },
    cool: Span { first: 6, last: 8 },
    warm: Span { first: 10, last: 11 },
  }
}

test "the phases have to come in order" {
  expect verdict_of("27 27 27 46 46 46 31 31").cool is none
  expect not verdict_of("27 27 27 46 46 46 31 31").passed()
  expect not verdict_of("46 46 46 31 31 27 27 27").passed()
  expect verdict_of("27 27 27 31 31") == Verdict {}
}

test "a reading on the ceiling passes, and one above it fails even after the last hold" {
  expect verdict_of("46 46 46 27 27 27 31 31 32.5").passed()
  expect not verdict_of("46 46 46 27 27 27 31 31 32.500001").passed()
}

test "tempering again doesn't save an overheated batch" {
  verdict = verdict_of("46 46 46 27 27 27 46 46 46 27 27 27 31 31")
  expect not verdict.passed()
  expect verdict.too_hot == [6, 7, 8]
}

test "the ceiling doesn't apply until the cooling hold is complete" {
  expect verdict_of("46 46 46 27 27 35 27 27 27 31 31").passed()
}

test "a long gap fails a batch only once the cooling hold is complete" {
  expect verdict_of("46 46 46 - - 27 27 27 31 31").passed()
  expect verdict_of("46 46 46 27 27 27 - 31 31").gaps == [5]
  expect not verdict_of("46 46 46 27 27 27 31 31 - 31").passed()
}

test "where bands overlap, no reading counts toward two holds" {
  recipe = Recipe { ..dark, warm: Phase { low: 28, high: 30, hold: 1m } }
  expect not judge(batch_of("46 46 46 28 28 28 28"), recipe).passed()
  expect judge(batch_of("46 46 46 28 28 28 28 28"), recipe).passed()
}

test "readings with the same time are taken in the order of the log" {
  seeded: List<(Duration, Temperature)> = [
    (0s, 46),
    (1m, 46),
    (1m, 46),
    (1m, 27),
    (1m, 27),
    (1m, 27),
  ]
  expect judge(timed_batch(seeded + [(0s, 33), (0s, 31), (1m, 31)]), dark).too_hot == [6]
}
