import ./recipes { Temperature }
import ./samples { batch_of, dark, timed_batch }

fn cooling_hold(batch: Batch, start: Size = 0) -> (Int, Int)? {
  hold = try first_hold(batch, dark.cool, dark.max_gap, start)
  (hold.first, hold.last)
}

test "a hold ends at the reading that completes it" {
  expect cooling_hold(batch_of("30 27.5 27.5 27.5 27.5")) == (1, 3)
  expect cooling_hold(batch_of("30 27.5 27.5 27.5 27.5"), start: 2) == (2, 4)
}

test "a band includes its edges, and nothing past them" {
  expect cooling_hold(batch_of("27 28 27")) == (0, 2)
  expect cooling_hold(batch_of("27 28.000001 27")) is none
  expect cooling_hold(batch_of("27 26.999999 27")) is none
}

test "two short stretches never add up" {
  expect cooling_hold(batch_of("27 27 29 27 27")) is none
  expect cooling_hold(batch_of("27 27 29 27 27 27")) == (3, 5)
}

test "a long gap breaks a stretch, and one of exactly the limit doesn't" {
  expect cooling_hold(batch_of("27 27 - 27 27")) is none
  expect cooling_hold(timed_batch([(0s, 27), (90s, 27), (30s, 27)])) == (0, 2)
  expect cooling_hold(timed_batch([(0s, 27), (90s + 1us, 27), (30s, 27)])) is none
}

test "a hold is measured in time, and not in readings" {
  expect cooling_hold(timed_batch([(0s, 27), (0s, 27), (0s, 27), (0s, 27)])) is none
  expect cooling_hold(timed_batch([(0s, 27), (1m, 27), (1m - 1us, 27)])) is none
}

test "the stretches that explain a missed hold agree with the search for one" (
  points: List<(Bool, Bool)>,
  start: u8,
) {
  batch = timed_batch([(0s, 27)] + points.map(((is_late, is_warm)) => point(is_late, is_warm)))
  found = stretches(batch.readings, dark.cool, dark.max_gap, start % 4)
  long_enough = found.first_where(stretch => stretch.duration(batch.readings) >= dark.cool.hold)
  expect long_enough?.first == first_hold(batch, dark.cool, dark.max_gap, start % 4)?.first
}

fn point(is_late: Bool, is_warm: Bool) -> (Duration, Temperature) {
  (if is_late { 2m } else { 1m }, if is_warm { 29 } else { 27 })
}
