// Finds where a batch stayed inside a phase's band for long enough.
import ./batches { Batch, Reading }
import ./recipes { Phase }

// Consecutive readings of a batch, by position. It includes both ends.
pub data Span { first: Size, last: Size }

// The span's readings are all inside the band, with no long gap between them. Like the rules below,
// it's only for claims, and shares no helper with the code that it judges.
pub spec fn is_unbroken(readings: [Reading], phase: Phase, max_gap: Duration, span: Span) -> Bool {
  span.first <= span.last < readings.size
    and (every i in span.first..=span.last { phase.low <= readings[i].temperature <= phase.high })
    and (every i in span.first..span.last { readings[i + 1].at - readings[i].at <= max_gap })
}

pub spec fn is_hold(readings: [Reading], phase: Phase, max_gap: Duration, span: Span) -> Bool {
  is_unbroken(readings, phase, max_gap, span)
    and readings[span.last].at - readings[span.first].at >= phase.hold
}

// No unbroken stretch has both reading `i` and the next one.
pub spec fn breaks_after(readings: [Reading], phase: Phase, max_gap: Duration, i: Int) -> Bool {
  not (0 <= i < readings.size - 1
    and phase.low <= readings[i].temperature <= phase.high
    and phase.low <= readings[i + 1].temperature <= phase.high
    and readings[i + 1].at - readings[i].at <= max_gap)
}

// Of the holds from position `start` on, none is complete before this one, and none begins before
// it. That leaves only one span that a report could cite.
pub spec fn is_first_hold(
  readings: [Reading],
  phase: Phase,
  max_gap: Duration,
  start: Int,
  hold: Span,
) -> Bool {
  hold.first >= start and is_hold(readings, phase, max_gap, hold) and every other: Span {
    if other.first >= start and is_hold(readings, phase, max_gap, other) {
      hold.first <= other.first and hold.last <= other.last
    }
  }
}

pub fn has_gap_after(readings: [Reading], index: Size, max_gap: Duration) -> Bool {
  index < readings.size - 1 and readings[index + 1].at - readings[index].at > max_gap
}

pub fn Span.duration(self, readings: [Reading]) -> Duration {
  readings[@last].at - readings[@first].at
}

// Returns the first hold to be completed by the readings from position `start` on. It ends at the
// reading that completes it, even if the batch stays in the band for longer.
pub fn first_hold(batch: Batch, phase: Phase, max_gap: Duration, start: Size) -> Span? {
  claim if result is some(hold) { is_first_hold(batch.readings, phase, max_gap, start, hold) }
  claim every other: Span {
    if other.first >= start and is_hold(batch.readings, phase, max_gap, other) {
      result is not none
    }
  }

  readings = batch.readings
  var first = start
  for last in start..readings.size {
    // The stretch that began at `first` is unbroken so far.
    invariant start <= first <= last
    invariant every i in first..last {
      phase.is_in_band(readings[i].temperature) and not has_gap_after(readings, i, max_gap)
    }

    // It couldn't have begun any earlier, which is why no other hold can be complete before it.
    invariant first == start
      or not phase.is_in_band(readings[first - 1].temperature)
      or has_gap_after(readings, first - 1, max_gap)

    is_in_band = phase.is_in_band(readings[last].temperature)
    stretch = Span { first, last }
    if is_in_band and stretch.duration(readings) >= phase.hold { return stretch }
    if not is_in_band or has_gap_after(readings, last, max_gap) { first = last + 1 }
  }

  none
}

// Lists the unbroken stretches inside the band from position `start` on, however short.
pub fn stretches(readings: [Reading], phase: Phase, max_gap: Duration, start: Size) -> List<Span> {
  // Each stretch is unbroken, and can't be made longer at either end.
  claim every stretch in result {
    stretch.first >= start
      and is_unbroken(readings, phase, max_gap, stretch)
      and (stretch.first == start or breaks_after(readings, phase, max_gap, stretch.first - 1))
      and breaks_after(readings, phase, max_gap, stretch.last)
  }

  // They're in order, so none is listed twice, and no reading inside the band is left out.
  claim every k in 1..result.size { result[k - 1].last < result[k].first }
  claim every i in start..readings.size {
    if phase.low <= readings[i].temperature <= phase.high {
      any stretch in result { stretch.first <= i <= stretch.last }
    }
  }

  var found = List<Span>()
  for i in start..readings.size {
    // Only a stretch that ends at the previous reading may still grow.
    invariant every stretch in found {
      start <= stretch.first
        and stretch.last < i
        and is_unbroken(readings, phase, max_gap, stretch)
        and (stretch.first == start or breaks_after(readings, phase, max_gap, stretch.first - 1))
        and (stretch.last == i - 1 or breaks_after(readings, phase, max_gap, stretch.last))
    }

    invariant every k in 1..found.size { found[k - 1].last < found[k].first }
    invariant if i > start and phase.is_in_band(readings[i - 1].temperature) {
      found.size > 0 and found[found.size - 1].last == i - 1
    }

    if not phase.is_in_band(readings[i].temperature) { continue }
    if edit found.last() is some(stretch)
        and stretch.last + 1 == i
        and not has_gap_after(readings, stretch.last, max_gap) {
      stretch.last = i
    } else {
      found.push(Span { first: i, last: i })
    }
  }

  found
}
