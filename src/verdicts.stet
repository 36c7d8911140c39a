// Passes or fails a batch, and keeps the evidence.
import ./batches { Batch, Reading }
import ./holds { Span, first_hold, has_gap_after, is_first_hold, is_hold }
import ./recipes { Recipe, Temperature, is_sensible }

// Each hold is the first to be completed after the one before it, and is none if that one is.
pub data Verdict {
  melt: Span? = none,
  cool: Span? = none,
  warm: Span? = none,
  // Both lists are positions of readings, from the one that completed the cooling hold onward.
  too_hot: List<Size> = [],
  gaps: List<Size> = [],  // the reading before each long gap
}

pub fn Verdict.passed(self) -> Bool {
  @warm is not none and @too_hot.is_empty() and @gaps.is_empty()
}

// The batch was melted and then cooled, so from the end of `cool` it has seed crystals to lose.
spec fn is_seeded(readings: [Reading], recipe: Recipe, melt: Span, cool: Span) -> Bool {
  is_hold(readings, recipe.melt, recipe.max_gap, melt)
    and is_hold(readings, recipe.cool, recipe.max_gap, cool)
    and melt.last < cool.first
}

spec fn has_holds(readings: [Reading], recipe: Recipe, melt: Span, cool: Span, warm: Span) -> Bool {
  is_seeded(readings, recipe, melt, cool)
    and is_hold(readings, recipe.warm, recipe.max_gap, warm)
    and cool.last < warm.first
}

spec fn stays_under_ceiling(readings: [Reading], recipe: Recipe, start: Int) -> Bool {
  (every i in start..readings.size { readings[i].temperature <= recipe.ceiling })
    and (every i in start..readings.size - 1 {
      readings[i + 1].at - readings[i].at <= recipe.max_gap
    })
}

spec fn is_increasing(positions: [Size]) -> Bool {
  every i in 1..positions.size { positions[i - 1] < positions[i] }
}

// Taking the earliest hold for each phase leaves the most room for the next, and starts the ceiling
// as early as any cooling hold could.
pub fn judge(batch: Batch, recipe: Recipe) -> Verdict {
  spec readings = batch.readings

  // A pass comes with three real holds, in order.
  claim if result.passed() {
    result.melt is some(melt)
      and result.cool is some(cool)
      and result.warm is some(warm)
      and has_holds(readings, recipe, melt, cool, warm)
  }

  // In a batch that passes, no cooling hold is followed by a reading above the ceiling or by a long
  // gap, whichever hold the verdict names.
  claim every melt: Span, cool: Span {
    if result.passed() and is_seeded(readings, recipe, melt, cool) {
      stays_under_ceiling(readings, recipe, cool.last)
    }
  }

  // A batch that has the three holds is failed only for what followed a real cooling hold.
  claim every melt: Span, cool: Span, warm: Span {
    if has_holds(readings, recipe, melt, cool, warm) and not result.passed() {
      result.melt is some(melted)
        and result.cool is some(cooled)
        and is_seeded(readings, recipe, melted, cooled)
        and not stays_under_ceiling(readings, recipe, cooled.last)
    }
  }

  // However the holds are found, a pass never takes less time than the recipe's three together.
  claim if result.passed() {
    readings[readings.size - 1].at - readings[0].at
      >= recipe.melt.hold + recipe.cool.hold + recipe.warm.hold
  }

  // The verdict blames every reading that's above the ceiling once it applies, and no others.
  claim every i: Size {
    result.too_hot.has(i)
      == (result.cool is some(cool)
        and cool.last <= i < readings.size
        and readings[i].temperature > recipe.ceiling)
  }

  // The same goes for long gaps.
  claim every i: Size {
    result.gaps.has(i)
      == (result.cool is some(cool)
        and cool.last <= i < readings.size - 1
        and readings[i + 1].at - readings[i].at > recipe.max_gap)
  }

  // Each is blamed once, in the order that it happened.
  claim is_increasing(result.too_hot) and is_increasing(result.gaps)

  // Whether or not the batch passes, each hold that's named is the first after the one before it.
  claim if result.melt is some(melt) {
    is_first_hold(readings, recipe.melt, recipe.max_gap, 0, melt)
  }

  claim if result.cool is some(cool) {
    result.melt is some(melt)
      and is_first_hold(readings, recipe.cool, recipe.max_gap, melt.last + 1, cool)
  }

  claim if result.warm is some(warm) {
    result.cool is some(cool)
      and is_first_hold(readings, recipe.warm, recipe.max_gap, cool.last + 1, warm)
  }

  // A phase is missed only if it has no hold, whichever holds are chosen for the phases before it.
  claim every melt: Span {
    if is_hold(readings, recipe.melt, recipe.max_gap, melt) { result.melt is not none }
  }

  claim every melt: Span, cool: Span {
    if is_seeded(readings, recipe, melt, cool) { result.cool is not none }
  }

  claim every melt: Span, cool: Span, warm: Span {
    if has_holds(readings, recipe, melt, cool, warm) { result.warm is not none }
  }

  melt = first_hold(batch, recipe.melt, recipe.max_gap, 0) else return Verdict {}
  cool = first_hold(batch, recipe.cool, recipe.max_gap, melt.last + 1) else return Verdict { melt }
  Verdict {
    melt,
    cool,
    warm: first_hold(batch, recipe.warm, recipe.max_gap, cool.last + 1),
    too_hot: find_too_hot(batch.readings, recipe.ceiling, cool.last),
    gaps: find_gaps(batch.readings, recipe.max_gap, cool.last),
  }
}

// Whatever slip a ceiling has, it never lets a cooled batch pass that got hotter than its melt
// band.
pub proof fn ceiling_is_never_off(batch: Batch, recipe: Recipe) {
  require is_sensible(recipe)

  claim if judge(batch, recipe).passed() {
    judge(batch, recipe).cool is some(cool)
      and every reading in batch.readings[cool.last..] { reading.temperature <= recipe.melt.high }
  }
}

fn find_too_hot(readings: [Reading], ceiling: Temperature, start: Size) -> List<Size> {
  claim every i: Size {
    result.has(i) == (start <= i < readings.size and readings[i].temperature > ceiling)
  }

  claim is_increasing(result)

  var positions = List<Size>()
  for next in start..readings.size {
    if readings[next].temperature > ceiling { positions.push(next) }
  }

  positions
}

fn find_gaps(readings: [Reading], max_gap: Duration, start: Size) -> List<Size> {
  claim every i: Size {
    result.has(i) == (start <= i and has_gap_after(readings, i, max_gap))
  }

  claim is_increasing(result)

  var positions = List<Size>()
  for next in start..readings.size {
    invariant every i: Size {
      positions.has(i) == (start <= i < next and has_gap_after(readings, i, max_gap))
    }

    if has_gap_after(readings, next, max_gap) { positions.push(next) }
  }

  positions
}
