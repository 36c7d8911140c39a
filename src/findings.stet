// Explains a verdict, with a finding for each phase and one for the ceiling.
import time
import ./batches { Batch, Reading }
import ./holds { Span, first_hold, has_gap_after, stretches }
import ./recipes { Phase, Recipe, Temperature }
import ./verdicts { Verdict, judge }

// A thermometer that hovers at the edge of a band can make hundreds of short stretches.
const max_stretches_cited = 3

pub table Status | label: Str {
  met            | "ok"
  failed         | "FAILED"
  not_reached    | "-"
}

pub data Finding { subject: Text, status: Status, summary: Text, citations: List<Citation> = [] }

pub data Citation { reading: Reading, note: Text }

// The finding for a phase says whether it has a hold, and cites that hold's two ends.
spec fn shows_phase(finding: Finding, readings: [Reading], is_reached: Bool, hold: Span?) -> Bool {
  if not is_reached { return finding.status == :not_reached }
  span = hold else return finding.status == :failed
  finding.status == :met
    and span.first < readings.size
    and span.last < readings.size
    and finding.citations.size == 2
    and finding.citations[0].reading == readings[span.first]
    and finding.citations[1].reading == readings[span.last]
}

// The finding cites some of these readings, and nothing else.
spec fn shows_too_hot(finding: Finding, readings: [Reading], too_hot: [Size]) -> Bool {
  finding.status == :failed
    and (too_hot.size == 0 or finding.citations.size > 0)
    and every citation in finding.citations {
      any i in too_hot { i < readings.size and citation.reading == readings[i] }
    }
}

// The finding cites the reading that ends each of these gaps, and nothing else.
spec fn shows_gaps(finding: Finding, readings: [Reading], gaps: [Size]) -> Bool {
  finding.status == :failed and finding.citations.size == gaps.size and every k, before in gaps {
    before + 1 < readings.size and finding.citations[k].reading == readings[before + 1]
  }
}

pub fn explain(batch: Batch, recipe: Recipe, verdict: Verdict) -> List<Finding> {
  claim result.size >= 4
    and result[0].subject == "melt"
    and result[1].subject == "cool"
    and result[2].subject == "warm"
    and shows_phase(result[0], batch.readings, true, verdict.melt)
    and shows_phase(result[1], batch.readings, verdict.melt is not none, verdict.cool)
    and shows_phase(result[2], batch.readings, verdict.cool is not none, verdict.warm)

  claim if verdict.cool is not none and verdict.too_hot.size > 0 {
    shows_too_hot(result[3], batch.readings, verdict.too_hot)
  }

  claim if verdict.cool is not none and verdict.gaps.size > 0 {
    shows_gaps(result[result.size - 1], batch.readings, verdict.gaps)
  }

  // A pass shows nothing but "ok". A failure always shows a finding that failed, and that finding
  // always has a reading to point to.
  claim if verdict == judge(batch, recipe) {
    if verdict.passed() {
      every finding in result { finding.status == :met }
    } else {
      any finding in result { finding.status == :failed }
    }
  }

  claim every finding in result {
    if finding.status == :failed { finding.citations.size > 0 }
  }

  readings = batch.readings
  melt = explain_phase(batch, "melt", recipe.melt, recipe.max_gap, none, verdict.melt)
  cool = if verdict.melt is some(melted) {
    explain_phase(batch, "cool", recipe.cool, recipe.max_gap, ("melt", melted), verdict.cool)
  } else {
    not_reached("cool", "melt")
  }

  cooled = verdict.cool
    else return [melt, cool, not_reached("warm", "cool"), not_reached("ceiling", "cool")]
  warm = explain_phase(batch, "warm", recipe.warm, recipe.max_gap, ("cool", cooled), verdict.warm)
  var findings: List<Finding> = [melt, cool, warm]
  if not verdict.too_hot.is_empty() {
    findings.push(explain_too_hot(readings, recipe.ceiling, verdict.too_hot))
  }

  if not verdict.gaps.is_empty() { findings.push(explain_gaps(readings, recipe, verdict.gaps)) }
  if verdict.too_hot.is_empty() and verdict.gaps.is_empty() {
    findings.push(explain_under_ceiling(readings[cooled.last..], recipe.ceiling))
  }

  findings
}

fn not_reached(subject: Str, needed: Str) -> Finding {
  Finding { subject, status: :not_reached, summary: "counts only after a complete {needed} hold" }
}

fn explain_phase(
  batch: Batch,
  subject: Str,
  phase: Phase,
  max_gap: Duration,
  previous_hold: (Str, Span)?,  // with the name of its phase
  hold: Span?,
) -> Finding {
  readings = batch.readings
  goal = "held at {degrees(phase.low)} to {degrees(phase.high)} for {length(phase.hold)}"
  if hold is some(span) {
    begins = Citation { reading: readings[span.first], note: "hold begins" }
    ends = Citation { reading: readings[span.last], note: "hold is complete" }
    return Finding { subject, status: :met, summary: goal, citations: [begins, ends] }
  }

  var citations = List<Citation>(), summary = "never {goal} without a break", start = 0
  if previous_hold is some((previous_name, previous)) {
    start = previous.last + 1
    if first_hold(batch, phase, max_gap, 0) is some(early) {
      // This needn't be a mistake in the order, since every batch cools through the warm band.
      summary.add(" after the {previous_name} hold")
      note = "too early: the previous hold is only complete at line {readings[previous.last].line}"
      citations.push(Citation { reading: readings[early.first], note })
    }
  }

  citations.append(cite_near_misses(readings, phase, max_gap, start))
  Finding { subject, status: :failed, summary, citations }
}

// Shows how near the readings from position `start` on came to a hold that they never completed.
fn cite_near_misses(
  readings: [Reading],
  phase: Phase,
  max_gap: Duration,
  start: Size,
) -> List<Citation> {
  claim result.size > 0

  found = stretches(readings, phase, max_gap, start)
  if found.is_empty() { return [cite_closest(readings, phase, start)] }

  longest = found.sorted_by(stretch => -stretch.duration(readings))
  longest.first_items(max_stretches_cited).sorted_by(stretch => stretch.first).flat_map(stretch => {
    place = found.count(other => other.first <= stretch.first)
    cite_stretch(readings, phase, max_gap, stretch, "stretch {place} of {found.size}")
  })
}

fn cite_closest(readings: [Reading], phase: Phase, start: Size) -> Citation {
  closest = readings[start..].min_by(reading => distance_from_band(phase, reading.temperature))
    else return Citation { reading: readings[start - 1], note: "the batch's readings end here" }
  Citation { reading: closest, note: "closest reading, still {side_of_band(phase, closest)}" }
}

// Cites a stretch that was too short, and whatever cut it off.
fn cite_stretch(
  readings: [Reading],
  phase: Phase,
  max_gap: Duration,
  stretch: Span,
  label: Str,
) -> List<Citation> {
  claim result.size > 0

  lasted = stretch.duration(readings)
  last = readings[stretch.last]
  var citations = List<Citation>()
  if stretch.first < stretch.last {
    citations.push(Citation { reading: readings[stretch.first], note: "{label} begins" })
  }

  var note = "{label} lasts {length(lasted)}, which is {length(phase.hold - lasted)} short"
  if stretch.last == readings.size - 1 { note.add(", and the readings end") }
  citations.push(Citation { reading: last, note })
  if readings.get(stretch.last + 1) is some(next) {
    citations.push(
      if has_gap_after(readings, stretch.last, max_gap) {
        cite_gap(last, next, max_gap)
      } else {
        Citation { reading: next, note: side_of_band(phase, next) }
      }
    )
  }

  citations
}

// The result is wider than a Temperature, since a log may hold any of them.
fn distance_from_band(phase: Phase, temperature: Temperature) -> i128 {
  max(i128(phase.low.units) - temperature.units, i128(temperature.units) - phase.high.units)
}

fn side_of_band(phase: Phase, outside: Reading) -> Text {
  if outside.temperature > phase.high { "above the band" } else { "below the band" }
}

fn explain_under_ceiling(watched: [Reading], ceiling: Temperature) -> Finding {
  Finding {
    subject: "ceiling",
    status: :met,
    summary: "never above {degrees(ceiling)} after the cool hold",
    citations: [Citation { reading: hottest(watched), note: "highest reading" }],
  }
}

// A logger may take hundreds of readings in one overheating, so each run of them is cited once.
fn explain_too_hot(readings: [Reading], ceiling: Temperature, too_hot: [Size]) -> Finding {
  claim shows_too_hot(result, readings, too_hot)

  citations = consecutive_runs(too_hot).map(run => {
    hot = readings[run.first..=run.last]
    lines = "from line {readings[run.first].line} to line {readings[run.last].line}"
    note: Text = if hot.size == 1 { "too hot" } else { "highest of {hot.size} too hot, {lines}" }
    Citation { reading: hottest(hot), note }
  })

  summary = "above {degrees(ceiling)} after the cool hold, which melts the seed crystals"
  Finding { subject: "ceiling", status: :failed, summary, citations }
}

fn explain_gaps(readings: [Reading], recipe: Recipe, gaps: [Size]) -> Finding {
  Finding {
    subject: "ceiling",
    status: :failed,
    summary: "could have gone above {degrees(recipe.ceiling)} during a long gap",
    citations: gaps.map(before => cite_gap(readings[before], readings[before + 1], recipe.max_gap)),
  }
}

fn cite_gap(before: Reading, after: Reading, max_gap: Duration) -> Citation {
  gap = length(after.at - before.at)
  Citation {
    reading: after,
    note: "gap of {gap} since line {before.line} (max-gap is {length(max_gap)})",
  }
}

fn consecutive_runs(positions: [Size]) -> List<Span> {
  // The runs cover the positions, and nothing else.
  claim every run in result {
    run.first <= run.last and every i in run.first..=run.last { positions.has(i) }
  }

  claim every position in positions {
    any run in result { run.first <= position <= run.last }
  }

  var runs = List<Span>()
  for position in positions {
    if edit runs.last() is some(run) and run.last + 1 == position {
      run.last = position
    } else {
      runs.push(Span { first: position, last: position })
    }
  }

  runs
}

fn hottest(readings: [Reading]) -> Reading {
  readings.max_by(reading => reading.temperature) else panic("a span has at least one reading")
}

pub fn degrees(temperature: Temperature) -> Text { temperature.text().without_trailing_zeros() }

// Writes a length of time as a recipe would, so 5m and not 5m0s.
fn length(duration: Duration) -> Text {
  time.format_duration(duration).replace("m0s", "m").replace("h0m", "h")
}

expect [0s, 500ms, 90s, 10m, 1h, 1h + 5s].map(length)
  == ["0s", "500ms", "1m30s", "10m", "1h", "1h5s"]
