// Explains a verdict, with a finding for each phase and one for the ceiling.
import time
import ./batches { Reading }
import ./holds { Span }
import ./recipes { Phase, Recipe, Temperature }
import ./verdicts { Verdict }

pub table Status | label: Str {
  met            | "ok"
  failed         | "FAILED"
  not_reached    | "-"
}

pub data Finding { subject: Text, status: Status, summary: Text, citations: List<Citation> = [] }

pub data Citation { reading: Reading, note: Text }

pub fn explain(readings: [Reading], recipe: Recipe, verdict: Verdict) -> List<Finding> {
  melt = explain_phase(readings, "melt", recipe.melt, verdict.melt)
  cool = if verdict.melt is none {
    not_reached("cool", "melt")
  } else {
    explain_phase(readings, "cool", recipe.cool, verdict.cool)
  }

  cooled = verdict.cool
    else return [melt, cool, not_reached("warm", "cool"), not_reached("ceiling", "cool")]
  warm = explain_phase(readings, "warm", recipe.warm, verdict.warm)
  var findings: List<Finding> = [melt, cool, warm]
  if not verdict.too_hot.is_empty() {
    findings.push(explain_too_hot(readings, recipe.ceiling, verdict.too_hot))
  }

  if not verdict.gaps.is_empty() { findings.push(explain_gaps(readings, recipe, verdict.gaps)) }
  if verdict.too_hot.is_empty() and verdict.gaps.is_empty() {
    findings.push(explain_under_ceiling(readings[cooled.last..], recipe.ceiling))
  }

  findings
}

fn not_reached(subject: Str, needed: Str) -> Finding {
  Finding { subject, status: :not_reached, summary: "counts only after a complete {needed} hold" }
}

fn explain_phase(readings: [Reading], subject: Str, phase: Phase, hold: Span?) -> Finding {
  goal = "held at {degrees(phase.low)} to {degrees(phase.high)} for {length(phase.hold)}"
  span = hold
    else return Finding { subject, status: :failed, summary: "never {goal} without a break" }
  citations: List<Citation> = [
    Citation { reading: readings[span.first], note: "hold begins" },
    Citation { reading: readings[span.last], note: "hold is complete" },
  ]
  Finding { subject, status: :met, summary: goal, citations }
}

fn explain_under_ceiling(watched: [Reading], ceiling: Temperature) -> Finding {
  Finding {
    subject: "ceiling",
    status: :met,
    summary: "never above {degrees(ceiling)} after the cool hold",
    citations: [Citation { reading: hottest(watched), note: "highest reading" }],
  }
}

// A logger may take hundreds of readings in one overheating, so each run of them is cited once.
fn explain_too_hot(readings: [Reading], ceiling: Temperature, too_hot: [Size]) -> Finding {
  citations = consecutive_runs(too_hot).map(run => {
    hot = readings[run.first..=run.last]
    lines = "from line {readings[run.first].line} to line {readings[run.last].line}"
    note: Text = if hot.size == 1 { "too hot" } else { "highest of {hot.size} too hot, {lines}" }
    Citation { reading: hottest(hot), note }
  })

  summary = "above {degrees(ceiling)} after the cool hold, which melts the seed crystals"
  Finding { subject: "ceiling", status: :failed, summary, citations }
}

fn explain_gaps(readings: [Reading], recipe: Recipe, gaps: [Size]) -> Finding {
  Finding {
    subject: "ceiling",
    status: :failed,
    summary: "could have gone above {degrees(recipe.ceiling)} in a gap of over {length(recipe.max_gap)}",
    citations: gaps.map(before => cite_gap(readings[before], readings[before + 1])),
  }
}

fn cite_gap(before: Reading, after: Reading) -> Citation {
  Citation {
    reading: after,
    note: "after a gap of {length(after.at - before.at)} since line {before.line}",
  }
}

fn consecutive_runs(positions: [Size]) -> List<Span> {
  var runs = List<Span>()
  for position in positions {
    if edit runs.last() is some(run) and run.last + 1 == position {
      run.last = position
    } else {
      runs.push(Span { first: position, last: position })
    }
  }

  runs
}

fn hottest(readings: [Reading]) -> Reading {
  readings.max_by(reading => reading.temperature) else panic("a span has at least one reading")
}

pub fn degrees(temperature: Temperature) -> Text { temperature.text().without_trailing_zeros() }

// Writes a length of time as a recipe would, so 5m and not 5m0s.
fn length(duration: Duration) -> Text {
  time.format_duration(duration).replace("m0s", "m").replace("h0m", "h")
}

expect [0s, 500ms, 90s, 10m, 1h, 1h + 5s].map(length)
  == ["0s", "500ms", "1m30s", "10m", "1h", "1h5s"]
