// Makes recipes, and batches that sit on their edges, from values that a test can generate.
import ./recipes { Phase, Recipe, Temperature }

pub table Bands | edges: [Temperature; 6]        | ceiling: Temperature {
  dark          | [45, 50, 27, 28, 31, 32]       | 32.5
  fahrenheit    | [113, 122, 80.6, 82.4, 88, 90] | 90
  overlapping   | [28, 50, 27, 30, 28, 32]       | 29.5
  points        | [1, 1, -2.5, -2.5, 0, 0]       | 0.25
}

pub table Length | duration: Duration {
  minute         | 1m
  two_minutes    | 2m
  zero           | 0s
  uneven         | 75s
  three_minutes  | 3m
}

// A recipe that has no max-gap line allows 90s.
pub table MaxGap | line: Str       | duration: Duration {
  left_out       | ""              | 90s
  tight          | "max-gap 45s"   | 45s
  minute         | "max-gap 1m"    | 1m
  loose          | "max-gap 2m30s" | 150s
  hour           | "max-gap 1h"    | 1h
}

pub data Plan { bands: Bands, melt: Length, cool: Length, warm: Length, max_gap: MaxGap }

pub fn Plan.recipe(self) -> Recipe {
  edges = @bands.edges
  Recipe {
    melt: Phase { low: edges[0], high: edges[1], hold: @melt.duration },
    cool: Phase { low: edges[2], high: edges[3], hold: @cool.duration },
    warm: Phase { low: edges[4], high: edges[5], hold: @warm.duration },
    ceiling: @bands.ceiling,
    max_gap: @max_gap.duration,
  }
}

pub fn Plan.recipe_lines(self) -> List<Text> {
  recipe = @recipe()
  phases = [("melt", recipe.melt), ("cool", recipe.cool), ("warm", recipe.warm)]
  phases.map(((name, phase)) => "{name} {phase.low} to {phase.high} for {phase.hold.seconds()}s")
    + ["ceiling {recipe.ceiling}", "{@max_gap.line}"]
}

pub type Stage = melt | cool | warm
pub type Level = low(Stage) | high(Stage) | below(Stage) | above(Stage) | on_ceiling | over_ceiling
pub type Wait = usual | tie | a_little_short | longest_allowed | too_long
pub data Point { wait: Wait, level: Level }

// Edits count back from the end, since small numbers are generated most, and an early edit tends to
// hide the later ones.
pub type Edit = insert(u8, Point) | replace(u8, Point) | delay(u8, Wait) | remove(u8) | rotate(u8)

// Random readings would almost never pass, so each batch is a good one with some edits. Returns the
// time since the previous reading, and the temperature, of each.
pub fn edited_batch(recipe: Recipe, edits: [Edit]) -> List<(Duration, Temperature)> {
  var points = List<Point>()
  for stage in Stage.all {
    steps = stage.phase(recipe).hold.seconds().ceil_div(usual_wait(recipe).seconds())
    for step in 0..=steps {
      points.push(Point { wait: :usual, level: if step == 1 { :high(stage) } else { :low(stage) } })
    }
  }

  points.reverse()
  for change in edits {
    size = points.size
    match change {
      :insert(at, point) => points.insert(Int(at) % (size + 1), point)
      :replace(at, point) => points[Int(at) % size] = point
      :delay(at, wait) => points[Int(at) % size].wait = wait
      :remove(at) => if size > 1 { _ = points.remove(Int(at) % size) }
      :rotate(at) => points = points[Int(at) % size..] + points[..Int(at) % size]
    }
  }

  points.reversed().map(point => (point.wait.duration(recipe), point.level.temperature(recipe)))
}

fn Stage.phase(self, recipe: Recipe) -> Phase {
  match self {
    :melt => recipe.melt
    :cool => recipe.cool
    :warm => recipe.warm
  }
}

fn Level.temperature(self, recipe: Recipe) -> Temperature {
  match self {
    :low(stage) => stage.phase(recipe).low
    :high(stage) => stage.phase(recipe).high
    :below(stage) => stage.phase(recipe).low - 0.000001
    :above(stage) => stage.phase(recipe).high + 0.000001
    :on_ceiling => recipe.ceiling
    :over_ceiling => recipe.ceiling + 0.000001
  }
}

fn usual_wait(recipe: Recipe) -> Duration { min(1m, recipe.max_gap) }

fn Wait.duration(self, recipe: Recipe) -> Duration {
  match self {
    :usual => usual_wait(recipe)
    :tie => 0s
    :a_little_short => usual_wait(recipe) - 1s
    :longest_allowed => recipe.max_gap
    :too_long => recipe.max_gap + 1s
  }
}
