// What the maker asks of each batch.

// Temperatures are exact decimals, so a reading on the edge of a band is never rounded across it.
// They have no unit: the recipe and the log only have to use the same one.
pub type Temperature = Decimal(6)

pub data Phase { low: Temperature, high: Temperature, hold: Duration }

pub data Recipe {
  melt: Phase,
  cool: Phase,
  warm: Phase,
  ceiling: Temperature,
  max_gap: Duration,  // Two readings that are further apart than this have a long gap between them.
}

pub fn Phase.is_in_band(self, temperature: Temperature) -> Bool { @low <= temperature <= @high }

// What every recipe that's accepted from a file is like.
pub spec fn is_sensible(recipe: Recipe) -> Bool {
  (every phase in [recipe.melt, recipe.cool, recipe.warm] {
    phase.low <= phase.high and phase.hold >= 0s
  })
    and recipe.ceiling >= recipe.cool.low
    and recipe.ceiling >= recipe.warm.low
    and recipe.ceiling <= recipe.melt.high
    and recipe.max_gap > 0s
}
