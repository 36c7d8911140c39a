// Reads a recipe, whose lines may come in any order:
//
//     melt 45 to 50 for 5m
//     cool 27 to 28 for 3m  # A comment runs to the end of its line.
//     warm 31 to 32 for 2m
//     ceiling 32.5
//     max-gap 90s
import time
import ./input { InputError, read_temperature }
import ./keyword_lines { Line, read_lines, split_lines }
import ./recipes { Phase, Recipe, Temperature, is_sensible }

// This allows for a reading each minute that comes a little late, but not for a missed one.
pub const default_max_gap = 90s

pub const settings: [Str] = ["melt", "cool", "warm", "ceiling", "max-gap"]

pub fn parse(text: Str) -> Recipe {
  claim if succeeds { is_sensible(result) }

  read_recipe(read_lines(split_lines(text), 1, settings), default_max_gap)
}

pub fn read_recipe(lines: Map<Text, Line>, usual_max_gap: Duration) -> Recipe {
  claim if succeeds and usual_max_gap > 0s { is_sensible(result) }

  melt = read_phase(required(lines, "melt"))
  cool = read_phase(required(lines, "cool"))
  warm = read_phase(required(lines, "warm"))
  ceiling_line = required(lines, "ceiling")
  ceiling = read_ceiling(ceiling_line)
  if ceiling < warm.low {
    fail ceiling_line.error("the ceiling is below the whole warm band, so no batch could pass")
  }

  // The ceiling already applies to the reading that completes the cool hold.
  if ceiling < cool.low {
    fail ceiling_line.error("the ceiling is below the whole cool band, so no batch could pass")
  }

  if ceiling > melt.high {
    fail ceiling_line.error(
      "the ceiling is above the whole melt band, so a batch could melt again and pass"
    )
  }

  Recipe { melt, cool, warm, ceiling, max_gap: read_max_gap(lines, usual_max_gap) }
}

fn required(lines: Map<Text, Line>, keyword: Str) -> read Line {
  lines.get(keyword) else fail InputError { message: "the recipe has no {keyword} line" }
}

fn read_phase(line: Line) -> Phase {
  words = line.words()
  if words.size < 5 or words[1].lower_ascii() != "to" or words[3].lower_ascii() != "for" {
    fail line.error("write a phase's band and hold time as in \"cool 27 to 28 for 3m\"")
  }

  low = read_temperature(words[0], line.number)
  high = read_temperature(words[2], line.number)
  if low > high { fail line.error("write the lower end of the band first") }
  Phase { low, high, hold: read_duration(words[4..].join(" "), line.number) }
}

fn read_ceiling(line: Line) -> Temperature {
  [word] = line.words() else fail line.error("write the ceiling as in \"ceiling 32.5\"")
  read_temperature(word, line.number)
}

pub fn read_max_gap(lines: Map<Text, Line>, usual: Duration) -> Duration {
  line = lines.get("max-gap") else return usual
  max_gap = read_duration(line.words().join(" "), line.number)
  if max_gap == 0s { fail line.error("max-gap has to be more than zero") }
  max_gap
}

fn read_duration(text: Str, line: Size) -> Duration {
  if time.parse_duration(text) is some(duration) and duration >= 0s { return duration }
  fail InputError {
    line,
    message: "\"{text}\" isn't a length of time: write one such as 90s, 5m or 1m30s",
  }
}
