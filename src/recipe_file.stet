// Reads a recipe, whose lines may come in any order:
//
//     melt 45 to 50 for 5m
//     cool 27 to 28 for 3m  # A comment runs to the end of its line.
//     warm 31 to 32 for 2m
//     ceiling 32.5
//     max-gap 90s
import time
import ./input { InputError, read_temperature }
import ./recipes { Phase, Recipe, Temperature, is_sensible }

// This allows for a reading each minute that comes a little late, but not for a missed one.
pub const default_max_gap = 90s

pub const settings: [Str] = ["melt", "cool", "warm", "ceiling", "max-gap"]

// What follows a keyword: all of it as it's written, and the words that come before any #.
pub data Entry { line: Size, text: Text, words: List<Text> }

pub fn parse(text: Str) -> Recipe {
  claim if succeeds { is_sensible(result) }

  read_recipe(read_entries(lines_of(text), 1, settings), default_max_gap)
}

pub fn read_recipe(entries: Map<Text, Entry>, usual_max_gap: Duration) -> Recipe {
  claim if succeeds and usual_max_gap > 0s { is_sensible(result) }

  melt = read_phase(required(entries, "melt"))
  cool = read_phase(required(entries, "cool"))
  warm = read_phase(required(entries, "warm"))
  ceiling_entry = required(entries, "ceiling")
  ceiling = read_ceiling(ceiling_entry)
  if ceiling < warm.low {
    fail ceiling_entry.error("the ceiling is below the whole warm band, so no batch could pass")
  }

  // The ceiling already applies to the reading that completes the cool hold.
  if ceiling < cool.low {
    fail ceiling_entry.error("the ceiling is below the whole cool band, so no batch could pass")
  }

  if ceiling > melt.high {
    fail ceiling_entry.error(
      "the ceiling is above the whole melt band, so a batch could melt again and pass"
    )
  }

  Recipe { melt, cool, warm, ceiling, max_gap: read_max_gap(entries, usual_max_gap) }
}

pub fn lines_of(text: Str) -> List<Str> { text.trim_prefix("\u{feff}").lines() }

// Returns a line's first word and all that follows it, or none if it has only a comment.
pub fn split_line(line: Str) -> (Str, Str)? {
  content = line.trim()
  word = try content.cut('#').0.words().first()
  (word, content[word.size..])
}

pub fn read_entries(lines: [Str], first_line: Size, keywords: [Str]) -> Map<Text, Entry> {
  var entries = Map<Text, Entry>()
  for index, line in lines {
    refuse_line_breaks(line, first_line + index)
    (first_word, rest) = split_line(line) else continue
    keyword = first_word.lower_ascii()
    words: List<Text> = rest.cut('#').0.words().map(word => "{word}")
    entry = Entry { line: first_line + index, text: rest, words }
    if not keywords.has(keyword) {
      fail entry.error("\"{first_word}\" isn't one of {keywords.join(", ")}")
    }

    if entries.get(keyword) is some(earlier) {
      fail entry.error("{keyword} was already given on line {earlier.line}")
    }

    entries[keyword] = entry
  }

  entries
}

// An editor may show any of these as a new line, but a comment would run on past it.
fn refuse_line_breaks(text: Str, line: Size) {
  for c in text.chars {
    if c is '\r' | '\u{b}' | '\u{c}' | '\u{85}' | '\u{2028}' | '\u{2029}' {
      code = Int(c).hex(4).upper_ascii()
      fail InputError {
        line,
        message: "U+{code} could hide a line here: end each line with LF or CR LF",
      }
    }
  }
}

fn required(entries: Map<Text, Entry>, keyword: Str) -> Entry {
  entries.get(keyword) else fail InputError {
    line: entries.get("recipe")?.line,  // Only a recipe in a book has a line of its own.
    message: "the recipe has no {keyword} line",
  }
}

fn read_phase(entry: Entry) -> Phase {
  words = entry.words
  if words.size < 5 or words[1].lower_ascii() != "to" or words[3].lower_ascii() != "for" {
    fail entry.error("write a phase's band and hold time as in \"cool 27 to 28 for 3m\"")
  }

  low = read_temperature(words[0], entry.line)
  high = read_temperature(words[2], entry.line)
  if low > high { fail entry.error("write the lower end of the band first") }
  Phase { low, high, hold: read_duration(words[4..].join(" "), entry.line) }
}

fn read_ceiling(entry: Entry) -> Temperature {
  [word] = entry.words else fail entry.error("write the ceiling as in \"ceiling 32.5\"")
  read_temperature(word, entry.line)
}

pub fn read_max_gap(entries: Map<Text, Entry>, usual: Duration) -> Duration {
  entry = entries.get("max-gap") else return usual
  max_gap = read_duration(entry.words.join(" "), entry.line)
  if max_gap == 0s { fail entry.error("max-gap has to be more than zero") }
  max_gap
}

fn read_duration(text: Str, line: Size) -> Duration {
  if time.parse_duration(text) is some(duration) and duration >= 0s { return duration }
  fail InputError {
    line,
    message: "\"{text}\" isn't a length of time: write one such as 90s, 5m or 1m30s",
  }
}

pub fn Entry.error(self, take message: Text) -> InputError { InputError { line: @line, message } }
