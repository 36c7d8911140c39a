// Reads a recipe, whose lines may come in any order:
//
//     melt 45 to 50 for 5m
//     cool 27 to 28 for 3m  # A comment runs to the end of its line.
//     warm 31 to 32 for 2m
//     ceiling 32.5
//     max-gap 90s
import time
import ./input { InputError, read_temperature }
import ./recipes { Phase, Recipe, Temperature }

// This allows for a reading each minute that comes a little late, but not for a missed one.
const default_max_gap = 90s

const keywords: [Str] = ["melt", "cool", "warm", "ceiling", "max-gap"]

// The words that follow a keyword.
data Entry { line: Size, words: List<Text> }

pub fn parse(text: Str) -> Recipe {
  claim if succeeds {
    (every phase in [result.melt, result.cool, result.warm] {
      phase.low <= phase.high and phase.hold >= 0s
    })
      and result.ceiling >= result.cool.low
      and result.ceiling >= result.warm.low
      and result.max_gap > 0s
  }

  entries = read_entries(text)
  melt = read_phase(required(entries, "melt"))
  cool = read_phase(required(entries, "cool"))
  warm = read_phase(required(entries, "warm"))
  ceiling_entry = required(entries, "ceiling")
  ceiling = read_ceiling(ceiling_entry)
  if ceiling < warm.low {
    fail ceiling_entry.error("the ceiling is below the whole warm band, so no batch could pass")
  }

  // The ceiling already applies to the reading that completes the cool hold.
  if ceiling < cool.low {
    fail ceiling_entry.error("the ceiling is below the whole cool band, so no batch could pass")
  }

  max_gap = if entries.get("max-gap") is some(entry) {
    read_max_gap(entry)
  } else {
    default_max_gap
  }

  Recipe { melt, cool, warm, ceiling, max_gap }
}

fn read_entries(text: Str) -> Map<Text, Entry> {
  var entries = Map<Text, Entry>()
  for index, line in text.trim_prefix("\u{feff}").lines() {
    refuse_line_breaks(line, index + 1)
    (content, _comment) = line.cut('#')
    words: List<Text> = content.words().map(word => "{word}")
    if words.is_empty() { continue }

    keyword = words[0].lower_ascii()
    entry = Entry { line: index + 1, words: words[1..] }
    if not keywords.has(keyword) {
      fail entry.error("\"{words[0]}\" isn't one of {keywords.join(", ")}")
    }

    if entries.get(keyword) is some(earlier) {
      fail entry.error("{keyword} was already given on line {earlier.line}")
    }

    entries[keyword] = entry
  }

  entries
}

// An editor may show any of these as a new line, but a comment would run on past it.
fn refuse_line_breaks(text: Str, line: Size) {
  for c in text.chars {
    if c is '\r' | '\u{b}' | '\u{c}' | '\u{85}' | '\u{2028}' | '\u{2029}' {
      code = Int(c).hex(4).upper_ascii()
      fail InputError {
        line,
        message: "U+{code} could hide a line here: end each line with LF or CR LF",
      }
    }
  }
}

fn required(entries: Map<Text, Entry>, keyword: Str) -> Entry {
  entries.get(keyword) else fail InputError { message: "the recipe has no {keyword} line" }
}

fn read_phase(entry: Entry) -> Phase {
  words = entry.words
  if words.size < 5 or words[1].lower_ascii() != "to" or words[3].lower_ascii() != "for" {
    fail entry.error("write a phase's band and hold time as in \"cool 27 to 28 for 3m\"")
  }

  low = read_temperature(words[0], entry.line)
  high = read_temperature(words[2], entry.line)
  if low > high { fail entry.error("write the lower end of the band first") }
  Phase { low, high, hold: read_duration(words[4..].join(" "), entry.line) }
}

fn read_ceiling(entry: Entry) -> Temperature {
  [word] = entry.words else fail entry.error("write the ceiling as in \"ceiling 32.5\"")
  read_temperature(word, entry.line)
}

fn read_max_gap(entry: Entry) -> Duration {
  max_gap = read_duration(entry.words.join(" "), entry.line)
  if max_gap == 0s { fail entry.error("max-gap has to be more than zero") }
  max_gap
}

fn read_duration(text: Str, line: Size) -> Duration {
  if time.parse_duration(text) is some(duration) and duration >= 0s { return duration }
  fail InputError {
    line,
    message: "\"{text}\" isn't a length of time: write one such as 90s, 5m or 1m30s",
  }
}

fn Entry.error(self, take message: Text) -> InputError { InputError { line: @line, message } }
