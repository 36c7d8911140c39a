import random
import ./samples { batch_of, dark, refusal, refusal_of, with_line }
import ./verdicts { judge }

const dark_lines: [Str] = [
  "melt 45 to 50 for 2m",
  "cool 27 to 28 for 2m",
  "warm 31 to 32 for 1m",
  "ceiling 32.5",
  "max-gap 90s",
]

test "each line sets its part of the recipe, in any order" {
  expect parse(dark_lines.join("\n")) == dark
  expect parse(dark_lines.reversed().join("\n")) == dark
  expect parse(with_line(dark_lines, 5, "max-gap 5m")).max_gap == 5m
}

test "max-gap is 90 seconds unless the recipe says otherwise" {
  expect parse(with_line(dark_lines, 5, "")).max_gap == 90s
}

test "comments, capitals, spacing and the marks that editors add make no difference" {
  expect parse(
    with_line(dark_lines, 1, "\u{feff}# Dark\r\n\r\n Melt\t45.0  TO 50 For 2 minutes # slowly\r")
  ) == dark
}

test "a recipe that lacks a line, repeats one or has an unknown one is refused" {
  expect refusal(dark_lines, 2, "") == "the recipe has no cool line"
  expect refusal(dark_lines, 4, "# ceiling 32.5") == "the recipe has no ceiling line"
  expect refusal(dark_lines, 5, "ceiling 40") == "line 5: ceiling was already given on line 4"
  expect refusal(dark_lines, 5, "maxgap 10s")
    == `line 5: "maxgap" isn't one of melt, cool, warm, ceiling, max-gap`
  expect refusal(dark_lines, 5, "batches a")
    == `line 5: "batches" isn't one of melt, cool, warm, ceiling, max-gap`
}

test "a line of the wrong shape is refused" {
  expect refusal(
    dark_lines,
    2,
    each("cool", "cool 27 to 28", "cool 27 - 28 for 2m", "cool 27 to 28 in 2m"),
  ) == `line 2: write a phase's band and hold time as in "cool 27 to 28 for 3m"`
  expect refusal(dark_lines, 4, each("ceiling", "ceiling 32 5"))
    == `line 4: write the ceiling as in "ceiling 32.5"`
  expect refusal(dark_lines, 4, "ceiling 32,5")
    == `line 4: "32,5" isn't a temperature: write a number such as 31.5, with at most 6 decimals`
}

test "a time needs a unit, and can't be negative" {
  time_text = each("5", "-5m", "1:30")
  expect refusal(dark_lines, 2, "cool 27 to 28 for {time_text}")
    == "line 2: \"{time_text}\" isn't a length of time: write one such as 90s, 5m or 1m30s"
}

test "a recipe that no batch could meet is refused" {
  expect refusal(dark_lines, 2, "cool 28 to 27 for 2m")
    == "line 2: write the lower end of the band first"
  expect refusal(dark_lines, 4, "ceiling 30.9")
    == "line 4: the ceiling is below the whole warm band, so no batch could pass"
  expect refusal(dark_lines, 5, "max-gap 0s") == "line 5: max-gap has to be more than zero"
}

test "a recipe may be as tight as a batch could still meet" {
  expect refusal(dark_lines, 2, "cool 27 to 27 for 0s") == "accepted"
  expect refusal(dark_lines, 4, "ceiling 31") == "accepted"
}

data Band { low: i32, width: u16, seconds: u16 }

fn Band.phase(self) -> Phase {
  Phase {
    low: Temperature.units(@low),
    high: Temperature.units(Int(@low) + @width),
    hold: Duration.from_seconds(@seconds),
  }
}

fn phase_line(keyword: Str, phase: Phase) -> Text {
  seconds = phase.hold.seconds()
  "{keyword} {phase.low} to {phase.high} for {seconds / 60}m{seconds % 60}s"
}

fn small_phase() -> Phase { Phase { low: each(1, 2, 3), high: each(1, 2, 3), hold: 1m } }

// The bands and the ceiling lie in every order, with ties, and so do the batches' three holds.
test "a recipe is accepted exactly when some batch could pass it, and its ceiling isn't too high" {
  recipe = Recipe {
    ..dark,
    melt: small_phase(),
    cool: small_phase(),
    warm: small_phase(),
    ceiling: each(0, 1, 2, 3, 4),
  }

  levels = ["1 1", "2 2", "3 3"]
  can_pass = levels.any(melt => levels.any(cool => levels.any(warm => {
    judge(batch_of("{melt} {cool} {warm}"), recipe).passed()
  })))

  lines: List<Text> = [
    phase_line("melt", recipe.melt),
    phase_line("cool", recipe.cool),
    phase_line("warm", recipe.warm),
    "ceiling {recipe.ceiling}",
  ]
  expect (refusal_of(lines.join("\n")) == "accepted")
    == (can_pass and recipe.ceiling <= recipe.melt.high)
}

test "any recipe reads back as it was written, with its lines in any order" (
  melt: Band,
  cool: Band,
  warm: Band,
  headroom: u16,
  gap_ms: u32?,
  seed: u64,
) {
  ceiling = Temperature.units(Int(max(cool.low, warm.low)) + headroom)
  recipe = Recipe {
    melt: Phase { ..melt.phase(), high: max(melt.phase().high, ceiling) },
    cool: cool.phase(),
    warm: warm.phase(),
    ceiling,
    max_gap: if gap_ms is some(ms) { Duration.from_ms(Int(ms) + 1) } else { 90s },
  }

  var lines: List<Text> = [
    phase_line("melt", recipe.melt),
    phase_line("cool", recipe.cool),
    phase_line("warm", recipe.warm),
    "ceiling {recipe.ceiling}  # was 99",
    if gap_ms is none { "" } else { "max-gap {recipe.max_gap.ms()}ms" },
    "# max-gap 1h",
  ]
  var rng = random.new(seed)
  rng.shuffle(edit lines)
  expect parse(lines.join("\n")) == recipe
}

// Everything that Unicode counts as the end of a line, and so an editor may show as one.
table LineEnd         | text: Str  | refused_as: Str {
  lf                  | "\n"       | ""
  crlf                | "\r\n"     | ""
  cr                  | "\r"       | "U+000D"
  cr_crlf             | "\r\r\n"   | "U+000D"
  vertical_tab        | "\u{b}"    | "U+000B"
  form_feed           | "\u{c}"    | "U+000C"
  next_line           | "\u{85}"   | "U+0085"
  line_separator      | "\u{2028}" | "U+2028"
  paragraph_separator | "\u{2029}" | "U+2029"
}

test "however a line ends, every setting that an editor shows is read, or the recipe is refused" (
  seed: u64,
  is_crlf: Bool,
) {
  var lines = with_line(dark_lines, 5, "max-gap 30s\n\n# Dark").lines().map(line => "{line}")
  var rng = random.new(seed)
  rng.shuffle(edit lines)
  at = each(0..lines.size)
  comment = each("", " # café")
  end = each(LineEnd.all)

  var text = ""
  for index, line in lines {
    // An LF straight after a lone CR would make a CR LF of it.
    usual_end = if is_crlf or line.is_empty() { "\r\n" } else { "\n" }
    text.add(if index == at { "{line}{comment}{end.text}" } else { "{line}{usual_end}" })
  }

  if end.refused_as.is_empty() {
    expect parse(text) == Recipe { ..dark, max_gap: 30s }
  } else {
    expect refusal_of(text)
      == "line {at + 1}: {end.refused_as} could hide a line here: end each line with LF or CR LF"
  }
}

test "a comment may hold any character that doesn't end a line" {
  var comment = ""
  for code in u32(0)..0x11_0000 {
    if Char.of(code) is some(c) and not LineEnd.all.any(end => end.text == "{c}") {
      comment.push_char(c)
    }
  }

  expect parse(with_line(dark_lines, 4, "ceiling 32.5 #{comment}")) == dark
}

// max-gap is the one line that could be skipped without being missed.
test "a slip in the max-gap line never leaves the default in its place" {
  line = "max-gap 10s"
  at = each(0..line.size)
  key = each("", " ", "\n", "-", ".", "0", "x")
  slipped = each("{line[..at]}{key}{line[at + 1..]}", "{line[..at]}{key}{line[at..]}")
  recipe = parse(with_line(dark_lines, 5, slipped)) catch e {
    expect e.line is some(5 | 6)
    return
  }

  expect recipe.max_gap != 90s
}
