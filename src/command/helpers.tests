// The sample files and the helpers that the tests of the whole command share.
import time
import server/scenarios { CommandResult, run_command, write_file }
import ../model { Recipes, Row, model_answer, without_layout }

pub const recipe_text = """
  melt 45 to 50 for 1m
  cool 27 to 28 for 1m
  warm 31 to 32 for 1m
  ceiling 32.5
  """

pub const long_holds_recipe = """
  melt 45 to 50 for 3m
  cool 27 to 28 for 3m
  warm 31 to 32 for 2m
  ceiling 32.5
  """

pub const day_book = """
  max-gap 2m  # the logger's

  recipe Dark
  batches dark-, 70%
  melt 45 to 50 for 1m
  cool 27 to 28 for 1m
  warm 31 to 32 for 1m
  ceiling 32.5

  recipe Dark milk
  batches dark-milk-
  melt 45 to 50 for 1m
  cool 27 to 28 for 1m
  warm 30 to 31 for 1m
  ceiling 31.5
  max-gap 1m

  recipe Milk
  batches milk-
  melt 40 to 45 for 1m
  cool 26 to 27 for 1m
  warm 29 to 30 for 1m
  ceiling 30.5
  """

// Dark takes what begins with dark-. Dark milk has the lower ceiling, and its list is on line 8.
pub fn dark_milk_book(beginnings: Str, name: Str = "Dark milk") -> Text {
  settings = recipe_text.replace("31 to 32", "30 to 31").replace("32.5", "31.5")
  "recipe Dark\nbatches dark-\n{recipe_text}\nrecipe {name}\nbatches {beginnings}\n{settings}\n"
}

pub const header = "batch,time,temperature\n"
pub const recipe_header = "batch,time,temperature,recipe\n"
pub const good_dark = "46 47 27.5 27.4 31.2 31.6"
pub const hot_dark = "{good_dark} 33.1"
pub const good_milk = "42 43 26.5 26.4 29.2 29.6"
pub const good_dark_milk = "46 47 27.5 27.4 30.4 30.7"
pub const hot_dark_milk = "46 47 27.5 27.4 31 31 31.7"  // This would pass as Dark.
pub const good_long_holds = "46 46 46 46 27.5 27.5 27.5 27.5 31.5 31.5 31.5"

pub const good_log = """
  batch,time,temperature
  a,2027-01-06 09:00,46
  a,2027-01-06 09:01,46
  a,2027-01-06 09:02,27
  a,2027-01-06 09:03,27
  a,2027-01-06 09:04,31
  a,2027-01-06 09:05,31
  """

// Makes a batch's rows, with a reading at `start` and after each `step`. If there are `last_cells`,
// each row ends with one of them. A time has seconds only if it has a `zone`.
pub fn rows_of(
  name: Str,
  temperatures: Str,
  last_cells: [Str] = [],
  start: Str = "2027-01-06 09:00",
  step: Duration = 1m,
  zone: Str = "",
) -> Text {
  var at = time.parse("{start}:00Z") else panic("not a time"), rows = ""
  for index, degrees in temperatures.words().list() {
    written = "{at}"
    time_text: Text = if zone == "" { written[..16].replace("T", " ") } else { written[..19] }
    cell: Text = if last_cells.is_empty() { "" } else { ",{last_cells[index]}" }
    rows.add("{name},{time_text}{zone},{degrees}{cell}\n")
    at += step
  }

  rows
}

pub fn check_files(recipe: [u8], log: [u8], day: Str? = none) -> CommandResult {
  write_file("recipe", recipe)
  write_file("log", log)
  run_command(day.map(date => "--day {date} recipe log") else "recipe log")
}

pub fn refused(message: Str) -> CommandResult {
  CommandResult { exit_code: 2, stderr: "temper: {message}\n" }
}

// Leaves out the findings, but not the line that says which recipe was used.
pub fn outline(result: CommandResult) -> List<Text> {
  result.stdout.lines()
    .filter(line => line.starts_with("  recipe") or not (line.is_empty() or line.starts_with(" ")))
    .map(line => "{line}")
}

pub fn expect_as_modeled(result: CommandResult, rows: [Row], recipes: Recipes, day: Str? = none) {
  match model_answer(rows, recipes, day) {
    :report(lines, exit_code) => {
      expect without_layout(result.stdout) == lines
      expect result.exit_code == exit_code and result.stderr == ""
    }
    :bad_row(line, words) => {
      expect result.exit_code == 2 and result.stdout == ""
      expect result.stderr.starts_with("temper: log, line {line}: ")
      expect result.stderr.contains(words)
    }
    :empty_day(date) => {
      expect result == refused("log: the log has no readings on {date}")
    }
  }
}
