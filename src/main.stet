// temper [--day YYYY-MM-DD] RECIPE LOG
//
// Checks each batch in a tempering log against a recipe, and says why it passes or fails.
import cli
import io
import system
import time { Date }
import ./assignments { Assignment, RecipeFile }
import ./books { Choice }
import ./days
import ./input { InputError }
import ./log_file
import ./report { Origin, Tally }
import ./verdicts

// Checks each batch in a chocolate tempering log against a recipe, or a book of recipes.
// Exits with 0 if every batch passes, 1 if any fails, and 2 if a file can't be used.
data Options {
  // lines such as "cool 27 to 28 for 3m" for melt, cool and warm, and "ceiling 32.5",
  // or a book, in which each recipe follows a line such as "recipe Dark", and may list how its
  // batches' names begin, as in "batches dark-, 70%"
  recipe: cli.File,
  // a CSV file with batch, time and temperature columns, or - for standard input. With a book, a
  // recipe column may name a batch's recipe
  log: cli.FileOrDash,
  // check only the batches that have a reading on this day, and exit with 2 if there are none.
  // A batch that runs past midnight is judged whole
  day: Date?,
}

Options is cli.Cli { recipe as "RECIPE", log as "LOG", day as "--day YYYY-MM-DD" }

table Outcome | exit_code: u8 {
  all_passed  | 0
  some_failed | 1
  bad_input   | 2
  output_lost | 3
}

data Unusable { message: Text }

// Reads a file, or standard input if there's no path, and names it in any failure.
fn load<T: Owned>(name: Str, path: Path?, parse: fn(Str) -> T fails InputError) -> T {
  bytes = io.reader_or_stdin(path).read_all() catch e { fail Unusable { message: e.unquoted() } }
  parse(input.read_text(bytes)) catch e { fail unusable(name, e) }
}

fn unusable(file_name: Str, error: InputError) -> Unusable {
  place: Text = if error.line is some(line) { "{file_name}, line {line}" } else { file_name }
  Unusable { message: "{place}: {error.message}" }
}

fn print_report(assignments: [Assignment], recipes: RecipeFile, day: Date?) -> Outcome {
  // A script that looks only at the exit code never misses a batch that failed.
  claim if succeeds {
    if every assignment in assignments {
      recipes.own_recipe(assignment) is some(recipe)
        and verdicts.judge(assignment.batch, recipe).passed()
    } {
      result == :all_passed
    } else {
      result == :some_failed
    }
  }

  // No other recipe's settings touch a batch's verdict or its findings.
  claim before report.batch_section(batch, recipe, verdict, _) {
    verdict == verdicts.judge(batch, recipe) and any assignment in assignments {
      assignment.batch == batch and recipes.own_recipe(assignment) == recipe
    }
  }

  named = recipes.named_recipes()
  var total = Tally {}, tallies = List.filled(named.size, Tally {})
  io.with_stdout(add => {
    for assignment in assignments {
      Assignment { batch, choice } = assignment
      recipe = recipes.recipe_for(assignment)
      verdict = verdicts.judge(batch, recipe)
      total.count(verdict)
      var origin: Origin? = none
      if choice is some(Choice { position, reason }) {
        tallies[position].count(verdict)
        origin = Origin { recipe_name: named[position].name, reason }
      }

      add(report.batch_section(batch, recipe, verdict, origin))
      add("\n")
    }

    for position, tally in tallies {
      if tally.batch_count() > 0 { add(report.total_line(tally, :recipe(named[position].name))) }
    }

    add(report.total_line(total, if day is some(date) { :day(date) } else { :whole_log }))
  })

  if total.failed == 0 { :all_passed } else { :some_failed }
}

// Both files are read whole before anything is printed, since a later line may fail any batch.
// The day's batches are chosen last, so that a fault on another day still refuses the log.
fn run(options: Options) -> Outcome {
  // A batch with no reading on the day is never shown.
  claim before report.batch_section(batch, _, _, _) { days.is_wanted(batch, options.day) }

  // Nor is it counted. Every other batch is, with all of its readings, so midnight hides nothing.
  claim before RecipeFile.assign(_, batches) { log_file.parse(_, _) returned batches }
  claim before print_report(assignments, _, _) {
    assignments.size > 0
      and any RecipeFile.assign(_, _) returned whole {
        assignments == whole.filter(assignment => days.is_wanted(assignment.batch, options.day))
      }
  }

  recipes = load("{options.recipe}", options.recipe.path(), RecipeFile.parse)
  log_path = options.log.path()
  log_name = if log_path is none { "standard input" } else { options.log.text() }
  batches = load(log_name, log_path, text => log_file.parse(text, recipes.as_book()))
  assignments = days.select(recipes.assign(batches), options.day) catch e {
    fail unusable(log_name, e)
  }

  print_report(assignments, recipes, options.day)
}

fn stop(outcome: Outcome, message: Str) -> u8 {
  io.report(outcome.exit_code, "temper: {system.unquoted_line(message)}")
}

fn main() -> u8 {
  options = cli.read<Options>("temper") catch e { return cli.report(e) }
  outcome = run(options) catch failure {
    return match failure {
      Unusable(e) => stop(:bad_input, e.message)
      io.Error(e) => stop(:output_lost, "the report is incomplete: {e.unquoted()}")
    }
  }

  outcome.exit_code
}
