// temper [--day YYYY-MM-DD] RECIPE LOG
//
// Checks each batch in a tempering log against a recipe, and says why it passes or fails.
import cli
import io
import system
import time { Date }
import ./batches { Batch }
import ./book_file
import ./books { Assignment, Book }
import ./days
import ./input { InputError }
import ./log_file
import ./recipe_file
import ./recipes { Recipe }
import ./report { Origin, Tally }
import ./verdicts

// Checks each batch in a chocolate tempering log against a recipe, or a book of recipes.
// Exits with 0 if every batch passes, 1 if any fails, and 2 if a file can't be used.
data Options {
  // lines such as "cool 27 to 28 for 3m" for melt, cool and warm, and "ceiling 32.5",
  // or a book, in which each recipe follows a line such as "recipe Dark", and may list how its
  // batches' names begin, as in "batches dark-, 70%"
  recipe: cli.File,
  // a CSV file with batch, time and temperature columns, or - for standard input. With a book, a
  // recipe column may name a batch's recipe
  log: cli.FileOrDash,
  // check only the batches that have a reading on this day, and exit with 2 if there are none.
  // A batch that runs past midnight is judged whole
  day: Date?,
}

Options is cli.Cli { recipe as "RECIPE", log as "LOG", day as "--day YYYY-MM-DD" }

table Outcome | exit_code: u8 {
  all_passed  | 0
  some_failed | 1
  bad_input   | 2
  output_lost | 3
}

data Unusable { message: Text }

type RecipeFile = single(Recipe) | book(Book)

// Reads a file, or standard input if there's no path, and names it in any failure.
fn load<T: Owned>(name: Str, path: Path?, parse: fn(Str) -> T fails InputError) -> T {
  bytes = io.reader_or_stdin(path).read_all() catch e { fail Unusable { message: e.unquoted() } }
  parse(input.read_text(bytes)) catch e {
    place: Text = if e.line is some(line) { "{name}, line {line}" } else { name }
    fail Unusable { message: "{place}: {e.message}" }
  }
}

fn print_report(batches: [Batch], recipe: Recipe, day: Date?) -> Outcome {
  // A script that looks only at the exit code never misses a batch that failed.
  claim if succeeds {
    if every batch in batches { verdicts.judge(batch, recipe).passed() } {
      result == :all_passed
    } else {
      result == :some_failed
    }
  }

  var total = Tally {}
  io.with_stdout(add => {
    for batch in batches {
      verdict = verdicts.judge(batch, recipe)
      total.count(verdict)
      add("{report.batch_section(batch, recipe, verdict)}\n")
    }

    add(report.total_line(total, if day is some(date) { :day(date) } else { :whole_log }))
  })

  if total.failed == 0 { :all_passed } else { :some_failed }
}

fn print_book_report(assignments: [Assignment], book: Book, day: Date?) -> Outcome {
  claim if succeeds {
    if every assignment in assignments {
      verdicts.judge(assignment.batch, book.recipes[assignment.choice.position].recipe).passed()
    } {
      result == :all_passed
    } else {
      result == :some_failed
    }
  }

  // No other recipe's settings touch a batch's verdict or its findings.
  claim before report.batch_section(batch, recipe, verdict, _) {
    verdict == verdicts.judge(batch, recipe) and any assignment in assignments {
      assignment.batch == batch and book.recipes.get(assignment.choice.position)?.recipe == recipe
    }
  }

  var tallies = List.filled(book.recipes.size, Tally {}), total = Tally {}
  io.with_stdout(add => {
    for assignment in assignments {
      Assignment { batch, choice } = assignment
      named = book.recipes[choice.position]
      verdict = verdicts.judge(batch, named.recipe)
      total.count(verdict)
      tallies[choice.position].count(verdict)
      origin = Origin { recipe_name: named.name, reason: choice.reason }
      add("{report.batch_section(batch, named.recipe, verdict, origin)}\n")
    }

    for position, tally in tallies {
      if tally.batch_count() > 0 {
        add(report.total_line(tally, :recipe(book.recipes[position].name)))
      }
    }

    add(report.total_line(total, if day is some(date) { :day(date) } else { :whole_log }))
  })

  if total.failed == 0 { :all_passed } else { :some_failed }
}

fn parse_recipe_file(text: Str) -> RecipeFile {
  if book_file.parse(text) is some(book) { :book(book) } else { :single(recipe_file.parse(text)) }
}

// Both files are read whole before anything is printed, since a later line may fail any batch.
// The day's batches are chosen last, so that a fault on another day still refuses the log.
fn run(options: Options) -> Outcome {
  // A batch with no reading on the day is never shown.
  claim before report.batch_section(batch, _, _, _) { days.is_wanted(batch, options.day) }

  // Nor is it counted. Every other batch is, with all of its readings, so midnight hides nothing.
  claim before print_report(batches, _, _) {
    batches.size > 0 and any log_file.parse(_, _) returned whole {
      batches == whole.filter(batch => days.is_wanted(batch, options.day))
    }
  }

  claim before print_book_report(assignments, _, _) {
    assignments.size > 0
      and any Book.assign(_, _) returned whole {
        assignments == whole.filter(assignment => days.is_wanted(assignment.batch, options.day))
      }
  }

  recipes = load("{options.recipe}", options.recipe.path(), parse_recipe_file)
  log_path = options.log.path()
  log_name = if log_path is none { "standard input" } else { options.log.text() }
  day = options.day
  match recipes {
    :single(recipe) => {
      batches =
        load(log_name, log_path, text => days.select(log_file.parse(text), day, batch => batch))
      print_report(batches, recipe, day)
    }
    :book(book) => {
      assignments = load(log_name, log_path, text => {
        days.select(book.assign(log_file.parse(text, book)), day, assignment => assignment.batch)
      })

      print_book_report(assignments, book, day)
    }
  }
}

fn stop(outcome: Outcome, message: Str) -> u8 {
  io.report(outcome.exit_code, "temper: {system.unquoted_line(message)}")
}

fn main() -> u8 {
  options = cli.read<Options>("temper") catch e { return cli.report(e) }
  outcome = run(options) catch failure {
    return match failure {
      Unusable(e) => stop(:bad_input, e.message)
      io.Error(e) => stop(:output_lost, "the report is incomplete: {e.unquoted()}")
    }
  }

  outcome.exit_code
}
