// A recipe, ways to make books, batches and faulty files, and one way to write an error, for the
// tests to share.
import ./assignments { RecipeFile }
import ./batches { Batch, Reading }
import ./books { Book, NamedRecipe }
import ./input { InputError }
import ./recipes { Phase, Recipe, Temperature }

pub const dark = Recipe {
  melt: Phase { low: 45, high: 50, hold: 2m },
  cool: Phase { low: 27, high: 28, hold: 2m },
  warm: Phase { low: 31, high: 32, hold: 1m },
  ceiling: 32.5,
  max_gap: 90s,
}

// Makes a book of dark recipes, from each one's name and beginnings.
pub fn book_of(recipes: [(Str, List<Str>)]) -> Book {
  var book = Book()
  for (name, beginnings) in recipes {
    book.add(NamedRecipe { name, line: 1, recipe: dark }, beginnings, 2)
  }

  book
}

// Each point is the time since the previous reading, and a temperature.
pub fn timed_batch(points: [(Duration, Temperature)]) -> Batch {
  var at = Moment.epoch(), readings = List<Reading>()
  for index, (wait, temperature) in points {
    at += wait
    readings.push(Reading { line: index + 2, at, time_text: "{at.seconds()}s", temperature })
  }

  var batch = Batch("sample", readings[0])
  for reading in readings[1..] {
    batch.add(reading) catch _ { panic("a wait is negative") }
  }

  batch
}

// Makes a batch with a reading each minute, from a text such as "46 47 - 46". A dash is a minute
// that has no reading.
pub fn batch_of(minutes: Str) -> Batch {
  var points = List<(Duration, Temperature)>(), wait = 0s
  for word in minutes.words() {
    if word != "-" {
      points.push((wait, Temperature.read(word) else panic("not a temperature")))
      wait = 0s
    }

    wait += 1m
  }

  timed_batch(points)
}

// Makes a file of these lines, with one of them replaced.
pub fn with_line(lines: [Str], line: Size, replacement: Str) -> Text {
  var changed = copy lines
  changed[line - 1] = replacement
  changed.join("\n")
}

pub fn error_text(error: InputError) -> Text {
  if error.line is some(line) { "line {line}: {error.message}" } else { error.message }
}

// Says why a recipe or a book is refused, or else "accepted".
pub fn refusal_of(text: Str) -> Text {
  _ = RecipeFile.parse(text) catch e { return error_text(e) }
  "accepted"
}

pub fn refusal(lines: [Str], line: Size, replacement: Str) -> Text {
  refusal_of(with_line(lines, line, replacement))
}
