// Reads a book, in which each recipe runs from its `recipe` line to the next:
//
//     max-gap 2m  # for each recipe that has none of its own
//     recipe Dark
//     batches dark-, 70%, blend #2  # A comment here needs a space after its mark.
//     melt 45 to 50 for 3m
import unicode
import ./books { Book, NamedRecipe }
import ./recipe_file { Entry, default_max_gap, lines_of, read_entries, read_max_gap, read_recipe }
import ./recipes { is_sensible }

const keywords: List<Str> = ["recipe", "batches"] + recipe_file.settings

// Returns none if no line begins a recipe, since the file is then a single recipe.
pub fn parse(text: Str) -> Book? {
  claim if succeeds and result is some(book) {
    every named in book.recipes { is_sensible(named.recipe) }
  }

  lines = lines_of(text)
  var starts = List<Size>()
  for index, line in lines {
    if begins_recipe(line) { starts.push(index) }
  }

  max_gap = read_shared_max_gap(lines[..try starts.first()])
  var book = Book()
  for k, start in starts {
    end = starts.get(k + 1) else lines.size
    add_recipe(edit book, read_entries(lines[start..end], start + 1, keywords), max_gap)
  }

  book
}

fn begins_recipe(line: Str) -> Bool {
  recipe_file.split_line(line) is some((word, _)) and word.lower_ascii() == "recipe"
}

fn read_shared_max_gap(lines: [Str]) -> Duration {
  entries = read_entries(lines, 1, keywords)
  for keyword, entry in entries {
    if keyword != "max-gap" {
      fail entry.error("only max-gap may stand above the first recipe line")
    }
  }

  read_max_gap(entries, default_max_gap)
}

fn add_recipe(edit book: Book, entries: Map<Text, Entry>, shared_max_gap: Duration) {
  heading = entries["recipe"]
  recipe = read_recipe(entries, shared_max_gap)
  named = NamedRecipe { name: without_comment(heading), line: heading.line, recipe }
  if entries.get("batches") is some(batches) {
    beginnings = without_comment(batches).split(',').map(text => unicode.trim(text))
    book.add(named, beginnings, batches.line)
  } else {
    book.add(named, [], heading.line)
  }
}

// A name may hold a #, as "blend #2" does. One such as "#old" isn't guessed at, since taking it for
// a comment would drop the rest of a list.
fn without_comment(entry: Entry) -> Str {
  for at, byte in entry.text.bytes {
    if byte != '#' { continue }
    match entry.text[at + 1..].chars.first() {
      some('0'..='9') => {}
      some(next) if not next.is_space() => fail entry.error(
        "a # here needs a space after it to begin a comment, or a digit to be part of a name"
      )
      else => return unicode.trim(entry.text[..at])
    }
  }

  unicode.trim(entry.text)
}
