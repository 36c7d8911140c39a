// Reads a book, in which each recipe runs from its `recipe` line to the next:
//
//     max-gap 2m  # for each recipe that has none of its own
//     recipe Dark
//     batches dark-, 70%, blend #2  # A comment here needs a space after its mark.
//     melt 45 to 50 for 3m
import unicode
import ./books { Book, NamedRecipe }
import ./input { InputError }
import ./keyword_lines { Line, keyword_of, read_lines, split_lines }
import ./recipe_file { default_max_gap, read_max_gap, read_recipe }
import ./recipes { is_sensible }

const keywords: List<Str> = ["recipe", "batches"] + recipe_file.settings

// Returns none if no line begins a recipe, since the file is then a single recipe.
pub fn parse(text: Str) -> Book? {
  claim if succeeds and result is some(book) {
    every named in book.recipes { is_sensible(named.recipe) }
  }

  texts = split_lines(text)
  var starts = List<Size>()
  for index, line in texts {
    if begins_recipe(line) { starts.push(index) }
  }

  max_gap = read_shared_max_gap(read_lines(texts[..try starts.first()], 1, keywords))
  var book = Book()
  for k, start in starts {
    end = starts.get(k + 1) else texts.size
    add_recipe(edit book, read_lines(texts[start..end], start + 1, keywords), max_gap)
  }

  book
}

fn begins_recipe(line: Str) -> Bool {
  keyword_of(line) is some(keyword) and keyword.equals_no_case_ascii("recipe")
}

fn read_shared_max_gap(lines: Map<Text, Line>) -> Duration {
  for keyword, line in lines {
    if keyword != "max-gap" {
      fail line.error("only max-gap may stand above the first recipe line")
    }
  }

  read_max_gap(lines, default_max_gap)
}

fn add_recipe(edit book: Book, lines: Map<Text, Line>, shared_max_gap: Duration) {
  heading = lines["recipe"]
  recipe = read_recipe(lines, shared_max_gap) catch e {
    // A missing setting has no line of its own, so its recipe's is named.
    fail InputError { ..e, line: e.line else heading.number }
  }

  named = NamedRecipe { name: heading.name_text(), line: heading.number, recipe }
  if lines.get("batches") is some(batches) {
    beginnings = batches.name_text().split(',').map(text => unicode.trim(text))
    book.add(named, beginnings, batches.number)
  } else {
    book.add(named, [], heading.number)
  }
}
