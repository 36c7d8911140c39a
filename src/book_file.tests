import random
import ./input { InputError }
import ./recipes { Recipe }
import ./samples { dark }
import ./trials { Bands, MaxGap, Plan }

const book_lines: [Str] = [
  "max-gap 2m",
  "recipe Dark",
  "batches dark-, 70%",
  "melt 45 to 50 for 2m",
  "cool 27 to 28 for 2m",
  "warm 31 to 32 for 1m",
  "ceiling 32.5",
  "",
  "recipe Dark milk",
  "batches dark-milk-",
  "melt 45 to 50 for 2m",
  "cool 27 to 28 for 2m",
  "warm 31 to 32 for 1m",
  "ceiling 31.5",
  "max-gap 1m",
]

// The sample book, with one of its lines replaced.
fn book_with(line: Size, replacement: Str) -> Text {
  var lines = copy book_lines
  lines[line - 1] = replacement
  lines.join("\n")
}

fn book_of(text: Str) -> Book { parse(text) else panic("this isn't a book") }

fn refusal(line: Size, replacement: Str) -> Text {
  _ = book_of(book_with(line, replacement)) catch e {
    return if e.line is some(at) { "{at}: {e.message}" } else { e.message }
  }

  "accepted"
}

test "each recipe has its own settings, and the shared max-gap if it has none" {
  expect book_of(book_lines.join("\n")).recipes == [
    NamedRecipe { name: "Dark", line: 2, recipe: Recipe { ..dark, max_gap: 2m } },
    NamedRecipe {
      name: "Dark milk",
      line: 9,
      recipe: Recipe { ..dark, ceiling: 31.5, max_gap: 1m },
    },
  ]
  expect book_of(book_with(1, "")).recipes[0].recipe.max_gap == 90s
}

test "a file with no recipe line isn't a book, whatever else it has" {
  expect parse(each("", "batches dark-", "# recipe Dark", "recipes Dark", "max-gap 0s")) is none
}

test "names and beginnings keep their spelling, without the spaces around them or a comment" {
  lines = "\u{feff} RECIPE\t\u{a0}Dark,  70%  # Peru\r\nBatches A  b ,\u{a0}c\t# d, e\r\n"
  book = book_of(lines + book_lines[3..7].join("\r\n"))
  expect book.recipes.map(named => named.name) == ["Dark,  70%"]
  expect book.beginnings.values().map(beginning => beginning.text) == ["A  b", "c"]
}

test "a name that's empty or taken is refused" {
  expect refusal(9, each("recipe", "recipe # Milk", "recipe# Milk", "recipe \u{200b}"))
    == "9: this recipe has no name"
  expect refusal(9, "recipe DARK") == `9: "DARK" is already the name of the recipe on line 2`
}

test "a beginning that's empty or already listed is refused, and so is a second batches line" {
  expect refusal(10, each("batches", "batches # a", "batches a,", "batches ,a", "batches a, ,b"))
    == `10: a beginning is empty: list them as in "batches dark-, 70%"`
  expect refusal(10, "batches a, Dark-") == `10: "Dark-" was already listed on line 3`
  expect refusal(10, "batches a, A") == `10: "A" was already listed on line 10`
  expect refusal(8, "batches a") == "8: batches was already given on line 3"
  expect refusal(10, each("", "batches Dark")) == "accepted"
}

test "only one good max-gap may stand above the first recipe" {
  expect refusal(1, book_lines[each(2..7)])
    == "1: only max-gap may stand above the first recipe line"
  expect refusal(1, "max-gap 2m\nmax-gap 3m") == "2: max-gap was already given on line 1"

  // It's checked even if no recipe needs it.
  expect book_of("max-gap 0s\n{book_lines[8..].join("\n")}") fails InputError { line: some(1), .. }
}

test "a recipe that lacks a setting is refused by its recipe line, and borrows none" {
  (heading, line) = each((2, each(4..=7)), (9, each(11..=14)))
  keyword = book_lines[line - 1].cut(' ').0
  expect refusal(line, "") == "{heading}: the recipe has no {keyword} line"
}

test "a recipe in a book is refused for what a single one is, by its line in the book" {
  expect refusal(12, "cool 28 to 27 for 2m") == "12: write the lower end of the band first"
  expect refusal(14, "ceiling 30")
    == "14: the ceiling is below the whole warm band, so no batch could pass"
  expect refusal(15, "max-gap 0s") == "15: max-gap has to be more than zero"
  expect refusal(15, "ceiling 40") == "15: ceiling was already given on line 14"
  expect refusal(9, "recipy Milk")
    == `9: "recipy" isn't one of recipe, batches, melt, cool, warm, ceiling, max-gap`
}

test "no line of a book can hide another" {
  line = each(1..=book_lines.size)
  hider = each("\r", "\u{b}", "\u{c}", "\u{85}", "\u{2028}", "\u{2029}")
  message = refusal(line, "{book_lines[line - 1]} # note{hider}recipe Milk")
  expect message.starts_with("{line}: U+") and message.contains("could hide a line here")
}

test "any book reads back as it was written, with each recipe's lines in any order" (
  shared: MaxGap,
  first: Plan,
  others: List<Plan>,
  seed: u64,
) {
  var rng = random.new(seed), text = "{shared.line}\n", expected = List<(Text, Recipe)>()
  for index, plan in [first] + others {
    var lines = plan.recipe_lines() + ["batches a{index}-, b{index}-", "# recipe Old"]
    rng.shuffle(edit lines)
    text.add("recipe No. {index}\n{lines.join("\n")}\n")
    max_gap = if plan.max_gap is :left_out { shared.duration } else { plan.max_gap.duration }
    expected.push(("No. {index}", Recipe { ..plan.recipe(), max_gap }))
  }

  book = book_of(text)
  expect book.recipes.map(named => (named.name, named.recipe)) == expected
  expect book.beginnings.size == 2 * expected.size
  for index in 0..expected.size {
    for letter in ["a", "b"] { expect book.beginnings["{letter}{index}-"].position == index }
  }
}

// A word of a name or a beginning. It's unclear if a # in it could be meant as a comment.
table Word | text: Str | is_unclear: Bool {
  plain    | "ruby-"   | false
  accented | "café"    | false
  number   | "#2"      | false
  joined   | "no#90"   | false
  two      | "#0#1b"   | false
  tag      | "#old"    | true
  doubled  | "##2"     | true
  late     | "#2é#-"   | true
}

type Words = List<Word> where 1 <= it.size <= 3
type Phrases = List<Words> where 1 <= it.size <= 3

table Comment | text: Str {
  left_out    | ""
  empty       | " #"
  touching    | "# old"
  listing     | "  # a, #2, #old ##"
  tabbed      | "\t#\t2"
  no_break    | " #\u{a0}old"
}

test "all that's written before a comment counts in full, or the book is refused by that line" (
  phrases: Phrases,
) {
  // Each is made longer than the one before it, so that no two are the same.
  var written = List<Text>()
  for index, words in phrases {
    written.push(words.map(word => word.text).join(" ") + "x".repeat(index))
  }

  (line, keyword) = each((9, "Recipe"), (10, "BATCHES"))
  text = book_with(line, "{keyword} {written.join(", ")}{each(Comment.all).text}")
  if phrases.any(words => words.any(word => word.is_unclear)) {
    expect parse(text) fails InputError { line: some(at), .. } and at == line
  } else if line == 9 {
    expect book_of(text).recipes[1].name == written.join(", ")
  } else {
    expect book_of(text).beginnings.values()[2..].map(beginning => beginning.text) == written
  }
}

// Every kind of white space is below U+3001, and so are the digits of many scripts.
test "the character after a # settles whether it's in a name, begins a comment or is refused" {
  for code in u32(0)..=0x3001 {
    c = Char.of(code) else continue
    if c is '\n'..='\r' | '\u{85}' | '\u{2028}' | '\u{2029}' { continue }  // These end a line.
    line = "recipe Milk #{c}x"
    if "0123456789".contains("{c}") {
      expect book_of(book_with(9, line)).recipes[1].name == "Milk #{c}x"
    } else if c.is_space() {
      expect book_of(book_with(9, line)).recipes[1].name == "Milk"
    } else {
      expect refusal(9, line).starts_with("9: a # here")
    }
  }
}

test "a # straight after the keyword follows the same rule" {
  expect book_of(book_with(9, "recipe#2")).recipes[1].name == "#2"
  expect refusal(9, "recipe#Milk").starts_with("9: a # here")
  expect refusal(10, "batches#old").starts_with("10: a # here")
}

test "on any other line of a book, every # begins a comment" {
  line = each(1, 4, 5, 6, 7, 8, 15)
  comment = each("#2", "#old", "##", "#recipe Milk #old", "#batches a")
  expect book_of(book_with(line, "{book_lines[line - 1]}{each("", " ")}{comment}")).recipes
    == book_of(book_lines.join("\n")).recipes
}
