import random
import ./recipes { Recipe }
import ./samples { dark, refusal, with_line }
import ./trials { Bands, MaxGap, Plan }

const book_lines: [Str] = [
  "max-gap 2m",
  "recipe Dark",
  "batches dark-, 70%",
  "melt 45 to 50 for 2m",
  "cool 27 to 28 for 2m",
  "warm 31 to 32 for 1m",
  "ceiling 32.5",
  "",
  "recipe Dark milk",
  "batches dark-milk-",
  "melt 45 to 50 for 2m",
  "cool 27 to 28 for 2m",
  "warm 31 to 32 for 1m",
  "ceiling 31.5",
  "max-gap 1m",
]

fn parse_book(text: Str) -> Book { parse(text) else panic("this isn't a book") }

test "each recipe has its own settings, and the shared max-gap if it has none" {
  expect parse_book(book_lines.join("\n")).recipes == [
    NamedRecipe { name: "Dark", line: 2, recipe: Recipe { ..dark, max_gap: 2m } },
    NamedRecipe {
      name: "Dark milk",
      line: 9,
      recipe: Recipe { ..dark, ceiling: 31.5, max_gap: 1m },
    },
  ]
  expect parse_book(with_line(book_lines, 1, "")).recipes[0].recipe.max_gap == 90s
}

test "a file with no recipe line isn't a book, whatever else it has" {
  expect parse(each("", "batches dark-", "# recipe Dark", "recipes Dark", "max-gap 0s")) is none
}

test "names and beginnings keep their spelling, without the spaces around them or a comment" {
  lines = "\u{feff} RECIPE\t\u{a0}Dark,  70%  # Peru\r\nBatches A  b ,\u{a0}c\t# d, e\r\n"
  book = parse_book(lines + book_lines[3..7].join("\r\n"))
  expect book.recipes.map(named => named.name) == ["Dark,  70%"]
  expect book.beginnings.values().map(beginning => beginning.text) == ["A  b", "c"]
}

test "a name that's empty or taken is refused" {
  expect refusal(book_lines, 9, each("recipe", "recipe # Milk", "recipe# Milk", "recipe \u{200b}"))
    == "line 9: this recipe has no name"
  expect refusal(book_lines, 9, "recipe DARK")
    == `line 9: "DARK" is already the name of the recipe on line 2`
}

test "a beginning that's empty or already listed is refused, and so is a second batches line" {
  expect refusal(
    book_lines,
    10,
    each("batches", "batches # a", "batches a,", "batches ,a", "batches a, ,b"),
  ) == `line 10: a beginning is empty: list them as in "batches dark-, 70%"`
  expect refusal(book_lines, 10, "batches a, Dark-")
    == `line 10: "Dark-" was already listed on line 3`
  expect refusal(book_lines, 10, "batches a, A") == `line 10: "A" was already listed on line 10`
  expect refusal(book_lines, 8, "batches a") == "line 8: batches was already given on line 3"
  expect refusal(book_lines, 10, each("", "batches Dark")) == "accepted"
}

test "only one good max-gap may stand above the first recipe" {
  expect refusal(book_lines, 1, book_lines[each(2..7)])
    == "line 1: only max-gap may stand above the first recipe line"
  expect refusal(book_lines, 1, "max-gap 2m\nmax-gap 3m")
    == "line 2: max-gap was already given on line 1"

  // It's checked even if no recipe needs it.
  expect parse_book("max-gap 0s\n{book_lines[8..].join("\n")}") fails InputError {
    line: some(1),
    ..,
  }
}

test "a recipe that lacks a setting is refused by its recipe line, and borrows none" {
  (heading, line) = each((2, each(4..=7)), (9, each(11..=14)))
  keyword = book_lines[line - 1].cut(' ').0
  expect refusal(book_lines, line, "") == "line {heading}: the recipe has no {keyword} line"
}

test "a recipe in a book is refused for what a single one is, by its line in the book" {
  expect refusal(book_lines, 12, "cool 28 to 27 for 2m")
    == "line 12: write the lower end of the band first"
  expect refusal(book_lines, 14, "ceiling 30")
    == "line 14: the ceiling is below the whole warm band, so no batch could pass"
  expect refusal(book_lines, 15, "max-gap 0s") == "line 15: max-gap has to be more than zero"
  expect refusal(book_lines, 15, "ceiling 40") == "line 15: ceiling was already given on line 14"
  expect refusal(book_lines, 9, "recipy Milk")
    == `line 9: "recipy" isn't one of recipe, batches, melt, cool, warm, ceiling, max-gap`
}

test "no line of a book can hide another" {
  line = each(1..=book_lines.size)
  hider = each("\r", "\u{b}", "\u{c}", "\u{85}", "\u{2028}", "\u{2029}")
  message = refusal(book_lines, line, "{book_lines[line - 1]} # note{hider}recipe Milk")
  expect message.starts_with("line {line}: U+") and message.contains("could hide a line here")
}

test "any book reads back as it was written, with each recipe's lines in any order" (
  shared: MaxGap,
  first: Plan,
  others: List<Plan>,
  seed: u64,
) {
  var rng = random.new(seed), text = "{shared.line}\n", expected = List<(Text, Recipe)>()
  for index, plan in [first] + others {
    var lines = plan.recipe_lines() + ["batches a{index}-, b{index}-", "# recipe Old"]
    rng.shuffle(edit lines)
    text.add("recipe No. {index}\n{lines.join("\n")}\n")
    max_gap = if plan.max_gap is :left_out { shared.duration } else { plan.max_gap.duration }
    expected.push(("No. {index}", Recipe { ..plan.recipe(), max_gap }))
  }

  book = parse_book(text)
  expect book.recipes.map(named => (named.name, named.recipe)) == expected
  expect book.beginnings.size == 2 * expected.size
  for index in 0..expected.size {
    for letter in ["a", "b"] { expect book.beginnings["{letter}{index}-"].position == index }
  }
}

// A word of a name or a beginning. It's unclear if a # in it could be meant as a comment.
table Word | text: Str | is_unclear: Bool {
  plain    | "ruby-"   | false
  accented | "café"    | false
  number   | "#2"      | false
  joined   | "no#90"   | false
  two      | "#0#1b"   | false
  tag      | "#old"    | true
  doubled  | "##2"     | true
  late     | "#2é#-"   | true
}

type Words = List<Word> where 1 <= it.size <= 3
type Phrases = List<Words> where 1 <= it.size <= 3

table Comment | text: Str {
  left_out    | ""
  empty       | " #"
  touching    | "# old"
  listing     | "  # a, #2, #old ##"
  tabbed      | "\t#\t2"
  no_break    | " #\u{a0}old"
}

test "all that's written before a comment counts in full, or the book is refused by that line" (
  phrases: Phrases,
) {
  // Each is made longer than the one before it, so that no two are the same.
  var written = List<Text>()
  for index, words in phrases {
    written.push(words.map(word => word.text).join(" ") + "x".repeat(index))
  }

  (line, keyword) = each((9, "Recipe"), (10, "BATCHES"))
  text = with_line(book_lines, line, "{keyword} {written.join(", ")}{each(Comment.all).text}")
  if phrases.any(words => words.any(word => word.is_unclear)) {
    expect parse(text) fails InputError { line: some(at), .. } and at == line
  } else if line == 9 {
    expect parse_book(text).recipes[1].name == written.join(", ")
  } else {
    expect parse_book(text).beginnings.values()[2..].map(beginning => beginning.text) == written
  }
}

// Every kind of white space is below U+3001, and so are the digits of many scripts.
test "the character after a # settles whether it's in a name, begins a comment or is refused" {
  for code in u32(0)..=0x3001 {
    c = Char.of(code) else continue
    if c is '\n'..='\r' | '\u{85}' | '\u{2028}' | '\u{2029}' { continue }  // These end a line.
    line = "recipe Milk #{c}x"
    if "0123456789".contains("{c}") {
      expect parse_book(with_line(book_lines, 9, line)).recipes[1].name == "Milk #{c}x"
    } else if c.is_space() {
      expect parse_book(with_line(book_lines, 9, line)).recipes[1].name == "Milk"
    } else {
      expect refusal(book_lines, 9, line).starts_with("line 9: a # here")
    }
  }
}

test "a # straight after the keyword follows the same rule" {
  expect parse_book(with_line(book_lines, 9, "recipe#2")).recipes[1].name == "#2"
  expect refusal(book_lines, 9, "recipe#Milk").starts_with("line 9: a # here")
  expect refusal(book_lines, 10, "batches#old").starts_with("line 10: a # here")
}

test "on any other line of a book, every # begins a comment" {
  line = each(1, 4, 5, 6, 7, 8, 15)
  comment = each("#2", "#old", "##", "#recipe Milk #old", "#batches a")
  expect parse_book(
    with_line(book_lines, line, "{book_lines[line - 1]}{each("", " ")}{comment}")
  ).recipes == parse_book(book_lines.join("\n")).recipes
}
