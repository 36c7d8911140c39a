import ./batches { Naming }
import ./samples { batch_of, book_of, dark }

fn batch_named(name: Str) -> Batch { Batch(name, batch_of("46").readings[0]) }

fn chosen(book: Book, batch_name: Str) -> Text {
  choice = book.choose(batch_named(batch_name)) else return "none"
  :begins_with(beginning) = choice.reason else panic("no row names a recipe")
  "{book.recipes[choice.position].name} by {beginning}"
}

test "a batch gets the recipe with the longest beginning that its name has, in either order" {
  recipes: List<(Str, List<Str>)> = [("Dark", ["dark-", "70%"]), ("Dark milk", ["dark-milk-"])]
  book = book_of(each(recipes, recipes.reversed()))
  expect chosen(book, "Dark-Milk-3") == "Dark milk by dark-milk-"
  expect chosen(book, "dark-milk-") == "Dark milk by dark-milk-"
  expect chosen(book, "dark-milk") == "Dark by dark-"
  expect chosen(book, "70% Peru") == "Dark by 70%"
}

test "a beginning is plain text at the start of a name, even in a book of one recipe" {
  book = book_of([("Dark", ["dark-", "lot*", "b.?"])])
  expect chosen(book, each("dark", "my dark-1", "Dark", "lot 9", "b1", "ruby-1")) == "none"
  expect chosen(book, "lot*9") == "Dark by lot*"
  expect chosen(book_of([("Dark", [])]), "Dark") == "none"
}

test "a beginning ignores what batch names do, and nothing else" {
  book = book_of([("Coffee", ["Café  noir", "cafe"]), ("White", ["WEISS"]), ("Greek", ["ΟΔΟΣ"])])
  expect chosen(book, each("CAFE\u{301}\u{a0}NOIR 2", "\u{feff}ca\u{200b}fé noir2"))
    == "Coffee by Café  noir"
  expect chosen(book, each("café 2", "cafe\u{301} 2", "cafénoir")) == "none"
  expect chosen(book, "weiß-1") == "White by WEISS"
  expect chosen(book, "οδοσα") == "Greek by ΟΔΟΣ"
}

test "i, I, ı and İ are one letter in beginnings and in recipes' names" {
  listed = "k{each("i", "I", "ı", "İ")}r"
  written = "k{each("i", "I", "ı", "İ")}r"
  book = book_of([("Short", ["k"]), (listed, [listed])])
  expect chosen(book, "{written}-1") == "{listed} by {listed}"
  expect chosen(book, "kîr-1") == "Short by k"
  expect book.position_of(written) == 1
  expect book_of([(listed, []), (written, [])]) fails InputError { line: some(1), .. }
  expect book_of([("A", [listed]), ("B", [written])]) fails InputError { line: some(2), .. }
}

test "the longest beginning is the one that matches most, however it's padded" {
  book = book_of([("Short", ["a \u{200b}\u{200b}    b"]), ("Long", ["a b c"])])
  expect chosen(book, "a b c 1") == "Long by a b c"
}

test "a row that names a recipe outranks the batch's name" {
  book = book_of([("Dark", ["dark-"]), ("Milk", [])])
  var batch = batch_named(each("dark-7", "lot 9"))
  batch.naming = Naming { line: 5, position: 1 }
  expect book.choose(batch) == Choice { position: 1, reason: :named_on(5) }
}

test "a name or a beginning can't be empty, or be in the book twice" {
  blank = each("", "\u{a0}", "\u{200b}")
  expect book_of([(blank, [])]) fails InputError { line: some(1), .. }
  expect book_of([("Dark", ["dark-", blank])]) fails InputError { line: some(2), .. }

  again = each("dark milk", "DARK\u{a0} milk", "dark\u{200b} milk")
  expect book_of([("dark milk", []), (again, [])]) fails InputError { line: some(1), .. }
  expect book_of([("A", ["dark milk", again])]) fails InputError { line: some(2), .. }
  expect book_of([("A", ["dark milk"]), ("B", [again])]) fails InputError { line: some(2), .. }
}
