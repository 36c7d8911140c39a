// Which of a book's recipes each batch gets, and how the report shows it.
import random
import server/scenarios { CommandResult }
import ../main { with_tool }
import ../seasons { Lots, Page, Stem, book_rows, book_text, listed_pages, log_text }
import ../trials { MaxGap }
import ./helpers {
  check_files, day_book, expect_as_modeled, good_dark, good_milk, header, outline, recipe_header,
  recipe_text, refused, rows_of,
}

test "on a mixed day, each batch is judged by the recipe that its name begins with" with scenarios {
  rows = rows_of("milk-1", good_milk)
    + rows_of("70% Peru", good_dark)
    + rows_of("milk-2", "{good_milk} 31")
  log = header + rows.lines().sorted_by(row => "{row.split(',').get(1) else ""}").join("\n")
  report = """
    PASS  milk-1
      recipe   Milk (batch name begins with milk-)
      melt     ok      held at 40 to 45 for 1m
          line 2  2027-01-06 09:00  42  hold begins
          line 5  2027-01-06 09:01  43  hold is complete
      cool     ok      held at 26 to 27 for 1m
          line 8   2027-01-06 09:02  26.5  hold begins
          line 11  2027-01-06 09:03  26.4  hold is complete
      warm     ok      held at 29 to 30 for 1m
          line 14  2027-01-06 09:04  29.2  hold begins
          line 17  2027-01-06 09:05  29.6  hold is complete
      ceiling  ok      never above 30.5 after the cool hold
          line 17  2027-01-06 09:05  29.6  highest reading

    PASS  70% Peru
      recipe   Dark (batch name begins with 70%)
      melt     ok      held at 45 to 50 for 1m
          line 3  2027-01-06 09:00  46  hold begins
          line 6  2027-01-06 09:01  47  hold is complete
      cool     ok      held at 27 to 28 for 1m
          line 9   2027-01-06 09:02  27.5  hold begins
          line 12  2027-01-06 09:03  27.4  hold is complete
      warm     ok      held at 31 to 32 for 1m
          line 15  2027-01-06 09:04  31.2  hold begins
          line 18  2027-01-06 09:05  31.6  hold is complete
      ceiling  ok      never above 32.5 after the cool hold
          line 18  2027-01-06 09:05  31.6  highest reading

    FAIL  milk-2
      recipe   Milk (batch name begins with milk-)
      melt     ok      held at 40 to 45 for 1m
          line 4  2027-01-06 09:00  42  hold begins
          line 7  2027-01-06 09:01  43  hold is complete
      cool     ok      held at 26 to 27 for 1m
          line 10  2027-01-06 09:02  26.5  hold begins
          line 13  2027-01-06 09:03  26.4  hold is complete
      warm     ok      held at 29 to 30 for 1m
          line 16  2027-01-06 09:04  29.2  hold begins
          line 19  2027-01-06 09:05  29.6  hold is complete
      ceiling  FAILED  above 30.5 after the cool hold, which melts the seed crystals
          line 20  2027-01-06 09:06  31  too hot

    1 batch of Dark: 1 passed, 0 failed
    2 batches of Milk: 1 passed, 1 failed
    3 batches: 2 passed, 1 failed
    """

  with_tool(() => {
    expect check_files(day_book, log) == CommandResult { exit_code: 1, stdout: "{report}\n" }
  })
}

test "one row names a recipe for its whole batch, and outranks the batch's name" with scenarios {
  log = recipe_header
    + rows_of("dark-7", good_milk, ["", "", "", " MILK ", "", "milk"])
    + rows_of("dark-8", good_dark, [""; 6])
  with_tool(() => {
    result = check_files(day_book, log)
    expect result.exit_code == 0
    expect outline(result) == [
      "PASS  dark-7",
      "  recipe   Milk (named on line 5)",
      "PASS  dark-8",
      "  recipe   Dark (batch name begins with dark-)",
      "1 batch of Dark: 1 passed, 0 failed",
      "1 batch of Milk: 1 passed, 0 failed",
      "2 batches: 2 passed, 0 failed",
    ]
  })
}

test "the longest beginning wins, and its recipe's max-gap touches no other" with scenarios {
  readings = "46 47 27.5 27.4 31 31"
  log = header + rows_of("Dark-Milk-3", readings, step: 2m) + rows_of("dark-3", readings, step: 2m)
  with_tool(() => {
    result = check_files(day_book, log)
    expect result.exit_code == 1 and result.stdout.contains("since line 2 (max-gap is 1m)")
    expect outline(result) == [
      "FAIL  Dark-Milk-3",
      "  recipe   Dark milk (batch name begins with dark-milk-)",
      "PASS  dark-3",
      "  recipe   Dark (batch name begins with dark-)",
      "1 batch of Dark: 1 passed, 0 failed",
      "1 batch of Dark milk: 0 passed, 1 failed",
      "2 batches: 1 passed, 1 failed",
    ]
  })
}

test "nothing is judged if the log and the book don't settle a batch's recipe" with scenarios {
  (log, message) = each(
    (
      recipe_header + rows_of("lot 9", good_dark, ["Dark", "", "", "", "Milk", ""]),
      `line 6: this row names a different recipe from its batch's row on line 2`,
    ),
    (
      recipe_header + rows_of("dark-1", good_dark, ["", "", "Drak", "", "", ""]),
      `line 4: the book has no recipe "Drak": it has "Dark", "Dark milk", "Milk"`,
    ),
    (
      header + rows_of("dark-1", good_dark) + rows_of("ruby-1", good_milk),
      `line 8: the batch "ruby-1" has no recipe: name one in a recipe column, or list how its name begins on a batches line`,
    ),
  )

  with_tool(() => {
    expect check_files(day_book, log) == refused("log, {message}")
  })
}

test "a file with no recipe line ignores the log's recipe column" with scenarios {
  log = recipe_header + rows_of("lot 9", good_dark, ["Dark", "", "", "", "Milk", ""])
  with_tool(() => {
    result = check_files(recipe_text, log)
    expect outline(result) == ["PASS  lot 9", "1 batch: 1 passed, 0 failed"]
    expect result == check_files(recipe_text, header + rows_of("lot 9", good_dark))
  })
}

// The model gives each batch its own recipe and no other, and chooses it in any order of the book.
test "under any book, in any order, a mixed day gets the whole report of a slow model" (
  shared: MaxGap,
  first: Page,
  others: List<Page>,
  lots: Lots,
  may_disagree: Bool,
  seed: u64,
) with scenarios {
  // The last page lists whatever is left, so that most logs can be judged.
  last = Page { ..first, stems: each([], [Stem.letter, :seventy], Stem.all) }
  var book = listed_pages(others + [first, last], shared), rng = random.new(seed)
  rows = book_rows(lots, book, may_disagree)
  log = log_text(rows)
  with_tool(
    () => for _ in 0..3 {
      expect_as_modeled(check_files(book_text(book, shared), log), rows, :book(book))
      rng.shuffle(edit book)
    }
  )
}
