// The command line and the exit codes. The whole command's other tests are in command/, by subject.
import random
import server/scenarios { CommandResult, run_command, write_file }
import ./batches { Reading }
import ./command/helpers {
  check_files, dark_milk_book, day_book, expect_as_modeled, good_dark, good_dark_milk, good_log,
  good_milk, header, hot_dark, hot_dark_milk, long_holds_recipe, outline, recipe_header,
  recipe_text, refused, rows_of,
}
import ./model { Row }
import ./seasons { Lots, Page, Stem, book_rows, book_text, listed_pages, log_text, season_days }
import ./trials { Edit, MaxGap, Plan, edited_batch }

// Runs a scene on a simulated machine, which has the real main, a recipe and a log that passes.
pub fn with_tool(scene: fn()) {
  scenarios.run(main, autostart: false, files: [("recipe", recipe_text), ("log", good_log)], scene)
}

test "a log that passes exits with 0, from a file or from standard input" with scenarios {
  with_tool(() => {
    result = run_command("recipe log")
    expect result.exit_code == 0 and result.stderr == ""
    expect outline(result) == ["PASS  a", "1 batch: 1 passed, 0 failed"]
    expect run_command("recipe -", input: good_log) == result
  })
}

test "one failed batch exits with 1, and the others are still judged" with scenarios {
  with_tool(() => {
    result = run_command("recipe -", input: "{good_log}\nb,2027-01-06 09:00,46")
    expect result.exit_code == 1
    expect outline(result) == ["PASS  a", "FAIL  b", "2 batches: 1 passed, 1 failed"]
  })
}

test "a name that only looks the same doesn't hide an overheating from its batch" with scenarios {
  name = each("\u{feff}dark 2", "dark 2\u{200b}", "dark\u{a0}2")
  log = "{good_log.replace("\na,", "\ndark 2,")}\n{name},2027-01-06 09:06,40"
  with_tool(() => {
    expect outline(run_command("recipe -", input: log))
      == ["FAIL  dark 2", "1 batch: 0 passed, 1 failed"]
  })
}

test "a file that can't be used is named" with scenarios {
  with_tool(() => {
    write_file("empty", "")
    write_file("latin1", [u8(0xb0), 'C'])
    expect run_command("missing log") == refused("missing: no such file or folder")
    expect run_command("recipe missing") == refused("missing: no such file or folder")
    expect run_command("empty log") == refused("empty: the recipe has no melt line")
    expect run_command("recipe latin1") == refused("latin1, line 1: this isn't UTF-8 text")
    expect run_command("recipe").exit_code == 2
  })
}

test "a short warm hold isn't blamed on the order, though the batch cooled through that band"
    with scenarios {
  log = header + rows_of("a", "46 46 46 46 38 32 31.5 31 29 27.5 27.5 27.5 27.5 31.5 31.5")
  with_tool(() => {
    result = check_files(long_holds_recipe, log)
    expect result.exit_code == 1
    expect result.stdout.lines()[7..11] == [
      "  warm     FAILED  never held at 31 to 32 for 2m without a break after the cool hold",
      "      line 7   2027-01-06 09:05  32    too early: the previous hold is only complete at line 14",
      "      line 15  2027-01-06 09:13  31.5  stretch 1 of 1 begins",
      "      line 16  2027-01-06 09:14  31.5  stretch 1 of 1 lasts 1m, which is 1m short, and the readings end",
    ]
  })
}

test "a cool hold that only came before the melt hold is missing after it" with scenarios {
  log = header + rows_of("a", "27.5 27.5 27.5 27.5 46 46 46 46 31.5 31.5 31.5")
  with_tool(() => {
    result = check_files(long_holds_recipe, log)
    expect result.exit_code == 1
    expect result.stdout.lines()[4..7] == [
      "  cool     FAILED  never held at 27 to 28 for 3m without a break after the melt hold",
      "      line 2   2027-01-06 09:00  27.5  too early: the previous hold is only complete at line 9",
      "      line 10  2027-01-06 09:08  31.5  closest reading, still above the band",
    ]
  })
}

test "on a mixed day, each batch is judged by the recipe that its name begins with" with scenarios {
  rows = rows_of("milk-1", good_milk)
    + rows_of("70% Peru", good_dark)
    + rows_of("milk-2", "{good_milk} 31")
  log = header + rows.lines().sorted_by(row => "{row.split(',').get(1) else ""}").join("\n")
  report = """
    PASS  milk-1
      recipe   Milk (batch name begins with milk-)
      melt     ok      held at 40 to 45 for 1m
          line 2  2027-01-06 09:00  42  hold begins
          line 5  2027-01-06 09:01  43  hold is complete
      cool     ok      held at 26 to 27 for 1m
          line 8   2027-01-06 09:02  26.5  hold begins
          line 11  2027-01-06 09:03  26.4  hold is complete
      warm     ok      held at 29 to 30 for 1m
          line 14  2027-01-06 09:04  29.2  hold begins
          line 17  2027-01-06 09:05  29.6  hold is complete
      ceiling  ok      never above 30.5 after the cool hold
          line 17  2027-01-06 09:05  29.6  highest reading

    PASS  70% Peru
      recipe   Dark (batch name begins with 70%)
      melt     ok      held at 45 to 50 for 1m
          line 3  2027-01-06 09:00  46  hold begins
          line 6  2027-01-06 09:01  47  hold is complete
      cool     ok      held at 27 to 28 for 1m
          line 9   2027-01-06 09:02  27.5  hold begins
          line 12  2027-01-06 09:03  27.4  hold is complete
      warm     ok      held at 31 to 32 for 1m
          line 15  2027-01-06 09:04  31.2  hold begins
          line 18  2027-01-06 09:05  31.6  hold is complete
      ceiling  ok      never above 32.5 after the cool hold
          line 18  2027-01-06 09:05  31.6  highest reading

    FAIL  milk-2
      recipe   Milk (batch name begins with milk-)
      melt     ok      held at 40 to 45 for 1m
          line 4  2027-01-06 09:00  42  hold begins
          line 7  2027-01-06 09:01  43  hold is complete
      cool     ok      held at 26 to 27 for 1m
          line 10  2027-01-06 09:02  26.5  hold begins
          line 13  2027-01-06 09:03  26.4  hold is complete
      warm     ok      held at 29 to 30 for 1m
          line 16  2027-01-06 09:04  29.2  hold begins
          line 19  2027-01-06 09:05  29.6  hold is complete
      ceiling  FAILED  above 30.5 after the cool hold, which melts the seed crystals
          line 20  2027-01-06 09:06  31  too hot

    1 batch of Dark: 1 passed, 0 failed
    2 batches of Milk: 1 passed, 1 failed
    3 batches: 2 passed, 1 failed
    """

  with_tool(() => {
    expect check_files(day_book, log) == CommandResult { exit_code: 1, stdout: "{report}\n" }
  })
}

test "one row names a recipe for its whole batch, and outranks the batch's name" with scenarios {
  log = recipe_header
    + rows_of("dark-7", good_milk, ["", "", "", " MILK ", "", "milk"])
    + rows_of("dark-8", good_dark, [""; 6])
  with_tool(() => {
    result = check_files(day_book, log)
    expect result.exit_code == 0
    expect outline(result) == [
      "PASS  dark-7",
      "  recipe   Milk (named on line 5)",
      "PASS  dark-8",
      "  recipe   Dark (batch name begins with dark-)",
      "1 batch of Dark: 1 passed, 0 failed",
      "1 batch of Milk: 1 passed, 0 failed",
      "2 batches: 2 passed, 0 failed",
    ]
  })
}

test "the longest beginning wins, and its recipe's max-gap touches no other" with scenarios {
  readings = "46 47 27.5 27.4 31 31"
  log = header + rows_of("Dark-Milk-3", readings, step: 2m) + rows_of("dark-3", readings, step: 2m)
  with_tool(() => {
    result = check_files(day_book, log)
    expect result.exit_code == 1 and result.stdout.contains("since line 2 (max-gap is 1m)")
    expect outline(result) == [
      "FAIL  Dark-Milk-3",
      "  recipe   Dark milk (batch name begins with dark-milk-)",
      "PASS  dark-3",
      "  recipe   Dark (batch name begins with dark-)",
      "1 batch of Dark: 1 passed, 0 failed",
      "1 batch of Dark milk: 0 passed, 1 failed",
      "2 batches: 1 passed, 1 failed",
    ]
  })
}

test "nothing is judged if the log and the book don't settle a batch's recipe" with scenarios {
  (log, message) = each(
    (
      recipe_header + rows_of("lot 9", good_dark, ["Dark", "", "", "", "Milk", ""]),
      `line 6: this row names a different recipe from its batch's row on line 2`,
    ),
    (
      recipe_header + rows_of("dark-1", good_dark, ["", "", "Drak", "", "", ""]),
      `line 4: the book has no recipe "Drak": it has "Dark", "Dark milk", "Milk"`,
    ),
    (
      header + rows_of("dark-1", good_dark) + rows_of("ruby-1", good_milk),
      `line 8: the batch "ruby-1" has no recipe: name one in a recipe column, or list how its name begins on a batches line`,
    ),
  )

  with_tool(() => {
    expect check_files(day_book, log) == refused("log, {message}")
  })
}

test "a file with no recipe line ignores the log's recipe column" with scenarios {
  log = recipe_header + rows_of("lot 9", good_dark, ["Dark", "", "", "", "Milk", ""])
  with_tool(() => {
    result = check_files(recipe_text, log)
    expect outline(result) == ["PASS  lot 9", "1 batch: 1 passed, 0 failed"]
    expect result == check_files(recipe_text, header + rows_of("lot 9", good_dark))
  })
}

test "a recipe's name or a beginning can't forge a line of the report" with scenarios {
  with_tool(() => {
    result = check_files(
      "recipe D\u{1b}[2J\nbatches a\tb\n{recipe_text}",
      header + rows_of("a b", good_dark),
    )
    expect outline(result)[1..3] == [
      "  recipe   D\u{fffd}[2J (batch name begins with a\u{fffd}b)",
      "1 batch of D\u{fffd}[2J: 1 passed, 0 failed",
    ]
  })
}

fn season_log() -> Text {
  header
    + rows_of("lot-1", hot_dark, start: "2027-01-05 09:00")
    + rows_of("lot-2", good_dark, start: "2027-01-06 09:00")
    + rows_of("lot-3", good_dark, start: "2027-01-07 09:00")
    + rows_of("lot-4", hot_dark, start: "2027-01-07 14:00")
}

test "one day is reported by the whole log's lines, and other days' failures don't count"
    with scenarios {
  report = """
    PASS  lot-2
      melt     ok      held at 45 to 50 for 1m
          line 9   2027-01-06 09:00  46  hold begins
          line 10  2027-01-06 09:01  47  hold is complete
      cool     ok      held at 27 to 28 for 1m
          line 11  2027-01-06 09:02  27.5  hold begins
          line 12  2027-01-06 09:03  27.4  hold is complete
      warm     ok      held at 31 to 32 for 1m
          line 13  2027-01-06 09:04  31.2  hold begins
          line 14  2027-01-06 09:05  31.6  hold is complete
      ceiling  ok      never above 32.5 after the cool hold
          line 14  2027-01-06 09:05  31.6  highest reading

    1 batch on 2027-01-06: 1 passed, 0 failed
    """

  with_tool(() => {
    expect check_files(recipe_text, season_log(), day: "2027-01-06")
      == CommandResult { exit_code: 0, stdout: "{report}\n" }
  })
}

test "a failure on the day exits with 1, and without a day every batch counts" with scenarios {
  with_tool(() => {
    day = check_files(recipe_text, season_log(), day: "2027-01-07")
    expect day.exit_code == 1 and day.stdout.contains("line 27  2027-01-07 14:06  33.1  too hot")
    expect outline(day)
      == ["PASS  lot-3", "FAIL  lot-4", "2 batches on 2027-01-07: 1 passed, 1 failed"]

    season = run_command("recipe log")
    expect season.exit_code == 1
    expect outline(season) == [
      "FAIL  lot-1",
      "PASS  lot-2",
      "PASS  lot-3",
      "FAIL  lot-4",
      "4 batches: 2 passed, 2 failed",
    ]
  })
}

test "a recipe that only other days use has no total" with scenarios {
  log = header
    + rows_of("dark-milk-1", good_dark, start: "2027-01-05 09:00")
    + rows_of("dark-2", hot_dark, start: "2027-01-05 11:00")
    + rows_of("milk-3", good_milk, start: "2027-01-06 09:00")
    + rows_of("dark-4", good_dark, start: "2027-01-06 11:00")
  with_tool(() => {
    write_file("recipe", day_book)
    result = run_command("--day 2027-01-06 recipe -", input: log)
    expect result.exit_code == 0
    expect outline(result) == [
      "PASS  milk-3",
      "  recipe   Milk (batch name begins with milk-)",
      "PASS  dark-4",
      "  recipe   Dark (batch name begins with dark-)",
      "1 batch of Dark: 1 passed, 0 failed",
      "1 batch of Milk: 1 passed, 0 failed",
      "2 batches on 2027-01-06: 2 passed, 0 failed",
    ]
  })
}

test "a UTC offset doesn't move a batch to another day" with scenarios {
  log = header
    + rows_of("east", good_dark, start: "2027-01-06 00:10", zone: "+01:00")
    + rows_of("west", hot_dark, start: "2027-01-05 22:10", zone: "-05:00")
  with_tool(() => {
    result = check_files(recipe_text, log, day: "2027-01-06")
    expect result.exit_code == 0
    expect outline(result) == ["PASS  east", "1 batch on 2027-01-06: 1 passed, 0 failed"]
  })
}

test "a batch that runs past midnight gets its whole verdict on both days" with scenarios {
  // The first has its holds on two days, and the second overheats at 00:00.
  (start, temperatures, exit_code) = each(("23:57", good_dark, 0), ("23:54", hot_dark, 1))
  log = header + rows_of("dark-1", temperatures, start: "2027-01-05 {start}")
  recipe = each(recipe_text, day_book)
  day = each("2027-01-05", "2027-01-06")
  with_tool(() => {
    result = check_files(recipe, log, day)
    expect result.exit_code == exit_code
    expect result.stdout == run_command("recipe log").stdout.replace("batch:", "batch on {day}:")
  })
}

test "a name in Turkish capitals gets its own recipe, and keeps its readings" with scenarios {
  log = header
    + rows_of("DARK-FINDIKLI-42", hot_dark_milk)
    + rows_of("dark-bitter-43", good_dark)
    + "DARK-BİTTER-43,2027-01-06 09:06,32.9\n"
    + rows_of("dark-Fındık-44", good_dark)
    + "DARK-FINDIK-44,2027-01-06 09:06,32.9\n"
  with_tool(() => {
    result = check_files(dark_milk_book("dark-fındıklı-"), log)
    expect result.exit_code == 1
    expect outline(result) == [
      "FAIL  DARK-FINDIKLI-42",
      "  recipe   Dark milk (batch name begins with dark-fındıklı-)",
      "FAIL  dark-bitter-43",
      "  recipe   Dark (batch name begins with dark-)",
      "FAIL  dark-Fındık-44",
      "  recipe   Dark (batch name begins with dark-)",
      "2 batches of Dark: 0 passed, 2 failed",
      "1 batch of Dark milk: 0 passed, 1 failed",
      "3 batches: 0 passed, 3 failed",
    ]
  })
}

test "a row may name its recipe in Turkish capitals" with scenarios {
  log = recipe_header + rows_of("dark-1", good_dark_milk, ["FINDIKLI BİTTER"; 6])
  with_tool(() => {
    expect outline(check_files(dark_milk_book("nut-", "Fındıklı bitter"), log)).first_items(2)
      == ["PASS  dark-1", "  recipe   Fındıklı bitter (named on line 2)"]
  })
}

test "a day with no readings is refused by name" with scenarios {
  recipe = each(recipe_text, "recipe Dark\nbatches lot-\n{recipe_text}")
  with_tool(() => {
    expect check_files(recipe, season_log(), day: "2027-01-16")
      == refused("log: the log has no readings on 2027-01-16")
  })
}

test "a day has to exist, and be written as YYYY-MM-DD" with scenarios {
  day = each(
    "2027-02-30",
    "2027-02-29",
    "2027-13-01",
    "2027-01-00",
    "2027-1-6",
    "2027-01",
    "20270106",
    "06-01-2027",
    "2027/01/06",
    "2027-01-06T09:00",
    "2027-01-+6",
    "+027-01-06",
    "today",
    "",
  )

  with_tool(() => {
    result = run_command("--day={day} recipe log")
    expect result.exit_code == 2 and result.stdout == "" and result.stderr.contains("--day")
  })
}

test "a fault on another day refuses the log, as it does without a day" with scenarios {
  (recipe, rows) = each(
    (recipe_text, "dark-1,2027-01-05 09:01,4b,"),
    (recipe_text, "dark-1,2027-01-05 08:59,46,"),
    (day_book, "dark-1,2027-01-05 09:01,46,Drak"),
    (day_book, "dark-1,2027-01-05 09:01,46,Milk"),
    (day_book, "ruby-1,2027-01-05 09:01,46,"),
  )

  today = rows_of("dark-2", good_dark, [""; 6])
  log = "{recipe_header}dark-1,2027-01-05 09:00,46,Dark\n{rows}\n{today}"
  day = each("2027-01-06", "2027-01-16")
  with_tool(() => {
    result = check_files(recipe, log, day)
    expect result.exit_code == 2 and result.stderr.starts_with("temper: log, line 3: ")
    expect result == run_command("recipe log")
  })
}

test "a missed hold is explained by a reading outside the band, a gap and the log's end"
    with scenarios {
  log = """
    batch,time,temperature
    a,2027-01-06 09:00,46
    a,2027-01-06 09:01,47
    a,2027-01-06 09:02,27.5
    a,2027-01-06 09:03,27.4
    a,2027-01-06 09:04,28.1
    a,2027-01-06 09:05,27
    a,2027-01-06 09:06,28
    a,2027-01-06 09:08,27.2
    """

  report = """
    FAIL  a
      melt     ok      held at 45 to 50 for 1m
          line 2  2027-01-06 09:00  46  hold begins
          line 3  2027-01-06 09:01  47  hold is complete
      cool     FAILED  never held at 27 to 28 for 2m without a break
          line 4  2027-01-06 09:02  27.5  stretch 1 of 3 begins
          line 5  2027-01-06 09:03  27.4  stretch 1 of 3 lasts 1m, which is 1m short
          line 6  2027-01-06 09:04  28.1  above the band
          line 7  2027-01-06 09:05  27    stretch 2 of 3 begins
          line 8  2027-01-06 09:06  28    stretch 2 of 3 lasts 1m, which is 1m short
          line 9  2027-01-06 09:08  27.2  gap of 2m since line 8 (max-gap is 1m30s)
          line 9  2027-01-06 09:08  27.2  stretch 3 of 3 lasts 0s, which is 2m short, and the readings end
      warm     -       counts only after a complete cool hold
      ceiling  -       counts only after a complete cool hold

    1 batch: 0 passed, 1 failed
    """

  with_tool(() => {
    expect check_files(recipe_text.replace("28 for 1m", "28 for 2m"), log)
      == CommandResult { exit_code: 1, stdout: "{report}\n" }
  })
}

test "a day's batch may name the recipe #2 under the heading RECİPE, and fail the ceiling twice"
    with scenarios {
  book = """
    recipe#2  # was Dark
    batches lot #2
    melt 45 to 50 for 1m
    cool 27 to 28 for 1m
    warm 31 to 32 for 1m
    ceiling 32.5#2
    recipe Milk
    batches lot
    melt 40 to 45 for 1m
    cool 26 to 27 for 1m
    warm 29 to 30 for 1m
    ceiling 30.5
    """

  log = """
    batch,time,temperature,RECİPE
    lot 1,2027-01-05 09:00,42,
    lot 9,2027-01-06 09:00,46,
    lot 9,2027-01-06 09:01,47,
    lot 9,2027-01-06 09:02,27.5,#2
    lot 9,2027-01-06 09:03,27.4,
    lot 9,2027-01-06 09:04,33,
    lot 9,2027-01-06 09:05,34,
    lot 9,2027-01-06 09:06,34,
    lot 9,2027-01-06 09:07,31.2,
    lot 9,2027-01-06 09:08,31.6,
    lot 9,2027-01-06 09:10,31,
    """

  report = """
    FAIL  lot 9
      recipe   #2 (named on line 5)
      melt     ok      held at 45 to 50 for 1m
          line 3  2027-01-06 09:00  46  hold begins
          line 4  2027-01-06 09:01  47  hold is complete
      cool     ok      held at 27 to 28 for 1m
          line 5  2027-01-06 09:02  27.5  hold begins
          line 6  2027-01-06 09:03  27.4  hold is complete
      warm     ok      held at 31 to 32 for 1m
          line 10  2027-01-06 09:07  31.2  hold begins
          line 11  2027-01-06 09:08  31.6  hold is complete
      ceiling  FAILED  above 32.5 after the cool hold, which melts the seed crystals
          line 8  2027-01-06 09:05  34  highest of 3 too hot, from line 7 to line 9
      ceiling  FAILED  could have gone above 32.5 during a long gap
          line 12  2027-01-06 09:10  31  gap of 2m since line 11 (max-gap is 1m30s)

    1 batch of #2: 0 passed, 1 failed
    1 batch on 2027-01-06: 0 passed, 1 failed
    """

  with_tool(() => {
    expect check_files(book, log, day: "2027-01-06")
      == CommandResult { exit_code: 1, stdout: "{report}\n" }
  })
}

test "the help mentions books and --day" with scenarios {
  with_tool(() => {
    expect run_command("--help").stdout.contains("a book of recipes")
    expect run_command("--help").stdout.contains("--day YYYY-MM-DD")
  })
}

test "under any recipe, two interleaved batches get the whole report of a slow model" (
  plan: Plan,
  a_edits: List<Edit>,
  b_edits: List<Edit>,
) with scenarios {
  var rows = List<Row>()
  for (name, edits) in [("a", a_edits), ("b", b_edits)] {
    var at = Moment.from_seconds(86_200)  // The batches run past midnight.
    for (wait, temperature) in edited_batch(plan.recipe(), edits) {
      at += wait
      rows.push(Row { name, reading: Reading { line: 0, at, time_text: "{at}", temperature } })
    }
  }

  rows.sort_by(row => row.reading.at)
  var log = "batch,time,temperature\n"
  for index, edit row in rows {
    row.reading.line = index + 2
    log.add("{row.name},{row.reading.time_text},{row.reading.temperature}\n")
  }

  with_tool(() => {
    write_file("recipe", plan.recipe_lines().join("\n"))
    expect_as_modeled(run_command("recipe -", input: log), rows, :single(plan.recipe()))
  })
}

// The model gives each batch its own recipe and no other, and chooses it in any order of the book.
test "under any book, in any order, a mixed day gets the whole report of a slow model" (
  shared: MaxGap,
  first: Page,
  others: List<Page>,
  lots: Lots,
  may_disagree: Bool,
  seed: u64,
) with scenarios {
  // The last page lists whatever is left, so that most logs can be judged.
  last = Page { ..first, stems: each([], [Stem.letter, :seventy], Stem.all) }
  var book = listed_pages(others + [first, last], shared), rng = random.new(seed)
  rows = book_rows(lots, book, may_disagree)
  log = log_text(rows)
  with_tool(
    () => for _ in 0..3 {
      expect_as_modeled(check_files(book_text(book, shared), log), rows, :book(book))
      rng.shuffle(edit book)
    }
  )
}

test "under a book or a single recipe, each day of a season gets the whole report of a slow model" (
  first: Page,
  others: List<Page>,
  lots: Lots,
  may_disagree: Bool,
) with scenarios {
  book = listed_pages(others + [Page { ..first, stems: Stem.all }], :left_out)
  rows = book_rows(lots, book, may_disagree)
  log = log_text(rows)
  single = first.plan.recipe_lines().join("\n")
  with_tool(
    () => for day in season_days {
      expect_as_modeled(check_files(book_text(book, :left_out), log, day), rows, :book(book), day)
      expect_as_modeled(check_files(single, log, day), rows, :single(first.plan.recipe()), day)
    }
  )
}
