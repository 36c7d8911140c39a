// Checking one day of a log with --day.
import server/scenarios { CommandResult, run_command, write_file }
import ../main { with_tool }
import ../seasons { Lots, Page, Stem, book_rows, book_text, listed_pages, log_text, season_days }
import ./helpers {
  check_files, day_book, expect_as_modeled, good_dark, good_milk, header, hot_dark, outline,
  recipe_header, recipe_text, refused, rows_of,
}

fn season_log() -> Text {
  header
    + rows_of("lot-1", hot_dark, start: "2027-01-05 09:00")
    + rows_of("lot-2", good_dark, start: "2027-01-06 09:00")
    + rows_of("lot-3", good_dark, start: "2027-01-07 09:00")
    + rows_of("lot-4", hot_dark, start: "2027-01-07 14:00")
}

test "one day is reported by the whole log's lines, and other days' failures don't count"
    with scenarios {
  report = """
    PASS  lot-2
      melt     ok      held at 45 to 50 for 1m
          line 9   2027-01-06 09:00  46  hold begins
          line 10  2027-01-06 09:01  47  hold is complete
      cool     ok      held at 27 to 28 for 1m
          line 11  2027-01-06 09:02  27.5  hold begins
          line 12  2027-01-06 09:03  27.4  hold is complete
      warm     ok      held at 31 to 32 for 1m
          line 13  2027-01-06 09:04  31.2  hold begins
          line 14  2027-01-06 09:05  31.6  hold is complete
      ceiling  ok      never above 32.5 after the cool hold
          line 14  2027-01-06 09:05  31.6  highest reading

    1 batch on 2027-01-06: 1 passed, 0 failed
    """

  with_tool(() => {
    expect check_files(recipe_text, season_log(), day: "2027-01-06")
      == CommandResult { exit_code: 0, stdout: "{report}\n" }
  })
}

test "a failure on the day exits with 1, and without a day every batch counts" with scenarios {
  with_tool(() => {
    day = check_files(recipe_text, season_log(), day: "2027-01-07")
    expect day.exit_code == 1 and day.stdout.contains("line 27  2027-01-07 14:06  33.1  too hot")
    expect outline(day)
      == ["PASS  lot-3", "FAIL  lot-4", "2 batches on 2027-01-07: 1 passed, 1 failed"]

    season = run_command("recipe log")
    expect season.exit_code == 1
    expect outline(season) == [
      "FAIL  lot-1",
      "PASS  lot-2",
      "PASS  lot-3",
      "FAIL  lot-4",
      "4 batches: 2 passed, 2 failed",
    ]
  })
}

test "a recipe that only other days use has no total" with scenarios {
  log = header
    + rows_of("dark-milk-1", good_dark, start: "2027-01-05 09:00")
    + rows_of("dark-2", hot_dark, start: "2027-01-05 11:00")
    + rows_of("milk-3", good_milk, start: "2027-01-06 09:00")
    + rows_of("dark-4", good_dark, start: "2027-01-06 11:00")
  with_tool(() => {
    write_file("recipe", day_book)
    result = run_command("--day 2027-01-06 recipe -", input: log)
    expect result.exit_code == 0
    expect outline(result) == [
      "PASS  milk-3",
      "  recipe   Milk (batch name begins with milk-)",
      "PASS  dark-4",
      "  recipe   Dark (batch name begins with dark-)",
      "1 batch of Dark: 1 passed, 0 failed",
      "1 batch of Milk: 1 passed, 0 failed",
      "2 batches on 2027-01-06: 2 passed, 0 failed",
    ]
  })
}

test "a day's batch may name the recipe #2 under the heading RECİPE, and fail the ceiling twice"
    with scenarios {
  book = """
    recipe#2  # was Dark
    batches lot #2
    melt 45 to 50 for 1m
    cool 27 to 28 for 1m
    warm 31 to 32 for 1m
    ceiling 32.5#2
    recipe Milk
    batches lot
    melt 40 to 45 for 1m
    cool 26 to 27 for 1m
    warm 29 to 30 for 1m
    ceiling 30.5
    """

  log = """
    batch,time,temperature,RECİPE
    lot 1,2027-01-05 09:00,42,
    lot 9,2027-01-06 09:00,46,
    lot 9,2027-01-06 09:01,47,
    lot 9,2027-01-06 09:02,27.5,#2
    lot 9,2027-01-06 09:03,27.4,
    lot 9,2027-01-06 09:04,33,
    lot 9,2027-01-06 09:05,34,
    lot 9,2027-01-06 09:06,34,
    lot 9,2027-01-06 09:07,31.2,
    lot 9,2027-01-06 09:08,31.6,
    lot 9,2027-01-06 09:10,31,
    """

  report = """
    FAIL  lot 9
      recipe   #2 (named on line 5)
      melt     ok      held at 45 to 50 for 1m
          line 3  2027-01-06 09:00  46  hold begins
          line 4  2027-01-06 09:01  47  hold is complete
      cool     ok      held at 27 to 28 for 1m
          line 5  2027-01-06 09:02  27.5  hold begins
          line 6  2027-01-06 09:03  27.4  hold is complete
      warm     ok      held at 31 to 32 for 1m
          line 10  2027-01-06 09:07  31.2  hold begins
          line 11  2027-01-06 09:08  31.6  hold is complete
      ceiling  FAILED  above 32.5 after the cool hold, which melts the seed crystals
          line 8  2027-01-06 09:05  34  highest of 3 too hot, from line 7 to line 9
      ceiling  FAILED  could have gone above 32.5 during a long gap
          line 12  2027-01-06 09:10  31  gap of 2m since line 11 (max-gap is 1m30s)

    1 batch of #2: 0 passed, 1 failed
    1 batch on 2027-01-06: 0 passed, 1 failed
    """

  with_tool(() => {
    expect check_files(book, log, day: "2027-01-06")
      == CommandResult { exit_code: 1, stdout: "{report}\n" }
  })
}

test "a UTC offset doesn't move a batch to another day" with scenarios {
  log = header
    + rows_of("east", good_dark, start: "2027-01-06 00:10", zone: "+01:00")
    + rows_of("west", hot_dark, start: "2027-01-05 22:10", zone: "-05:00")
  with_tool(() => {
    result = check_files(recipe_text, log, day: "2027-01-06")
    expect result.exit_code == 0
    expect outline(result) == ["PASS  east", "1 batch on 2027-01-06: 1 passed, 0 failed"]
  })
}

test "a batch that runs past midnight gets its whole verdict on both days" with scenarios {
  // The first has its holds on two days, and the second overheats at 00:00.
  (start, temperatures, exit_code) = each(("23:57", good_dark, 0), ("23:54", hot_dark, 1))
  log = header + rows_of("dark-1", temperatures, start: "2027-01-05 {start}")
  recipe = each(recipe_text, day_book)
  day = each("2027-01-05", "2027-01-06")
  with_tool(() => {
    result = check_files(recipe, log, day)
    expect result.exit_code == exit_code
    expect result.stdout == run_command("recipe log").stdout.replace("batch:", "batch on {day}:")
  })
}

test "of several days, the last counts" with scenarios {
  with_tool(() => {
    expected = check_files(recipe_text, season_log(), day: "2027-01-06")
    expect run_command("--day 2027-01-05 --day 2027-01-06 recipe log") == expected
  })
}

test "a lot number that's used again joins the old batch" with scenarios {
  with_tool(() => {
    expect outline(
      check_files(recipe_text, season_log().replace("lot-2", "lot-1"), day: "2027-01-06")
    ) == ["FAIL  lot-1", "1 batch on 2027-01-06: 0 passed, 1 failed"]
  })
}

test "a day with no readings is refused by name" with scenarios {
  recipe = each(recipe_text, "recipe Dark\nbatches lot-\n{recipe_text}")
  with_tool(() => {
    expect check_files(recipe, season_log(), day: "2027-01-16")
      == refused("log: the log has no readings on 2027-01-16")
  })
}

test "a day has to exist, and be written as YYYY-MM-DD" with scenarios {
  day = each(
    "2027-02-30",
    "2027-02-29",
    "2027-13-01",
    "2027-01-00",
    "2027-1-6",
    "2027-01",
    "20270106",
    "06-01-2027",
    "2027/01/06",
    "2027-01-06T09:00",
    "2027-01-+6",
    "+027-01-06",
    "today",
    "",
  )

  with_tool(() => {
    result = run_command("--day={day} recipe log")
    expect result.exit_code == 2 and result.stdout == "" and result.stderr.contains("--day")
  })
}

test "a fault on another day refuses the log, as it does without a day" with scenarios {
  (recipe, rows) = each(
    (recipe_text, "dark-1,2027-01-05 09:01,4b,"),
    (recipe_text, "dark-1,2027-01-05 08:59,46,"),
    (day_book, "dark-1,2027-01-05 09:01,46,Drak"),
    (day_book, "dark-1,2027-01-05 09:01,46,Milk"),
    (day_book, "ruby-1,2027-01-05 09:01,46,"),
  )

  today = rows_of("dark-2", good_dark, [""; 6])
  log = "{recipe_header}dark-1,2027-01-05 09:00,46,Dark\n{rows}\n{today}"
  day = each("2027-01-06", "2027-01-16")
  with_tool(() => {
    result = check_files(recipe, log, day)
    expect result.exit_code == 2 and result.stderr.starts_with("temper: log, line 3: ")
    expect result == run_command("recipe log")
  })
}

test "under a book or a single recipe, each day of a season gets the whole report of a slow model" (
  first: Page,
  others: List<Page>,
  lots: Lots,
  may_disagree: Bool,
) with scenarios {
  book = listed_pages(others + [Page { ..first, stems: Stem.all }], :left_out)
  rows = book_rows(lots, book, may_disagree)
  log = log_text(rows)
  single = first.plan.recipe_lines().join("\n")
  with_tool(
    () => for day in season_days {
      expect_as_modeled(check_files(book_text(book, :left_out), log, day), rows, :book(book), day)
      expect_as_modeled(check_files(single, log, day), rows, :single(first.plan.recipe()), day)
    }
  )
}
