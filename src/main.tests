// The command line and the exit codes. The whole command's other tests are in command/, by subject.
import random
import time
import server/scenarios { CommandResult, run_command, write_file }
import ./batches { Reading }
import ./command/helpers {
  check_files, dark_milk_book, day_book, expect_as_modeled, good_dark, good_dark_milk, good_log,
  good_long_holds, good_milk, header, hot_dark, hot_dark_milk, long_holds_recipe, outline,
  recipe_header, recipe_text, refused, rows_of,
}
import ./model { Row }
import ./recipe_file
import ./recipes { Temperature }
import ./seasons { Lots, Page, Stem, book_rows, book_text, listed_pages, log_text, season_days }
import ./trials { Edit, MaxGap, Plan, edited_batch }

// Runs a scene on a simulated machine, which has the real main, a recipe and a log that passes.
pub fn with_tool(scene: fn()) {
  scenarios.run(main, autostart: false, files: [("recipe", recipe_text), ("log", good_log)], scene)
}

test "a log that passes exits with 0, from a file or from standard input" with scenarios {
  with_tool(() => {
    result = run_command("recipe log")
    expect result.exit_code == 0 and result.stderr == ""
    expect outline(result) == ["PASS  a", "1 batch: 1 passed, 0 failed"]
    expect run_command("recipe -", input: good_log) == result
  })
}

test "one failed batch exits with 1, and the others are still judged" with scenarios {
  with_tool(() => {
    result = run_command("recipe -", input: "{good_log}\nb,2027-01-06 09:00,46")
    expect result.exit_code == 1
    expect outline(result) == ["PASS  a", "FAIL  b", "2 batches: 1 passed, 1 failed"]
  })
}

test "a name that only looks the same doesn't hide an overheating from its batch" with scenarios {
  name = each("\u{feff}dark 2", "dark 2\u{200b}", "dark\u{a0}2")
  log = "{good_log.replace("\na,", "\ndark 2,")}\n{name},2027-01-06 09:06,40"
  with_tool(() => {
    expect outline(run_command("recipe -", input: log))
      == ["FAIL  dark 2", "1 batch: 0 passed, 1 failed"]
  })
}

test "a bad line exits with 2, and no batch is passed without it" with scenarios {
  with_tool(() => {
    expect run_command("recipe -", input: "{good_log}\n,2027-01-06 09:06,40")
      == refused("standard input, line 8: this reading has no batch name")
  })
}

test "a file that can't be used is named" with scenarios {
  with_tool(() => {
    write_file("empty", "")
    write_file("latin1", [u8(0xb0), 'C'])
    expect run_command("missing log") == refused("missing: no such file or folder")
    expect run_command("recipe missing") == refused("missing: no such file or folder")
    expect run_command("empty log") == refused("empty: the recipe has no melt line")
    expect run_command("recipe latin1") == refused("latin1, line 1: this isn't UTF-8 text")
    expect run_command("recipe").exit_code == 2
  })
}

test "a degree sign in Windows-1252 is refused by its line" with scenarios {
  log = concat([
    header,
    "a,2027-01-06 09:00,46\n".repeat(9),
    "a,2027-01-06 09:01,46",
    [u8(0xb0)],
    "\n",
  ])
  with_tool(() => {
    write_file("log", log)
    expect run_command("recipe log") == refused("log, line 11: this isn't UTF-8 text")
  })
}

table BadBytes | bytes: [u8] {
  degree_sign  | [0xb0]
  cut_short    | [0xe2, 0x82]
  too_long     | [0xc0, 0x8a]
  surrogate    | [0xed, 0xa0, 0x80]
  utf16_mark   | [0xff, 0xfe]
}

table GoodText | text: Str  | line_count: Int {
  row          | "a,31"     | 0
  accented     | "31 °C €"  | 0
  replacement  | "\u{fffd}" | 0
  separator    | "\u{2028}" | 0
  cr           | "\r"       | 0
  lf           | "\n"       | 1
  crlf         | "\r\n"     | 1
}

test "in any file, the first line with a byte that isn't UTF-8 is named" (
  earlier: List<GoodText>,
  bad: BadBytes,
  later: List<(GoodText, BadBytes)>,
) with scenarios {
  var bytes = concat([earlier.map(good => good.text).join(""), bad.bytes])
  for (good, more) in later { bytes.extend(concat([good.text, more.bytes])) }
  message = "line {1 + earlier.sum(good => good.line_count)}: this isn't UTF-8 text"
  with_tool(() => {
    write_file("bad", bytes)
    expect run_command("recipe bad") == refused("bad, {message}")
    expect run_command("bad log") == refused("bad, {message}")
    expect run_command("recipe -", input: bytes) == refused("standard input, {message}")
  })
}

// A log of a batch that passes, with a note at the given minute.
fn noted_log(minute: Size, note: Str) -> Text {
  var notes = [""[..]; 11]
  notes[minute] = note
  "batch,time,temperature,note\n" + rows_of("a", good_long_holds, notes)
}

test "a quoted cell with a line break is refused, even if it's a real note" with scenarios {
  (minute, note, line) =
    each((10, "\"stirred\na,9:11,40,bowl 6\"", 12), (1, "\"new beans\nsmell fine\"", 3))
  with_tool(() => {
    expect check_files(long_holds_recipe, noted_log(minute, note))
      == refused("log, line {line}: a quote isn't closed here, and a cell has to stay on one line")
  })
}

test "a quoted note on one line, comments and CRLF don't change the report" with scenarios {
  recipe = "{long_holds_recipe}\n".replace("\n", " # checked\r\n")
  log = noted_log(1, `"stirred, scraped, moved to the 6"" bowl"`).replace("\n", "\r\n")
  with_tool(() => {
    result = check_files(recipe, log)
    expect result.exit_code == 0 and result == check_files(long_holds_recipe, noted_log(1, ""))
  })
}

test "a short warm hold isn't blamed on the order, though the batch cooled through that band"
    with scenarios {
  log = header + rows_of("a", "46 46 46 46 38 32 31.5 31 29 27.5 27.5 27.5 27.5 31.5 31.5")
  with_tool(() => {
    result = check_files(long_holds_recipe, log)
    expect result.exit_code == 1
    expect result.stdout.lines()[7..11] == [
      "  warm     FAILED  never held at 31 to 32 for 2m without a break after the cool hold",
      "      line 7   2027-01-06 09:05  32    too early: the previous hold is only complete at line 14",
      "      line 15  2027-01-06 09:13  31.5  stretch 1 of 1 begins",
      "      line 16  2027-01-06 09:14  31.5  stretch 1 of 1 lasts 1m, which is 1m short, and the readings end",
    ]
  })
}

test "a cool hold that only came before the melt hold is missing after it" with scenarios {
  log = header + rows_of("a", "27.5 27.5 27.5 27.5 46 46 46 46 31.5 31.5 31.5")
  with_tool(() => {
    result = check_files(long_holds_recipe, log)
    expect result.exit_code == 1
    expect result.stdout.lines()[4..7] == [
      "  cool     FAILED  never held at 27 to 28 for 3m without a break after the melt hold",
      "      line 2   2027-01-06 09:00  27.5  too early: the previous hold is only complete at line 9",
      "      line 10  2027-01-06 09:08  31.5  closest reading, still above the band",
    ]
  })
}

test "a lone CR can't let a comment swallow the max-gap line" with scenarios {
  with_tool(() => {
    expect check_files(
      "{long_holds_recipe} # dark\rmax-gap 30s\n",
      header + rows_of("a", good_long_holds),
    ) == refused("recipe, line 4: U+000D could hide a line here: end each line with LF or CR LF")
  })
}

test "a ceiling below the whole cool band is refused, but one at its lower end isn't"
    with scenarios {
  with_tool(() => {
    expect check_files(
      long_holds_recipe.replace("27 to 28", "80 to 82"),
      header + rows_of("a", good_long_holds),
    ) == refused("recipe, line 4: the ceiling is below the whole cool band, so no batch could pass")

    log = header + rows_of("a", good_long_holds.replace("27.5", "32.5"))
    result = check_files(long_holds_recipe.replace("27 to 28", "32.5 to 33"), log)
    expect result.exit_code == 0 and outline(result) == ["PASS  a", "1 batch: 1 passed, 0 failed"]
  })
}

test "a ceiling above the melt band is refused, but one at its top isn't" with scenarios {
  ceiling = each("90.5", "325", "50.000001")
  with_tool(() => {
    expect check_files(
      long_holds_recipe.replace("32.5", ceiling),
      header + rows_of("a", "{good_long_holds} 48"),
    )
      == refused(
        "recipe, line 4: the ceiling is above the whole melt band, so a batch could melt again and pass"
      )

    expect check_files(
      long_holds_recipe.replace("32.5", "50"),
      header + rows_of("a", good_long_holds),
    ).exit_code == 0
  })
}

test "on a mixed day, each batch is judged by the recipe that its name begins with" with scenarios {
  rows = rows_of("milk-1", good_milk)
    + rows_of("70% Peru", good_dark)
    + rows_of("milk-2", "{good_milk} 31")
  log = header + rows.lines().sorted_by(row => "{row.split(',').get(1) else ""}").join("\n")
  report = """
    PASS  milk-1
      recipe   Milk (batch name begins with milk-)
      melt     ok      held at 40 to 45 for 1m
          line 2  2027-01-06 09:00  42  hold begins
          line 5  2027-01-06 09:01  43  hold is complete
      cool     ok      held at 26 to 27 for 1m
          line 8   2027-01-06 09:02  26.5  hold begins
          line 11  2027-01-06 09:03  26.4  hold is complete
      warm     ok      held at 29 to 30 for 1m
          line 14  2027-01-06 09:04  29.2  hold begins
          line 17  2027-01-06 09:05  29.6  hold is complete
      ceiling  ok      never above 30.5 after the cool hold
          line 17  2027-01-06 09:05  29.6  highest reading

    PASS  70% Peru
      recipe   Dark (batch name begins with 70%)
      melt     ok      held at 45 to 50 for 1m
          line 3  2027-01-06 09:00  46  hold begins
          line 6  2027-01-06 09:01  47  hold is complete
      cool     ok      held at 27 to 28 for 1m
          line 9   2027-01-06 09:02  27.5  hold begins
          line 12  2027-01-06 09:03  27.4  hold is complete
      warm     ok      held at 31 to 32 for 1m
          line 15  2027-01-06 09:04  31.2  hold begins
          line 18  2027-01-06 09:05  31.6  hold is complete
      ceiling  ok      never above 32.5 after the cool hold
          line 18  2027-01-06 09:05  31.6  highest reading

    FAIL  milk-2
      recipe   Milk (batch name begins with milk-)
      melt     ok      held at 40 to 45 for 1m
          line 4  2027-01-06 09:00  42  hold begins
          line 7  2027-01-06 09:01  43  hold is complete
      cool     ok      held at 26 to 27 for 1m
          line 10  2027-01-06 09:02  26.5  hold begins
          line 13  2027-01-06 09:03  26.4  hold is complete
      warm     ok      held at 29 to 30 for 1m
          line 16  2027-01-06 09:04  29.2  hold begins
          line 19  2027-01-06 09:05  29.6  hold is complete
      ceiling  FAILED  above 30.5 after the cool hold, which melts the seed crystals
          line 20  2027-01-06 09:06  31  too hot

    1 batch of Dark: 1 passed, 0 failed
    2 batches of Milk: 1 passed, 1 failed
    3 batches: 2 passed, 1 failed
    """

  with_tool(() => {
    expect check_files(day_book, log) == CommandResult { exit_code: 1, stdout: "{report}\n" }
  })
}

test "one row names a recipe for its whole batch, and outranks the batch's name" with scenarios {
  log = recipe_header
    + rows_of("dark-7", good_milk, ["", "", "", " MILK ", "", "milk"])
    + rows_of("dark-8", good_dark, [""; 6])
  with_tool(() => {
    result = check_files(day_book, log)
    expect result.exit_code == 0
    expect outline(result) == [
      "PASS  dark-7",
      "  recipe   Milk (named on line 5)",
      "PASS  dark-8",
      "  recipe   Dark (batch name begins with dark-)",
      "1 batch of Dark: 1 passed, 0 failed",
      "1 batch of Milk: 1 passed, 0 failed",
      "2 batches: 2 passed, 0 failed",
    ]
  })
}

test "the longest beginning wins, and its recipe's max-gap touches no other" with scenarios {
  readings = "46 47 27.5 27.4 31 31"
  log = header + rows_of("Dark-Milk-3", readings, step: 2m) + rows_of("dark-3", readings, step: 2m)
  with_tool(() => {
    result = check_files(day_book, log)
    expect result.exit_code == 1 and result.stdout.contains("since line 2 (max-gap is 1m)")
    expect outline(result) == [
      "FAIL  Dark-Milk-3",
      "  recipe   Dark milk (batch name begins with dark-milk-)",
      "PASS  dark-3",
      "  recipe   Dark (batch name begins with dark-)",
      "1 batch of Dark: 1 passed, 0 failed",
      "1 batch of Dark milk: 0 passed, 1 failed",
      "2 batches: 1 passed, 1 failed",
    ]
  })
}

test "nothing is judged if the log and the book don't settle a batch's recipe" with scenarios {
  (log, message) = each(
    (
      recipe_header + rows_of("lot 9", good_dark, ["Dark", "", "", "", "Milk", ""]),
      `line 6: this row names a different recipe from its batch's row on line 2`,
    ),
    (
      recipe_header + rows_of("dark-1", good_dark, ["", "", "Drak", "", "", ""]),
      `line 4: the book has no recipe "Drak": it has "Dark", "Dark milk", "Milk"`,
    ),
    (
      header + rows_of("dark-1", good_dark) + rows_of("ruby-1", good_milk),
      `line 8: the batch "ruby-1" has no recipe: name one in a recipe column, or list how its name begins on a batches line`,
    ),
  )

  with_tool(() => {
    expect check_files(day_book, log) == refused("log, {message}")
  })
}

test "a recipe that lacks a setting is refused, though no batch uses it" with scenarios {
  milk = "recipe Milk\nmelt 40 to 45 for 1m\ncool 26 to 27 for 1m\nwarm 29 to 30 for 1m\n"
  book = "recipe Dark\nbatches dark-\n{recipe_text}\n{milk}"
  with_tool(() => {
    expect check_files(book, header + rows_of("dark-1", good_dark))
      == refused("recipe, line 7: the recipe has no ceiling line")
  })
}

test "a ceiling above its own melt band refuses the book, used or not" with scenarios {
  log = header + each(rows_of("dark-1", good_dark), rows_of("milk-1", good_milk))
  with_tool(() => {
    // Milk melts at 40 to 45, and the other recipes at 45 to 50.
    result = check_files(day_book.replace("30.5", "46"), log)
    expect result.exit_code == 2 and result.stdout == ""
    expect result.stderr.starts_with("temper: recipe, line 23: the ceiling is above")
  })
}

test "a file with no recipe line ignores the log's recipe column" with scenarios {
  log = recipe_header + rows_of("lot 9", good_dark, ["Dark", "", "", "", "Milk", ""])
  with_tool(() => {
    result = check_files(recipe_text, log)
    expect outline(result) == ["PASS  lot 9", "1 batch: 1 passed, 0 failed"]
    expect result == check_files(recipe_text, header + rows_of("lot 9", good_dark))
  })
}

test "a recipe's name or a beginning can't forge a line of the report" with scenarios {
  with_tool(() => {
    result = check_files(
      "recipe D\u{1b}[2J\nbatches a\tb\n{recipe_text}",
      header + rows_of("a b", good_dark),
    )
    expect outline(result)[1..3] == [
      "  recipe   D\u{fffd}[2J (batch name begins with a\u{fffd}b)",
      "1 batch of D\u{fffd}[2J: 1 passed, 0 failed",
    ]
  })
}

test "a # before a digit is part of a name or a beginning, and the list goes on" with scenarios {
  book = dark_milk_book("blend #2, dark-milk-  # not blend #7", "Blend #2  # dark milk")
      .replace("Dark\n", "Dark  # was #old\n")
      .replace("dark-\n", "dark-  #\n")
      .replace("32.5\n", "32.5 #2nd try\n#batches blend\n")
    + "recipe Blend #3\n{recipe_text.replace("32.5", "50")}"
  log = header
    + rows_of("dark-milk-3", hot_dark_milk)
    + rows_of("Blend #2 a", good_dark_milk)
    + rows_of("dark-1", good_dark)
  with_tool(() => {
    result = check_files(book, log)
    expect result.exit_code == 1
    expect outline(result) == [
      "FAIL  dark-milk-3",
      "  recipe   Blend #2 (batch name begins with dark-milk-)",
      "PASS  Blend #2 a",
      "  recipe   Blend #2 (batch name begins with blend #2)",
      "PASS  dark-1",
      "  recipe   Dark (batch name begins with dark-)",
      "1 batch of Dark: 1 passed, 0 failed",
      "2 batches of Blend #2: 1 passed, 1 failed",
      "3 batches: 2 passed, 1 failed",
    ]
  })
}

test "listing blend #2 gives no recipe to blend #7" with scenarios {
  log = header + rows_of("dark-milk-3", good_dark_milk) + rows_of("blend #7", good_dark_milk)
  with_tool(() => {
    result = check_files(dark_milk_book("blend #2, dark-milk-"), log)
    expect result.exit_code == 2 and result.stdout == ""
    expect result.stderr.starts_with(`temper: log, line 8: the batch "blend #7" has no recipe`)
  })
}

test "a # that could be a name or a comment refuses the book" with scenarios {
  log = header + rows_of("dark-milk-3", hot_dark_milk)
  with_tool(() => {
    expect check_files(dark_milk_book("milk- #old, dark-milk-"), log) == refused(
      "recipe, line 8: a # here needs a space after it to begin a comment, or a digit to be part of a name"
    )
  })
}

fn season_log() -> Text {
  header
    + rows_of("lot-1", hot_dark, start: "2027-01-05 09:00")
    + rows_of("lot-2", good_dark, start: "2027-01-06 09:00")
    + rows_of("lot-3", good_dark, start: "2027-01-07 09:00")
    + rows_of("lot-4", hot_dark, start: "2027-01-07 14:00")
}

test "one day is reported by the whole log's lines, and other days' failures don't count"
    with scenarios {
  report = """
    PASS  lot-2
      melt     ok      held at 45 to 50 for 1m
          line 9   2027-01-06 09:00  46  hold begins
          line 10  2027-01-06 09:01  47  hold is complete
      cool     ok      held at 27 to 28 for 1m
          line 11  2027-01-06 09:02  27.5  hold begins
          line 12  2027-01-06 09:03  27.4  hold is complete
      warm     ok      held at 31 to 32 for 1m
          line 13  2027-01-06 09:04  31.2  hold begins
          line 14  2027-01-06 09:05  31.6  hold is complete
      ceiling  ok      never above 32.5 after the cool hold
          line 14  2027-01-06 09:05  31.6  highest reading

    1 batch on 2027-01-06: 1 passed, 0 failed
    """

  with_tool(() => {
    expect check_files(recipe_text, season_log(), day: "2027-01-06")
      == CommandResult { exit_code: 0, stdout: "{report}\n" }
  })
}

test "a failure on the day exits with 1, and without a day every batch counts" with scenarios {
  with_tool(() => {
    day = check_files(recipe_text, season_log(), day: "2027-01-07")
    expect day.exit_code == 1 and day.stdout.contains("line 27  2027-01-07 14:06  33.1  too hot")
    expect outline(day)
      == ["PASS  lot-3", "FAIL  lot-4", "2 batches on 2027-01-07: 1 passed, 1 failed"]

    season = run_command("recipe log")
    expect season.exit_code == 1
    expect outline(season) == [
      "FAIL  lot-1",
      "PASS  lot-2",
      "PASS  lot-3",
      "FAIL  lot-4",
      "4 batches: 2 passed, 2 failed",
    ]
  })
}

test "a recipe that only other days use has no total" with scenarios {
  log = header
    + rows_of("dark-milk-1", good_dark, start: "2027-01-05 09:00")
    + rows_of("dark-2", hot_dark, start: "2027-01-05 11:00")
    + rows_of("milk-3", good_milk, start: "2027-01-06 09:00")
    + rows_of("dark-4", good_dark, start: "2027-01-06 11:00")
  with_tool(() => {
    write_file("recipe", day_book)
    result = run_command("--day 2027-01-06 recipe -", input: log)
    expect result.exit_code == 0
    expect outline(result) == [
      "PASS  milk-3",
      "  recipe   Milk (batch name begins with milk-)",
      "PASS  dark-4",
      "  recipe   Dark (batch name begins with dark-)",
      "1 batch of Dark: 1 passed, 0 failed",
      "1 batch of Milk: 1 passed, 0 failed",
      "2 batches on 2027-01-06: 2 passed, 0 failed",
    ]
  })
}

test "a UTC offset doesn't move a batch to another day" with scenarios {
  log = header
    + rows_of("east", good_dark, start: "2027-01-06 00:10", zone: "+01:00")
    + rows_of("west", hot_dark, start: "2027-01-05 22:10", zone: "-05:00")
  with_tool(() => {
    result = check_files(recipe_text, log, day: "2027-01-06")
    expect result.exit_code == 0
    expect outline(result) == ["PASS  east", "1 batch on 2027-01-06: 1 passed, 0 failed"]
  })
}

test "a batch that runs past midnight gets its whole verdict on both days" with scenarios {
  // The first has its holds on two days, and the second overheats at 00:00.
  (start, temperatures, exit_code) = each(("23:57", good_dark, 0), ("23:54", hot_dark, 1))
  log = header + rows_of("dark-1", temperatures, start: "2027-01-05 {start}")
  recipe = each(recipe_text, day_book)
  day = each("2027-01-05", "2027-01-06")
  with_tool(() => {
    result = check_files(recipe, log, day)
    expect result.exit_code == exit_code
    expect result.stdout == run_command("recipe log").stdout.replace("batch:", "batch on {day}:")
  })
}

test "damage from a power cut can't take a reading from its batch" with scenarios {
  (name, message) = each(
    ("\u{0}\u{0}\u{0}dark-43", "this line has a NUL byte, so rows may have been lost here"),
    (
      "dark-43\u{1a}",
      "the batch name has the control character U+001A, so rows may have been lost here",
    ),
  )

  log = header
    + rows_of("dark-43", good_dark, start: "2027-01-06 23:54")
    + "{name},2027-01-07 00:00,32.9\n"
  with_tool(() => {
    expect check_files(recipe_text, log, day: "2027-01-06") == refused("log, line 8: {message}")
  })
}

test "a name in Turkish capitals gets its own recipe, and keeps its readings" with scenarios {
  log = header
    + rows_of("DARK-FINDIKLI-42", hot_dark_milk)
    + rows_of("dark-bitter-43", good_dark)
    + "DARK-BİTTER-43,2027-01-06 09:06,32.9\n"
    + rows_of("dark-Fındık-44", good_dark)
    + "DARK-FINDIK-44,2027-01-06 09:06,32.9\n"
  with_tool(() => {
    result = check_files(dark_milk_book("dark-fındıklı-"), log)
    expect result.exit_code == 1
    expect outline(result) == [
      "FAIL  DARK-FINDIKLI-42",
      "  recipe   Dark milk (batch name begins with dark-fındıklı-)",
      "FAIL  dark-bitter-43",
      "  recipe   Dark (batch name begins with dark-)",
      "FAIL  dark-Fındık-44",
      "  recipe   Dark (batch name begins with dark-)",
      "2 batches of Dark: 0 passed, 2 failed",
      "1 batch of Dark milk: 0 passed, 1 failed",
      "3 batches: 0 passed, 3 failed",
    ]
  })
}

test "a row may name its recipe in Turkish capitals" with scenarios {
  log = recipe_header + rows_of("dark-1", good_dark_milk, ["FINDIKLI BİTTER"; 6])
  with_tool(() => {
    expect outline(check_files(dark_milk_book("nut-", "Fındıklı bitter"), log)).first_items(2)
      == ["PASS  dark-1", "  recipe   Fındıklı bitter (named on line 2)"]
  })
}

test "a day with no readings is refused by name" with scenarios {
  recipe = each(recipe_text, "recipe Dark\nbatches lot-\n{recipe_text}")
  with_tool(() => {
    expect check_files(recipe, season_log(), day: "2027-01-16")
      == refused("log: the log has no readings on 2027-01-16")
  })
}

test "a day has to exist, and be written as YYYY-MM-DD" with scenarios {
  day = each(
    "2027-02-30",
    "2027-02-29",
    "2027-13-01",
    "2027-01-00",
    "2027-1-6",
    "2027-01",
    "20270106",
    "06-01-2027",
    "2027/01/06",
    "2027-01-06T09:00",
    "2027-01-+6",
    "+027-01-06",
    "today",
    "",
  )

  with_tool(() => {
    result = run_command("--day={day} recipe log")
    expect result.exit_code == 2 and result.stdout == "" and result.stderr.contains("--day")
  })
}

test "a fault on another day refuses the log, as it does without a day" with scenarios {
  (recipe, rows) = each(
    (recipe_text, "dark-1,2027-01-05 09:01,4b,"),
    (recipe_text, "dark-1,2027-01-05 08:59,46,"),
    (day_book, "dark-1,2027-01-05 09:01,46,Drak"),
    (day_book, "dark-1,2027-01-05 09:01,46,Milk"),
    (day_book, "ruby-1,2027-01-05 09:01,46,"),
  )

  today = rows_of("dark-2", good_dark, [""; 6])
  log = "{recipe_header}dark-1,2027-01-05 09:00,46,Dark\n{rows}\n{today}"
  day = each("2027-01-06", "2027-01-16")
  with_tool(() => {
    result = check_files(recipe, log, day)
    expect result.exit_code == 2 and result.stderr.starts_with("temper: log, line 3: ")
    expect result == run_command("recipe log")
  })
}

test "a missed hold is explained by a reading outside the band, a gap and the log's end"
    with scenarios {
  log = """
    batch,time,temperature
    a,2027-01-06 09:00,46
    a,2027-01-06 09:01,47
    a,2027-01-06 09:02,27.5
    a,2027-01-06 09:03,27.4
    a,2027-01-06 09:04,28.1
    a,2027-01-06 09:05,27
    a,2027-01-06 09:06,28
    a,2027-01-06 09:08,27.2
    """

  report = """
    FAIL  a
      melt     ok      held at 45 to 50 for 1m
          line 2  2027-01-06 09:00  46  hold begins
          line 3  2027-01-06 09:01  47  hold is complete
      cool     FAILED  never held at 27 to 28 for 2m without a break
          line 4  2027-01-06 09:02  27.5  stretch 1 of 3 begins
          line 5  2027-01-06 09:03  27.4  stretch 1 of 3 lasts 1m, which is 1m short
          line 6  2027-01-06 09:04  28.1  above the band
          line 7  2027-01-06 09:05  27    stretch 2 of 3 begins
          line 8  2027-01-06 09:06  28    stretch 2 of 3 lasts 1m, which is 1m short
          line 9  2027-01-06 09:08  27.2  gap of 2m since line 8 (max-gap is 1m30s)
          line 9  2027-01-06 09:08  27.2  stretch 3 of 3 lasts 0s, which is 2m short, and the readings end
      warm     -       counts only after a complete cool hold
      ceiling  -       counts only after a complete cool hold

    1 batch: 0 passed, 1 failed
    """

  with_tool(() => {
    expect check_files(recipe_text.replace("28 for 1m", "28 for 2m"), log)
      == CommandResult { exit_code: 1, stdout: "{report}\n" }
  })
}

test "a day's batch may name the recipe #2 under the heading RECİPE, and fail the ceiling twice"
    with scenarios {
  book = """
    recipe#2  # was Dark
    batches lot #2
    melt 45 to 50 for 1m
    cool 27 to 28 for 1m
    warm 31 to 32 for 1m
    ceiling 32.5#2
    recipe Milk
    batches lot
    melt 40 to 45 for 1m
    cool 26 to 27 for 1m
    warm 29 to 30 for 1m
    ceiling 30.5
    """

  log = """
    batch,time,temperature,RECİPE
    lot 1,2027-01-05 09:00,42,
    lot 9,2027-01-06 09:00,46,
    lot 9,2027-01-06 09:01,47,
    lot 9,2027-01-06 09:02,27.5,#2
    lot 9,2027-01-06 09:03,27.4,
    lot 9,2027-01-06 09:04,33,
    lot 9,2027-01-06 09:05,34,
    lot 9,2027-01-06 09:06,34,
    lot 9,2027-01-06 09:07,31.2,
    lot 9,2027-01-06 09:08,31.6,
    lot 9,2027-01-06 09:10,31,
    """

  report = """
    FAIL  lot 9
      recipe   #2 (named on line 5)
      melt     ok      held at 45 to 50 for 1m
          line 3  2027-01-06 09:00  46  hold begins
          line 4  2027-01-06 09:01  47  hold is complete
      cool     ok      held at 27 to 28 for 1m
          line 5  2027-01-06 09:02  27.5  hold begins
          line 6  2027-01-06 09:03  27.4  hold is complete
      warm     ok      held at 31 to 32 for 1m
          line 10  2027-01-06 09:07  31.2  hold begins
          line 11  2027-01-06 09:08  31.6  hold is complete
      ceiling  FAILED  above 32.5 after the cool hold, which melts the seed crystals
          line 8  2027-01-06 09:05  34  highest of 3 too hot, from line 7 to line 9
      ceiling  FAILED  could have gone above 32.5 during a long gap
          line 12  2027-01-06 09:10  31  gap of 2m since line 11 (max-gap is 1m30s)

    1 batch of #2: 0 passed, 1 failed
    1 batch on 2027-01-06: 0 passed, 1 failed
    """

  with_tool(() => {
    expect check_files(book, log, day: "2027-01-06")
      == CommandResult { exit_code: 1, stdout: "{report}\n" }
  })
}

test "a spreadsheet's export in Fahrenheit passes, though the clocks go back during it"
    with scenarios {
  recipe = """
    Ceiling 90.5
    warm 88 to 90 for 30s
    cool 80.6 to 82.4 for 1m
    melt 113 to 122 for 1m
    """

  rows = """
    ,,,,
    Unit, Temperature ,TIME,unit,Batch
    F,113,2027-10-31T02:57:00+02:00,,Lot 4
    F,122,2027-10-31T02:58:00+02:00,,LOT  4
    ,,,,
    F,82.4,2027-10-31T02:59:30+02:00,,lot 4
    F,80.6,2027-10-31T02:00:30+01:00,,lot 4
    F,88,2027-10-31T02:02:00+01:00,,lot 4
    F,90.0,2027-10-31T02:02:30+01:00,,lot 4
    F,90.5,2027-10-31T02:03:00+01:00,,lot 4
    """

  report = """
    PASS  Lot 4
      melt     ok      held at 113 to 122 for 1m
          line 3  2027-10-31T02:57:00+02:00  113  hold begins
          line 4  2027-10-31T02:58:00+02:00  122  hold is complete
      cool     ok      held at 80.6 to 82.4 for 1m
          line 6  2027-10-31T02:59:30+02:00  82.4  hold begins
          line 7  2027-10-31T02:00:30+01:00  80.6  hold is complete
      warm     ok      held at 88 to 90 for 30s
          line 8  2027-10-31T02:02:00+01:00  88  hold begins
          line 9  2027-10-31T02:02:30+01:00  90  hold is complete
      ceiling  ok      never above 90.5 after the cool hold
          line 10  2027-10-31T02:03:00+01:00  90.5  highest reading

    1 batch: 1 passed, 0 failed
    """

  with_tool(() => {
    write_file("recipe", recipe)
    expect run_command("recipe -", input: "\u{feff}{rows.replace("\n", "\r\n")}")
      == CommandResult { exit_code: 0, stdout: "{report}\n" }
  })
}

test "two recipe columns are refused by the header's line, though they agree" with scenarios {
  log = "\nbatch,recipe,time,temperature,Recipe\u{a0}\ndark-1,Dark,2027-01-06 09:00,46,Dark\n"
  with_tool(() => {
    expect check_files("recipe Dark\nbatches dark-\n{recipe_text}", log)
      == refused("log, line 2: two columns have the same name")
  })
}

test "a reading that's out of order is named ahead of a NUL below it" with scenarios {
  rows = "a,2027-01-06 09:01,46\nb,2027-01-06 08:00,46\nA,2027-01-06 09:00,47\n"
  with_tool(() => {
    expect check_files(recipe_text, "{header}{rows}\u{0}a,2027-01-06 09:02,27\n")
      == refused("log, line 4: this reading is earlier than the batch's previous one, on line 2")
  })
}

test "a NUL is named ahead of a quote on its line, unless a later line closes that quote"
    with scenarios {
  (closing, message) = each(
    ("", "this line has a NUL byte, so rows may have been lost here"),
    ("\"", "a quote isn't closed here, and a cell has to stay on one line"),
  )

  rows = "a,2027-01-06 09:00,46\n\u{0}a,2027-01-06 09:01,\"47\na,2027-01-06 09:02,27{closing}\n"
  with_tool(() => {
    expect check_files(recipe_text, header + rows) == refused("log, line 3: {message}")
  })
}

test "a recipe line in a comment makes no book, so a missing setting has no line" with scenarios {
  recipe = "# recipe Dark\n{recipe_text.replace("ceiling", "#ceiling")}"
  with_tool(() => {
    expect check_files(recipe, header + rows_of("a", good_dark))
      == refused("recipe: the recipe has no ceiling line")
  })
}

test "a setting above the first recipe is refused, though a good max-gap comes before it"
    with scenarios {
  book = "max-gap 2m\nceiling 32.5\nrecipe Dark\nbatches dark-\n{recipe_text}"
  with_tool(() => {
    expect check_files(book, header + rows_of("dark-1", good_dark))
      == refused("recipe, line 2: only max-gap may stand above the first recipe line")
  })
}

test "the help mentions books and --day" with scenarios {
  with_tool(() => {
    expect run_command("--help").stdout.contains("a book of recipes")
    expect run_command("--help").stdout.contains("--day YYYY-MM-DD")
  })
}

test "under any recipe, two interleaved batches get the whole report of a slow model" (
  plan: Plan,
  a_edits: List<Edit>,
  b_edits: List<Edit>,
) with scenarios {
  var rows = List<Row>()
  for (name, edits) in [("a", a_edits), ("b", b_edits)] {
    var at = Moment.from_seconds(86_200)  // The batches run past midnight.
    for (wait, temperature) in edited_batch(plan.recipe(), edits) {
      at += wait
      rows.push(Row { name, reading: Reading { line: 0, at, time_text: "{at}", temperature } })
    }
  }

  rows.sort_by(row => row.reading.at)
  var log = "batch,time,temperature\n"
  for index, edit row in rows {
    row.reading.line = index + 2
    log.add("{row.name},{row.reading.time_text},{row.reading.temperature}\n")
  }

  with_tool(() => {
    write_file("recipe", plan.recipe_lines().join("\n"))
    expect_as_modeled(run_command("recipe -", input: log), rows, :single(plan.recipe()))
  })
}

// The model gives each batch its own recipe and no other, and chooses it in any order of the book.
test "under any book, in any order, a mixed day gets the whole report of a slow model" (
  shared: MaxGap,
  first: Page,
  others: List<Page>,
  lots: Lots,
  may_disagree: Bool,
  seed: u64,
) with scenarios {
  // The last page lists whatever is left, so that most logs can be judged.
  last = Page { ..first, stems: each([], [Stem.letter, :seventy], Stem.all) }
  var book = listed_pages(others + [first, last], shared), rng = random.new(seed)
  rows = book_rows(lots, book, may_disagree)
  log = log_text(rows)
  with_tool(
    () => for _ in 0..3 {
      expect_as_modeled(check_files(book_text(book, shared), log), rows, :book(book))
      rng.shuffle(edit book)
    }
  )
}

test "under a book or a single recipe, each day of a season gets the whole report of a slow model" (
  first: Page,
  others: List<Page>,
  lots: Lots,
  may_disagree: Bool,
) with scenarios {
  book = listed_pages(others + [Page { ..first, stems: Stem.all }], :left_out)
  rows = book_rows(lots, book, may_disagree)
  log = log_text(rows)
  single = first.plan.recipe_lines().join("\n")
  with_tool(
    () => for day in season_days {
      expect_as_modeled(check_files(book_text(book, :left_out), log, day), rows, :book(book), day)
      expect_as_modeled(check_files(single, log, day), rows, :single(first.plan.recipe()), day)
    }
  )
}

// Reads a log that has no quotes, without the program's reader. Returns none unless each line that
// has anything in it is a whole reading. One damaged byte can't move a column or add a time's
// seconds.
fn plain_rows(log: Str) -> List<Row>? {
  if log.has(0) { return none }
  var rows = List<Row>()
  for index, line in log.lines() {
    if line.replace(",", "").is_blank() { continue }
    cells: List<Text> = line.split(',').map(cell => "{cell.trim()}")
    if cells.map(cell => cell.lower_ascii()) == ["batch", "time", "temperature"] { continue }
    [name, time_text, degrees] = cells else return none
    if name.bytes.any(byte => (byte < 32 or byte == 127) and not (9 <= byte <= 12)) { return none }
    at = try time.parse("{time_text}:00Z")
    temperature = try Temperature.read(degrees)
    rows.push(Row { name, reading: Reading { line: index + 1, at, time_text, temperature } })
  }

  rows
}

// The files are either refused, or judged with every line of the log counted.
fn expect_no_line_lost(recipe: [u8], log: [u8]) {
  result = check_files(recipe, log)
  if result.exit_code == 2 {
    expect result.stdout == "" and result.stderr.starts_with("temper: ")
  } else {
    rows = plain_rows(log.utf8_lossy()) else panic("a line was skipped or guessed at")
    expect_as_modeled(result, rows, :single(recipe_file.parse(recipe.utf8_lossy())))
  }
}

test "damage to either file is refused, or judged with no line of the log lost" (
  is_recipe: Bool,
  position: u16,
  new_byte: u8?,
) with scenarios {
  var damaged = copy (if is_recipe { recipe_text } else { good_log }).bytes
  index = Int(position) % damaged.size
  if new_byte is some(byte) { damaged[index] = byte } else { damaged.truncate(index) }
  with_tool(() => {
    if is_recipe {
      expect_no_line_lost(damaged, good_log)
    } else {
      expect_no_line_lost(recipe_text, damaged)
    }
  })
}

test "no slip of one key anywhere in a log loses a line" with scenarios {
  set_time_limit(120s)
  key = each("", ",", "\n", "\r", "\"", " ", "#", "-", ".", "0", "9", "e", "A", "\u{0}", "\u{1a}")
  with_tool(
    () => for at in 0..good_log.size {
      expect_no_line_lost(recipe_text, "{good_log[..at]}{key}{good_log[at + 1..]}")
      expect_no_line_lost(recipe_text, "{good_log[..at]}{key}{good_log[at..]}")
    }
  )
}
