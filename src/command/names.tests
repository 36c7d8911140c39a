// Which names the command takes to be the same, and how it shows them.
import server/scenarios { run_command }
import ../main { with_tool }
import ./helpers {
  check_files, dark_milk_book, good_dark, good_dark_milk, good_log, header, hot_dark_milk, outline,
  recipe_header, recipe_text, rows_of,
}

test "a name that only looks the same doesn't hide an overheating from its batch" with scenarios {
  name = each("\u{feff}dark 2", "dark 2\u{200b}", "dark\u{a0}2")
  log = "{good_log.replace("\na,", "\ndark 2,")}\n{name},2027-01-06 09:06,40"
  with_tool(() => {
    expect outline(run_command("recipe -", input: log))
      == ["FAIL  dark 2", "1 batch: 0 passed, 1 failed"]
  })
}

test "a name in Turkish capitals gets its own recipe, and keeps its readings" with scenarios {
  log = header
    + rows_of("DARK-FINDIKLI-42", hot_dark_milk)
    + rows_of("dark-bitter-43", good_dark)
    + "DARK-BİTTER-43,2027-01-06 09:06,32.9\n"
    + rows_of("dark-Fındık-44", good_dark)
    + "DARK-FINDIK-44,2027-01-06 09:06,32.9\n"
  with_tool(() => {
    result = check_files(dark_milk_book("dark-fındıklı-"), log)
    expect result.exit_code == 1
    expect outline(result) == [
      "FAIL  DARK-FINDIKLI-42",
      "  recipe   Dark milk (batch name begins with dark-fındıklı-)",
      "FAIL  dark-bitter-43",
      "  recipe   Dark (batch name begins with dark-)",
      "FAIL  dark-Fındık-44",
      "  recipe   Dark (batch name begins with dark-)",
      "2 batches of Dark: 0 passed, 2 failed",
      "1 batch of Dark milk: 0 passed, 1 failed",
      "3 batches: 0 passed, 3 failed",
    ]
  })
}

test "a row may name its recipe in Turkish capitals" with scenarios {
  log = recipe_header + rows_of("dark-1", good_dark_milk, ["FINDIKLI BİTTER"; 6])
  with_tool(() => {
    expect outline(check_files(dark_milk_book("nut-", "Fındıklı bitter"), log)).first_items(2)
      == ["PASS  dark-1", "  recipe   Fındıklı bitter (named on line 2)"]
  })
}

test "a recipe's name or a beginning can't forge a line of the report" with scenarios {
  with_tool(() => {
    result = check_files(
      "recipe D\u{1b}[2J\nbatches a\tb\n{recipe_text}",
      header + rows_of("a b", good_dark),
    )
    expect outline(result)[1..3] == [
      "  recipe   D\u{fffd}[2J (batch name begins with a\u{fffd}b)",
      "1 batch of D\u{fffd}[2J: 1 passed, 0 failed",
    ]
  })
}
