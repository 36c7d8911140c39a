// How the command reads a log, and what it refuses in one.
import server/scenarios { CommandResult, run_command, write_file }
import ../main { with_tool }
import ../recipes { Temperature }
import ./helpers {
  check_files, good_log, good_long_holds, header, long_holds_recipe, recipe_text, refused, rows_of,
}

test "a spreadsheet's export in Fahrenheit passes, though the clocks go back during it"
    with scenarios {
  recipe = """
    Ceiling 90.5
    warm 88 to 90 for 30s
    cool 80.6 to 82.4 for 1m
    melt 113 to 122 for 1m
    """

  rows = """
    ,,,,
    Unit, Temperature ,TIME,unit,Batch
    F,113,2027-10-31T02:57:00+02:00,,Lot 4
    F,122,2027-10-31T02:58:00+02:00,,LOT  4
    ,,,,
    F,82.4,2027-10-31T02:59:30+02:00,,lot 4
    F,80.6,2027-10-31T02:00:30+01:00,,lot 4
    F,88,2027-10-31T02:02:00+01:00,,lot 4
    F,90.0,2027-10-31T02:02:30+01:00,,lot 4
    F,90.5,2027-10-31T02:03:00+01:00,,lot 4
    """

  report = """
    PASS  Lot 4
      melt     ok      held at 113 to 122 for 1m
          line 3  2027-10-31T02:57:00+02:00  113  hold begins
          line 4  2027-10-31T02:58:00+02:00  122  hold is complete
      cool     ok      held at 80.6 to 82.4 for 1m
          line 6  2027-10-31T02:59:30+02:00  82.4  hold begins
          line 7  2027-10-31T02:00:30+01:00  80.6  hold is complete
      warm     ok      held at 88 to 90 for 30s
          line 8  2027-10-31T02:02:00+01:00  88  hold begins
          line 9  2027-10-31T02:02:30+01:00  90  hold is complete
      ceiling  ok      never above 90.5 after the cool hold
          line 10  2027-10-31T02:03:00+01:00  90.5  highest reading

    1 batch: 1 passed, 0 failed
    """

  with_tool(() => {
    write_file("recipe", recipe)
    expect run_command("recipe -", input: "\u{feff}{rows.replace("\n", "\r\n")}")
      == CommandResult { exit_code: 0, stdout: "{report}\n" }
  })
}

test "a bad line exits with 2, and no batch is passed without it" with scenarios {
  with_tool(() => {
    expect run_command("recipe -", input: "{good_log}\n,2027-01-06 09:06,40")
      == refused("standard input, line 8: this reading has no batch name")
  })
}

test "a header that's repeated lower down is refused" with scenarios {
  with_tool(() => {
    expect check_files(recipe_text, "{good_log}\n{header}")
      == refused(`log, line 8: "time" isn't a date and time: write one such as 2027-01-06 09:30:00`)
  })
}

// A log of a batch that passes, with a note at the given minute.
fn noted_log(minute: Size, note: Str) -> Text {
  var notes = [""[..]; 11]
  notes[minute] = note
  "batch,time,temperature,note\n" + rows_of("a", good_long_holds, notes)
}

test "a quoted cell with a line break is refused, even if it's a real note" with scenarios {
  (minute, note, line) =
    each((10, "\"stirred\na,9:11,40,bowl 6\"", 12), (1, "\"new beans\nsmell fine\"", 3))
  with_tool(() => {
    expect check_files(long_holds_recipe, noted_log(minute, note))
      == refused("log, line {line}: a quote isn't closed here, and a cell has to stay on one line")
  })
}

test "a quoted note on one line, comments and CRLF don't change the report" with scenarios {
  recipe = "{long_holds_recipe}\n".replace("\n", " # checked\r\n")
  log = noted_log(1, `"stirred, scraped, moved to the 6"" bowl"`).replace("\n", "\r\n")
  with_tool(() => {
    result = check_files(recipe, log)
    expect result.exit_code == 0 and result == check_files(long_holds_recipe, noted_log(1, ""))
  })
}

test "two recipe columns are refused by the header's line, though they agree" with scenarios {
  log = "\nbatch,recipe,time,temperature,Recipe\u{a0}\ndark-1,Dark,2027-01-06 09:00,46,Dark\n"
  with_tool(() => {
    expect check_files("recipe Dark\nbatches dark-\n{recipe_text}", log)
      == refused("log, line 2: two columns have the same name")
  })
}
