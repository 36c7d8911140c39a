// The bad batches that pass, as README.md warns. If one of them is ever caught, change it there
// too.
import server/scenarios
import ../main { with_tool }
import ./helpers { check_files, day_book, good_dark, header, recipe_text, rows_of }

fn expect_pass(recipe: Str, log: Str, day: Str? = none) {
  with_tool(() => { expect check_files(recipe, log, day).exit_code == 0 })
}

test "an unplugged probe's -127 is under the ceiling" with scenarios {
  expect_pass(recipe_text, header + rows_of("a", "{good_dark} -127 -127 -127"))
}

test "nothing but the ceiling limits what happens between holds" with scenarios {
  melted = rows_of("a", "46 47 95", start: "2027-01-02 09:00")
  expect_pass(recipe_text, header + melted + rows_of("a", "27.5 27.4 15 31.2 31.6"))
}

test "a ceiling inside the melt band, or at its top, lets a batch melt again" with scenarios {
  recipe = recipe_text.replace("32.5", each("48", "50"))
  expect_pass(recipe, header + rows_of("a", "{good_dark} 48"))
}

test "a mistyped name takes a reading to another batch, which another day hides" with scenarios {
  rows = rows_of("dark-43", good_dark, start: "2027-01-06 23:54")
  expect_pass(recipe_text, "{header}{rows}dark-34,2027-01-07 00:00,32.9\n", day: "2027-01-06")
}

test "a column headed recipe name is ignored" with scenarios {
  rows = rows_of("dark-1", good_dark, ["Milk"; 6])
  expect_pass(day_book, "batch,time,temperature,recipe name\n{rows}")
}

test "a time that has lost its seconds is taken at face value" with scenarios {
  log = header + rows_of("a", good_dark)
  expect_pass(recipe_text, log)
  with_tool(() => {
    expect check_files(recipe_text, log.replace("09:02", "09:02:50")).exit_code == 1
  })
}

test "a last number that was cut off is read as it stands" with scenarios {
  expect_pass(recipe_text, header + rows_of("a", "{good_dark} 35").trim_suffix("5\n"))
}
