// How the command reads a recipe file, and what it refuses in one.
import server/scenarios
import ../main { with_tool }
import ./helpers {
  check_files, dark_milk_book, day_book, good_dark, good_dark_milk, good_long_holds, good_milk,
  header, hot_dark_milk, long_holds_recipe, outline, recipe_text, refused, rows_of,
}

test "a lone CR can't let a comment swallow the max-gap line" with scenarios {
  with_tool(() => {
    expect check_files(
      "{long_holds_recipe} # dark\rmax-gap 30s\n",
      header + rows_of("a", good_long_holds),
    ) == refused("recipe, line 4: U+000D could hide a line here: end each line with LF or CR LF")
  })
}

test "a ceiling below the whole cool band is refused, but one at its lower end isn't"
    with scenarios {
  with_tool(() => {
    expect check_files(
      long_holds_recipe.replace("27 to 28", "80 to 82"),
      header + rows_of("a", good_long_holds),
    ) == refused("recipe, line 4: the ceiling is below the whole cool band, so no batch could pass")

    log = header + rows_of("a", good_long_holds.replace("27.5", "32.5"))
    result = check_files(long_holds_recipe.replace("27 to 28", "32.5 to 33"), log)
    expect result.exit_code == 0 and outline(result) == ["PASS  a", "1 batch: 1 passed, 0 failed"]
  })
}

test "a ceiling above the melt band is refused, but one at its top isn't" with scenarios {
  ceiling = each("90.5", "325", "50.000001")
  with_tool(() => {
    expect check_files(
      long_holds_recipe.replace("32.5", ceiling),
      header + rows_of("a", "{good_long_holds} 48"),
    )
      == refused(
        "recipe, line 4: the ceiling is above the whole melt band, so a batch could melt again and pass"
      )

    expect check_files(
      long_holds_recipe.replace("32.5", "50"),
      header + rows_of("a", good_long_holds),
    ).exit_code == 0
  })
}

test "a ceiling above its own melt band refuses the book, used or not" with scenarios {
  log = header + each(rows_of("dark-1", good_dark), rows_of("milk-1", good_milk))
  with_tool(() => {
    // Milk melts at 40 to 45, and the other recipes at 45 to 50.
    result = check_files(day_book.replace("30.5", "46"), log)
    expect result.exit_code == 2 and result.stdout == ""
    expect result.stderr.starts_with("temper: recipe, line 23: the ceiling is above")
  })
}

test "a recipe line in a comment makes no book, so a missing setting has no line" with scenarios {
  recipe = "# recipe Dark\n{recipe_text.replace("ceiling", "#ceiling")}"
  with_tool(() => {
    expect check_files(recipe, header + rows_of("a", good_dark))
      == refused("recipe: the recipe has no ceiling line")
  })
}

test "a recipe that lacks a setting is refused, though no batch uses it" with scenarios {
  milk = "recipe Milk\nmelt 40 to 45 for 1m\ncool 26 to 27 for 1m\nwarm 29 to 30 for 1m\n"
  book = "recipe Dark\nbatches dark-\n{recipe_text}\n{milk}"
  with_tool(() => {
    expect check_files(book, header + rows_of("dark-1", good_dark))
      == refused("recipe, line 7: the recipe has no ceiling line")
  })
}

test "a setting above the first recipe is refused, though a good max-gap comes before it"
    with scenarios {
  book = "max-gap 2m\nceiling 32.5\nrecipe Dark\nbatches dark-\n{recipe_text}"
  with_tool(() => {
    expect check_files(book, header + rows_of("dark-1", good_dark))
      == refused("recipe, line 2: only max-gap may stand above the first recipe line")
  })
}

test "a # before a digit is part of a name or a beginning, and the list goes on" with scenarios {
  book = dark_milk_book("blend #2, dark-milk-  # not blend #7", "Blend #2  # dark milk")
      .replace("Dark\n", "Dark  # was #old\n")
      .replace("dark-\n", "dark-  #\n")
      .replace("32.5\n", "32.5 #2nd try\n#batches blend\n")
    + "recipe Blend #3\n{recipe_text.replace("32.5", "50")}"
  log = header
    + rows_of("dark-milk-3", hot_dark_milk)
    + rows_of("Blend #2 a", good_dark_milk)
    + rows_of("dark-1", good_dark)
  with_tool(() => {
    result = check_files(book, log)
    expect result.exit_code == 1
    expect outline(result) == [
      "FAIL  dark-milk-3",
      "  recipe   Blend #2 (batch name begins with dark-milk-)",
      "PASS  Blend #2 a",
      "  recipe   Blend #2 (batch name begins with blend #2)",
      "PASS  dark-1",
      "  recipe   Dark (batch name begins with dark-)",
      "1 batch of Dark: 1 passed, 0 failed",
      "2 batches of Blend #2: 1 passed, 1 failed",
      "3 batches: 2 passed, 1 failed",
    ]
  })
}

test "listing blend #2 gives no recipe to blend #7" with scenarios {
  log = header + rows_of("dark-milk-3", good_dark_milk) + rows_of("blend #7", good_dark_milk)
  with_tool(() => {
    result = check_files(dark_milk_book("blend #2, dark-milk-"), log)
    expect result.exit_code == 2 and result.stdout == ""
    expect result.stderr.starts_with(`temper: log, line 8: the batch "blend #7" has no recipe`)
  })
}

test "a # that could be a name or a comment refuses the book" with scenarios {
  log = header + rows_of("dark-milk-3", hot_dark_milk)
  with_tool(() => {
    expect check_files(dark_milk_book("milk- #old, dark-milk-"), log) == refused(
      "recipe, line 8: a # here needs a space after it to begin a comment, or a digit to be part of a name"
    )
  })
}
