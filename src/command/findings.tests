// What the command says of a batch, and which readings it cites.
import server/scenarios { CommandResult, run_command, write_file }
import ../batches { Reading }
import ../main { with_tool }
import ../model { Row }
import ../trials { Edit, Plan, edited_batch }
import ./helpers { check_files, expect_as_modeled, header, long_holds_recipe, recipe_text, rows_of }

test "a missed hold is explained by a reading outside the band, a gap and the log's end"
    with scenarios {
  log = """
    batch,time,temperature
    a,2027-01-06 09:00,46
    a,2027-01-06 09:01,47
    a,2027-01-06 09:02,27.5
    a,2027-01-06 09:03,27.4
    a,2027-01-06 09:04,28.1
    a,2027-01-06 09:05,27
    a,2027-01-06 09:06,28
    a,2027-01-06 09:08,27.2
    """

  report = """
    FAIL  a
      melt     ok      held at 45 to 50 for 1m
          line 2  2027-01-06 09:00  46  hold begins
          line 3  2027-01-06 09:01  47  hold is complete
      cool     FAILED  never held at 27 to 28 for 2m without a break
          line 4  2027-01-06 09:02  27.5  stretch 1 of 3 begins
          line 5  2027-01-06 09:03  27.4  stretch 1 of 3 lasts 1m, which is 1m short
          line 6  2027-01-06 09:04  28.1  above the band
          line 7  2027-01-06 09:05  27    stretch 2 of 3 begins
          line 8  2027-01-06 09:06  28    stretch 2 of 3 lasts 1m, which is 1m short
          line 9  2027-01-06 09:08  27.2  gap of 2m since line 8 (max-gap is 1m30s)
          line 9  2027-01-06 09:08  27.2  stretch 3 of 3 lasts 0s, which is 2m short, and the readings end
      warm     -       counts only after a complete cool hold
      ceiling  -       counts only after a complete cool hold

    1 batch: 0 passed, 1 failed
    """

  with_tool(() => {
    expect check_files(recipe_text.replace("28 for 1m", "28 for 2m"), log)
      == CommandResult { exit_code: 1, stdout: "{report}\n" }
  })
}

test "a short warm hold isn't blamed on the order, though the batch cooled through that band"
    with scenarios {
  log = header + rows_of("a", "46 46 46 46 38 32 31.5 31 29 27.5 27.5 27.5 27.5 31.5 31.5")
  with_tool(() => {
    result = check_files(long_holds_recipe, log)
    expect result.exit_code == 1
    expect result.stdout.lines()[7..11] == [
      "  warm     FAILED  never held at 31 to 32 for 2m without a break after the cool hold",
      "      line 7   2027-01-06 09:05  32    too early: the previous hold is only complete at line 14",
      "      line 15  2027-01-06 09:13  31.5  stretch 1 of 1 begins",
      "      line 16  2027-01-06 09:14  31.5  stretch 1 of 1 lasts 1m, which is 1m short, and the readings end",
    ]
  })
}

test "a cool hold that only came before the melt hold is missing after it" with scenarios {
  log = header + rows_of("a", "27.5 27.5 27.5 27.5 46 46 46 46 31.5 31.5 31.5")
  with_tool(() => {
    result = check_files(long_holds_recipe, log)
    expect result.exit_code == 1
    expect result.stdout.lines()[4..7] == [
      "  cool     FAILED  never held at 27 to 28 for 3m without a break after the melt hold",
      "      line 2   2027-01-06 09:00  27.5  too early: the previous hold is only complete at line 9",
      "      line 10  2027-01-06 09:08  31.5  closest reading, still above the band",
    ]
  })
}

test "under any recipe, two interleaved batches get the whole report of a slow model" (
  plan: Plan,
  a_edits: List<Edit>,
  b_edits: List<Edit>,
) with scenarios {
  var rows = List<Row>()
  for (name, edits) in [("a", a_edits), ("b", b_edits)] {
    var at = Moment.from_seconds(86_200)  // The batches run past midnight.
    for (wait, temperature) in edited_batch(plan.recipe(), edits) {
      at += wait
      rows.push(Row { name, reading: Reading { line: 0, at, time_text: "{at}", temperature } })
    }
  }

  rows.sort_by(row => row.reading.at)
  var log = "batch,time,temperature\n"
  for index, edit row in rows {
    row.reading.line = index + 2
    log.add("{row.name},{row.reading.time_text},{row.reading.temperature}\n")
  }

  with_tool(() => {
    write_file("recipe", plan.recipe_lines().join("\n"))
    expect_as_modeled(run_command("recipe -", input: log), rows, :single(plan.recipe()))
  })
}
