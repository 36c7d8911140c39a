// The command line and the exit codes. The whole command's other tests are in command/, by subject.
import server/scenarios { run_command, write_file }
import ./command/helpers { good_log, outline, recipe_text, refused }

// Runs a scene on a simulated machine, which has the real main, a recipe and a log that passes.
pub fn with_tool(scene: fn()) {
  scenarios.run(main, autostart: false, files: [("recipe", recipe_text), ("log", good_log)], scene)
}

test "a log that passes exits with 0, from a file or from standard input" with scenarios {
  with_tool(() => {
    result = run_command("recipe log")
    expect result.exit_code == 0 and result.stderr == ""
    expect outline(result) == ["PASS  a", "1 batch: 1 passed, 0 failed"]
    expect run_command("recipe -", input: good_log) == result
  })
}

test "one failed batch exits with 1, and the others are still judged" with scenarios {
  with_tool(() => {
    result = run_command("recipe -", input: "{good_log}\nb,2027-01-06 09:00,46")
    expect result.exit_code == 1
    expect outline(result) == ["PASS  a", "FAIL  b", "2 batches: 1 passed, 1 failed"]
  })
}

test "a file that can't be used is named" with scenarios {
  with_tool(() => {
    write_file("empty", "")
    write_file("latin1", [u8(0xb0), 'C'])
    expect run_command("missing log") == refused("missing: no such file or folder")
    expect run_command("recipe missing") == refused("missing: no such file or folder")
    expect run_command("empty log") == refused("empty: the recipe has no melt line")
    expect run_command("recipe latin1") == refused("latin1, line 1: this isn't UTF-8 text")
    expect run_command("recipe").exit_code == 2
  })
}

test "the help mentions books and --day" with scenarios {
  with_tool(() => {
    expect run_command("--help").stdout.contains("a book of recipes")
    expect run_command("--help").stdout.contains("--day YYYY-MM-DD")
  })
}
