// These tests run the real main on a simulated machine.
import server/scenarios { CommandResult, run_command, write_file }

const recipe_text = """
  melt 45 to 50 for 1m
  cool 27 to 28 for 1m
  warm 31 to 32 for 1m
  ceiling 32.5
  """

const good_log = """
  batch,time,temperature
  a,2027-01-06 09:00,46
  a,2027-01-06 09:01,46
  a,2027-01-06 09:02,27
  a,2027-01-06 09:03,27
  a,2027-01-06 09:04,31
  a,2027-01-06 09:05,31
  """

fn with_tool(scene: fn()) {
  scenarios.run(main, autostart: false, files: [("recipe", recipe_text), ("log", good_log)], scene)
}

fn headlines(result: CommandResult) -> List<Text> {
  result.stdout.lines()
    .filter(line => not line.is_empty() and not line.starts_with(" "))
    .map(line => "{line}")
}

fn refused(message: Str) -> CommandResult {
  CommandResult { exit_code: 2, stderr: "temper: {message}\n" }
}

test "a log that passes exits with 0, from a file or from standard input" with scenarios {
  with_tool(() => {
    result = run_command("recipe log")
    expect result.exit_code == 0 and result.stderr == ""
    expect headlines(result) == ["PASS  a", "1 batch: 1 passed, 0 failed"]
    expect run_command("recipe -", input: good_log) == result
  })
}

test "one failed batch exits with 1, and the others are still judged" with scenarios {
  with_tool(() => {
    result = run_command("recipe -", input: "{good_log}\nb,2027-01-06 09:00,46")
    expect result.exit_code == 1
    expect headlines(result) == ["PASS  a", "FAIL  b", "2 batches: 1 passed, 1 failed"]
  })
}

test "a bad line exits with 2, and no batch is passed without it" with scenarios {
  with_tool(() => {
    expect run_command("recipe -", input: "{good_log}\n,2027-01-06 09:06,40")
      == refused("standard input, line 8: this reading has no batch name")
  })
}

test "a file that can't be used is named" with scenarios {
  with_tool(() => {
    write_file("empty", "")
    write_file("latin1", [u8(0xb0), 'C'])
    expect run_command("missing log") == refused("missing: no such file or folder")
    expect run_command("recipe missing") == refused("missing: no such file or folder")
    expect run_command("empty log") == refused("empty: the recipe has no melt line")
    expect run_command("recipe latin1") == refused("latin1: this isn't UTF-8 text")
    expect run_command("recipe").exit_code == 2
  })
}

test "damage to either file is judged or refused, and never crashes" (
  is_recipe: Bool,
  position: u16,
  new_byte: u8?,
) with scenarios {
  var damaged = copy (if is_recipe { recipe_text } else { good_log }).bytes
  index = Int(position) % damaged.size
  if new_byte is some(byte) { damaged[index] = byte } else { damaged.truncate(index) }
  with_tool(() => {
    write_file(if is_recipe { "recipe" } else { "log" }, damaged)
    result = run_command("recipe log")
    if result.exit_code == 2 {
      expect result.stdout == "" and result.stderr.starts_with("temper: ")
    } else {
      expect result.exit_code == if result.stdout.ends_with(", 0 failed\n") { 0 } else { 1 }
      expect result.stderr == ""
    }
  })
}

// Tenths of a degree, on each side of each edge that the recipe has.
table Level    | tenths: Int {
  melted       | 450
  too_cold     | 269
  cool_low     | 270
  cool_high    | 280
  between      | 281
  warm         | 320
  on_ceiling   | 325
  over_ceiling | 326
}

table Wait        | seconds: Int {
  minute          | 60
  tie             | 0
  nearly_a_minute | 59
  longest_allowed | 90
  too_long        | 91
}

data Point { wait: Wait, level: Level }
type Edit = insert(u8, Point) | replace(u8, Point) | remove(u8)

// Random readings would almost never pass, so each batch is a good one with a few edits.
fn edited_batch(edits: [Edit]) -> List<Point> {
  levels: List<Level> = [:melted, :melted, :cool_low, :cool_high, :cool_low, :warm, :warm, :warm]
  var points = levels.map(level => Point { wait: :minute, level })
  for change in edits {
    match change {
      :insert(at, point) => points.insert(Int(at) % (points.size + 1), point)
      :replace(at, point) => points[Int(at) % points.size] = point
      :remove(at) => if points.size > 1 { _ = points.remove(Int(at) % points.size) }
    }
  }

  points
}

// Lists every position where a hold of a minute could end, if it began after one of
// `previous_ends`.
fn model_hold_ends(points: [Point], low: Int, high: Int, previous_ends: [Int]) -> List<Int> {
  var ends = List<Int>()
  for first in 0..points.size {
    for last in first..points.size {
      waits = points[first + 1..last + 1].map(point => point.wait.seconds)
      if previous_ends.any(end => end < first)
          and points[first..=last].all(point => low <= point.level.tenths <= high)
          and waits.all(seconds => seconds <= 90)
          and waits.sum() >= 60 {
        ends.push(last)
      }
    }
  }

  ends
}

fn model_passes(points: [Point]) -> Bool {
  melt_ends = model_hold_ends(points, 450, 500, [-1])
  cool_ends = model_hold_ends(points, 270, 280, melt_ends)
  warm_ends = model_hold_ends(points, 310, 320, cool_ends)
  not warm_ends.is_empty() and cool_ends.all(end => {
    points[end + 1..].all(point => point.level.tenths <= 325 and point.wait.seconds <= 90)
  })
}

test "two interleaved batches get the verdicts of a model that tries every stretch" (
  a_edits: List<Edit>,
  b_edits: List<Edit>,
) with scenarios {
  var rows = List<(Int, Text)>(), expected = List<Text>(), failed_count = 0
  for (name, points) in [("a", edited_batch(a_edits)), ("b", edited_batch(b_edits))] {
    var at = Moment.from_seconds(86_200)  // The batches run past midnight.
    for index, point in points {
      at += 1s * point.wait.seconds
      rows.push((index, "{name},{at},{point.level.tenths / 10}.{point.level.tenths % 10}\n"))
    }

    expected.push(if model_passes(points) { "PASS  {name}" } else { "FAIL  {name}" })
    if not model_passes(points) { failed_count += 1 }
  }

  expected.push("2 batches: {2 - failed_count} passed, {failed_count} failed")
  log = "batch,time,temperature\n" + rows.sorted_by(row => row.0).map(row => row.1).join("")
  with_tool(() => {
    result = run_command("recipe -", input: log)
    expect headlines(result) == expected
    expect result.exit_code == if failed_count == 0 { 0 } else { 1 }
  })
}
