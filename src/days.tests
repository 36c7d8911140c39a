import ./assignments { RecipeFile }
import ./log_file
import ./samples { dark, error_text }

// Lists the lines of each batch that's kept, of a log whose rows are a name and a time.
fn kept(rows: [Str], day: Str) -> Text {
  log = "batch,time,temperature\n" + rows.map(row => "{row},46\n").join("")
  date = Date.parse(day) else panic("not a date")
  batches = log_file.parse(log) catch e { return error_text(e) }
  selected = select(RecipeFile.single(dark).assign(batches), date) catch e { return error_text(e) }

  selected
    .map(assignment => assignment.batch)
    .map(batch => "{batch.name} {batch.readings.map(reading => "{reading.line}").join(" ")}")
    .join("; ")
}

test "a day keeps its batches whole and in order, wherever their rows are" {
  rows = [
    "late,2027-01-07 09:00",
    "night,2027-01-05 23:59",
    "early,2027-01-05 09:00",
    "noon,2027-01-06 12:00",
    "night,2027-01-06 00:00",
    "last year,2026-01-06 09:00",
    "next month,2027-02-06 09:00",
  ]

  expect kept(rows, "2027-01-05") == "night 3 6; early 4"
  expect kept(rows, "2027-01-06") == "night 3 6; noon 5"
  expect kept(rows, "2027-01-07") == "late 2"
}

test "a day that only falls between a batch's readings has none" {
  expect kept(["a,2027-01-05 23:59", "a,2027-01-07 00:00"], "2027-01-06")
    == "the log has no readings on 2027-01-06"
}

test "a reading is on the day that's written, in every form of time" {
  clock = each("00:00", "23:59", "23:59:59", "00:00:00.5", "23:59:59.9999999")
  zone = if clock.size == 5 { "" } else { each("", "Z", "+14:00", "-12:00") }
  rows = ["a, 2027-01-06{each(" ", "T")}{clock}{zone} "[..]]
  expect kept(rows, "2027-01-06") == "a 2"

  other = each("2027-01-05", "2027-01-07")
  expect kept(rows, other) == "the log has no readings on {other}"
}

test "a leap second, and the calendar's first and last days, are on the day that's written" {
  written = each("2016-12-31T23:59:60Z", "0000-01-01 00:00", "9999-12-31 23:59:59.9")
  expect kept(["a,{written}"], written[..10]) == "a 2"
}

test "a change of offset may take a batch back to the day before" {
  rows = ["a,2027-01-06T00:10:00+01:00", "a,2027-01-05T23:11:00Z", "a,2027-01-06T00:12:00+01:00"]
  expect kept(rows, each("2027-01-05", "2027-01-06")) == "a 2 3 4"
}
