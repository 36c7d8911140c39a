const header = "batch,time,temperature\n"

// Lists each batch's readings as LINE:SECONDS:TEMPERATURE, with seconds since its first reading.
fn outline(text: Str) -> Text {
  batches = parse(text) catch e {
    return if e.line is some(line) { "line {line}: {e.message}" } else { e.message }
  }

  batches
    .map(batch => {
      readings = batch.readings.map(reading => {
        seconds = (reading.at - batch.readings[0].at).float_seconds()
        "{reading.line}:{seconds}:{reading.temperature.text().without_trailing_zeros()}"
      })

      "{batch.name} {readings.join(" ")}"
    })
    .join("; ")
}

fn two_readings(first_time: Str, second_time: Str) -> Text {
  outline("{header}a,{first_time},1\na,{second_time},2\n")
}

test "batches may be interleaved, and a name's case doesn't matter" {
  rows = "Dark,2027-01-06 09:00,46\nmilk,2027-01-06 08:00,40.5\n dark ,2027-01-06 09:01,27.0625\n"
  expect outline(header + rows) == "Dark 2:0:46 4:60:27.0625; milk 3:0:40.5"
}

test "a spreadsheet's export is read, and its lines keep their numbers" {
  text = "\u{feff}Temperature, Note ,TIME,Batch\r\n"
    + "46,\"stirred,\r\nslowly\",2027-01-06 09:00,a\r\n\r\n,,,\r\n 47 ,, 2027-01-06 09:01 ,a"
  expect outline(text) == "a 2:0:46 6:60:47"
}

test "a pair of ditto marks can't hide a reading inside a note" {
  text = each(
    "batch,time,temperature,note\na,2027-01-06 09:00,31,\"\na,2027-01-06 09:01,99,\"\n",
    "note,batch,time,temperature\r\n\",a,2027-01-06 09:00,99\r\n\",a,2027-01-06 09:01,31\r\n",
    "batch,note,temperature,time\na,\",99,2027-01-06 09:00\na,\",31,2027-01-06 09:01\n",
    "batch,time,temperature\n\",2027-01-06 09:00,99\n\",2027-01-06 09:01,31\n",
    "\nbatch,time,temperature,\"\na,2027-01-06 09:00,99,\"\na,2027-01-06 09:01,31,\n",
  )

  expect outline(text)
    == "line 2: a quote here isn't closed until a later line, and hides a reading"
}

test "a note may have line breaks, commas and times, if it doesn't look like a row" {
  note = each(
    "slow,\nthen fast, then slow, then done",
    "moved\n2027-01-06 09:00",
    "a,2027-01-06 09:00,31,",
  )
  expect outline("batch,time,temperature,note\na,2027-01-06 09:00,31,\"{note}\"") == "a 2:0:31"
}

test "times may cross midnight, tie, have fractions or change their offset" {
  expect two_readings("2026-12-31 23:59:30", "2027-01-01T00:00") == "a 2:0:1 3:30:2"
  expect two_readings("2027-01-06 09:00", "2027-01-06 09:00:00") == "a 2:0:1 3:0:2"
  expect two_readings("9999-12-31 23:59:59", "9999-12-31 23:59:59.5") == "a 2:0:1 3:0.5:2"
  expect two_readings("2027-10-31T02:59:30+02:00", "2027-10-31 02:00:00+01:00") == "a 2:0:1 3:30:2"
}

test "a time keeps its microseconds, whether or not it has an offset" {
  zone = each("", "Z", "+01:00")
  expect two_readings("2027-01-06 09:00:00{zone}", "2027-01-06 09:01:30.0009{zone}")
    == "a 2:0:1 3:90.0009:2"
  expect two_readings("2027-01-06T09:00:00{zone}", "2027-01-06T09:00:01.000001999{zone}")
    == "a 2:0:1 3:1.000001:2"
  expect two_readings("2027-01-06 09:00:00.000900{zone}", "2027-01-06 09:00:00.000100{zone}")
    == "line 3: this reading is earlier than the batch's previous one, on line 2"
}

test "times that can't be put in order are refused" {
  expect two_readings("2027-10-31 02:59:30", "2027-10-31 02:00:00")
    == "line 3: this reading is earlier than the batch's previous one, on line 2"
  mixed = "line 3: either all of a batch's times have a UTC offset, or none do"
  expect two_readings("2027-01-06 09:00:00", "2027-01-06 09:01:00Z") == mixed
  expect two_readings("2027-01-06 09:00:00Z", "2027-01-06 09:01:00") == mixed
}

test "a time that isn't one is refused" {
  text =
    each("", "09:00", "2027-01-06", "2027-02-30 09:00", "2027-01-06 24:00", "2027-01-06 09:00 PM")
  expect two_readings("2027-01-01 00:00", text)
    == "line 3: \"{text}\" isn't a date and time: write one such as 2027-01-06 09:30:00"
}

test "a temperature is never guessed or rounded" {
  text = each("", "ERR", "NaN", "31C", "32.5000001", "99999999999999999999")
  expect outline("{header}a,2027-01-06 09:00,{text}")
    == "line 2: \"{text}\" isn't a temperature: write a number such as 31.5, with at most 6 decimals"
}

test "a row that lacks a name, or has too few or too many cells, is refused" {
  expect outline("{header} ,2027-01-06 09:00,31") == "line 2: this reading has no batch name"
  expect outline(header + each("a,2027-01-06 09:00", "a,2027-01-06 09:00,32,9"))
    == "line 2: a row has a different number of cells than the header"
}

test "a log needs each column once, and a reading" {
  advice = "begin it with the line batch,time,temperature"
  expect outline("") == "the log has no batch column: {advice}"
  expect outline("batch,time,temp\n") == "the log has no temperature column: {advice}"
  expect outline("batch,time,temperature,Temperature\n") == "line 1: two columns have the same name"
  expect outline(header) == "the log has no readings"
}
