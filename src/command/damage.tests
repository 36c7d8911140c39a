// Damaged files, which have to be refused or else judged with no line lost.
import time
import server/scenarios { run_command, write_file }
import ../batches { Reading }
import ../main { with_tool }
import ../model { Row }
import ../recipe_file
import ../recipes { Temperature }
import ./helpers {
  check_files, expect_as_modeled, good_dark, good_log, header, recipe_text, refused, rows_of,
}

test "a degree sign in Windows-1252 is refused by its line" with scenarios {
  log = concat([
    header,
    "a,2027-01-06 09:00,46\n".repeat(9),
    "a,2027-01-06 09:01,46",
    [u8(0xb0)],
    "\n",
  ])
  with_tool(() => {
    write_file("log", log)
    expect run_command("recipe log") == refused("log, line 11: this isn't UTF-8 text")
  })
}

table BadBytes | bytes: [u8] {
  degree_sign  | [0xb0]
  cut_short    | [0xe2, 0x82]
  too_long     | [0xc0, 0x8a]
  surrogate    | [0xed, 0xa0, 0x80]
  utf16_mark   | [0xff, 0xfe]
}

table GoodText | text: Str  | line_count: Int {
  row          | "a,31"     | 0
  accented     | "31 °C €"  | 0
  replacement  | "\u{fffd}" | 0
  separator    | "\u{2028}" | 0
  cr           | "\r"       | 0
  lf           | "\n"       | 1
  crlf         | "\r\n"     | 1
}

test "in any file, the first line with a byte that isn't UTF-8 is named" (
  earlier: List<GoodText>,
  bad: BadBytes,
  later: List<(GoodText, BadBytes)>,
) with scenarios {
  var bytes = concat([earlier.map(good => good.text).join(""), bad.bytes])
  for (good, more) in later { bytes.extend(concat([good.text, more.bytes])) }
  message = "line {1 + earlier.sum(good => good.line_count)}: this isn't UTF-8 text"
  with_tool(() => {
    write_file("bad", bytes)
    expect run_command("recipe bad") == refused("bad, {message}")
    expect run_command("bad log") == refused("bad, {message}")
    expect run_command("recipe -", input: bytes) == refused("standard input, {message}")
  })
}

test "damage from a power cut can't take a reading from its batch" with scenarios {
  (name, message) = each(
    ("\u{0}\u{0}\u{0}dark-43", "this line has a NUL byte, so rows may have been lost here"),
    (
      "dark-43\u{1a}",
      "the batch name has the control character U+001A, so rows may have been lost here",
    ),
  )

  log = header
    + rows_of("dark-43", good_dark, start: "2027-01-06 23:54")
    + "{name},2027-01-07 00:00,32.9\n"
  with_tool(() => {
    expect check_files(recipe_text, log, day: "2027-01-06") == refused("log, line 8: {message}")
  })
}

test "a reading that's out of order is named ahead of a NUL below it" with scenarios {
  rows = "a,2027-01-06 09:01,46\nb,2027-01-06 08:00,46\nA,2027-01-06 09:00,47\n"
  with_tool(() => {
    expect check_files(recipe_text, "{header}{rows}\u{0}a,2027-01-06 09:02,27\n")
      == refused("log, line 4: this reading is earlier than the batch's previous one, on line 2")
  })
}

test "a NUL is named ahead of a quote on its line, unless a later line closes that quote"
    with scenarios {
  (closing, message) = each(
    ("", "this line has a NUL byte, so rows may have been lost here"),
    ("\"", "a quote isn't closed here, and a cell has to stay on one line"),
  )

  rows = "a,2027-01-06 09:00,46\n\u{0}a,2027-01-06 09:01,\"47\na,2027-01-06 09:02,27{closing}\n"
  with_tool(() => {
    expect check_files(recipe_text, header + rows) == refused("log, line 3: {message}")
  })
}

// Reads a log that has no quotes, without the program's reader. Returns none unless each line that
// has anything in it is a whole reading. One damaged byte can't move a column or add a time's
// seconds.
fn plain_rows(log: Str) -> List<Row>? {
  if log.has(0) { return none }
  var rows = List<Row>()
  for index, line in log.lines() {
    if line.replace(",", "").is_blank() { continue }
    cells: List<Text> = line.split(',').map(cell => "{cell.trim()}")
    if cells.map(cell => cell.lower_ascii()) == ["batch", "time", "temperature"] { continue }
    [name, time_text, degrees] = cells else return none
    if name.bytes.any(byte => (byte < 32 or byte == 127) and not (9 <= byte <= 12)) { return none }
    at = try time.parse("{time_text}:00Z")
    temperature = try Temperature.read(degrees)
    rows.push(Row { name, reading: Reading { line: index + 1, at, time_text, temperature } })
  }

  rows
}

// The files are either refused, or judged with every line of the log counted.
fn expect_no_line_lost(recipe: [u8], log: [u8]) {
  result = check_files(recipe, log)
  if result.exit_code == 2 {
    expect result.stdout == "" and result.stderr.starts_with("temper: ")
  } else {
    rows = plain_rows(log.utf8_lossy()) else panic("a line was skipped or guessed at")
    expect_as_modeled(result, rows, :single(recipe_file.parse(recipe.utf8_lossy())))
  }
}

test "damage to either file is refused, or judged with no line of the log lost" (
  is_recipe: Bool,
  position: u16,
  new_byte: u8?,
) with scenarios {
  var damaged = copy (if is_recipe { recipe_text } else { good_log }).bytes
  index = Int(position) % damaged.size
  if new_byte is some(byte) { damaged[index] = byte } else { damaged.truncate(index) }
  with_tool(() => {
    if is_recipe {
      expect_no_line_lost(damaged, good_log)
    } else {
      expect_no_line_lost(recipe_text, damaged)
    }
  })
}

test "no slip of one key anywhere in a log loses a line" with scenarios {
  set_time_limit(120s)
  key = each("", ",", "\n", "\r", "\"", " ", "#", "-", ".", "0", "9", "e", "A", "\u{0}", "\u{1a}")
  with_tool(
    () => for at in 0..good_log.size {
      expect_no_line_lost(recipe_text, "{good_log[..at]}{key}{good_log[at + 1..]}")
      expect_no_line_lost(recipe_text, "{good_log[..at]}{key}{good_log[at..]}")
    }
  )
}
