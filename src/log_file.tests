import ./samples { book_of, error_text }

const header = "batch,time,temperature\n"
const one_line_only = "a quote isn't closed here, and a cell has to stay on one line"
const has_nul = "this line has a NUL byte, so rows may have been lost here"

// Lists each batch's readings as LINE:SECONDS:TEMPERATURE, with seconds since its first reading.
fn readings_in(text: Str) -> Text {
  batches = parse(text) catch e { return error_text(e) }
  batches
    .map(batch => {
      readings = batch.readings.map(reading => {
        seconds = (reading.at - batch.readings[0].at).float_seconds()
        "{reading.line}:{seconds}:{reading.temperature.text().without_trailing_zeros()}"
      })

      "{batch.name} {readings.join(" ")}"
    })
    .join("; ")
}

fn two_readings(first_time: Str, second_time: Str) -> Text {
  readings_in("{header}a,{first_time},1\na,{second_time},2\n")
}

test "batches may be interleaved, and a name's case doesn't matter" {
  rows = "Dark,2027-01-06 09:00,46\nmilk,2027-01-06 08:00,40.5\n dark ,2027-01-06 09:01,27.0625\n"
  expect readings_in(header + rows) == "Dark 2:0:46 4:60:27.0625; milk 3:0:40.5"
}

test "a spreadsheet's export is read, and its lines keep their numbers" {
  text = "\u{feff}Temperature, Note ,TIME,Batch\r\n"
    + "46,\"stirred, slowly\",2027-01-06 09:00,a\r\n\r\n,,,\r\n 47 ,, 2027-01-06 09:01 ,a"
  expect readings_in(text) == "a 2:0:46 5:60:47"
}

test "a pair of ditto marks can't hide a reading inside a note" {
  text = each(
    "batch,time,temperature,note\na,2027-01-06 09:00,31,\"\na,2027-01-06 09:01,99,\"\n",
    "note,batch,time,temperature\r\n\",a,2027-01-06 09:00,99\r\n\",a,2027-01-06 09:01,31\r\n",
    "batch,note,temperature,time\na,\",99,2027-01-06 09:00\na,\",31,2027-01-06 09:01\n",
    "batch,time,temperature\n\",2027-01-06 09:00,99\n\",2027-01-06 09:01,31\n",
    "\nbatch,time,temperature,\"\na,2027-01-06 09:00,99,\"\na,2027-01-06 09:01,31,\n",
  )

  expect readings_in(text) == "line 2: {one_line_only}"
}

test "stray quotes can't hide a reading when one of their rows has a slip in it too" {
  rows = each(
    "a,2027-01-06 09:00,31,,\"\na,2027-01-06 9:01,99,,\"\n",
    "a,2027-01-06 09:00,31,,\"\na,,99,,\"\n",
    "a,2027-01-06 09:00,31,\"\na,2027-01-06 09:01,99,\",Jo\n",
    "a,2027-01-06 09:00,31,\"glossy\na,2027-01-06 09:01,99,tray 12\",Jo\n",
  )

  expect readings_in("batch,time,temperature,note,cook\n{rows}") == "line 2: {one_line_only}"
}

test "a note may have commas and times, but no line break" {
  note = each(
    "slow,\nthen fast, then slow, then done",
    "added 20g of seed, stirred,\nthen trays 1, 2, 3",
    "stirred, slowly\n",
    "added seed, stirred,\nthen rested, twice\n",
    "moved\n2027-01-06 09:00",
    "a,2027-01-06 09:00,31,\n",
  )

  log = "batch,time,temperature,note\na,2027-01-06 09:00,31,"
  expect readings_in("{log}\"{note}\"") == "line 2: {one_line_only}"
  expect readings_in("{log}\"{note.replace("\n", "")}\"") == "a 2:0:31"
}

test "times may cross midnight, tie, have fractions or change their offset" {
  expect two_readings("2026-12-31 23:59:30", "2027-01-01T00:00") == "a 2:0:1 3:30:2"
  expect two_readings("2027-01-06 09:00", "2027-01-06 09:00:00") == "a 2:0:1 3:0:2"
  expect two_readings("9999-12-31 23:59:59", "9999-12-31 23:59:59.5") == "a 2:0:1 3:0.5:2"
  expect two_readings("2027-10-31T02:59:30+02:00", "2027-10-31 02:00:00+01:00") == "a 2:0:1 3:30:2"
}

test "a time keeps its microseconds, whether or not it has an offset" {
  zone = each("", "Z", "+01:00")
  expect two_readings("2027-01-06 09:00:00{zone}", "2027-01-06 09:01:30.0009{zone}")
    == "a 2:0:1 3:90.0009:2"
  expect two_readings("2027-01-06T09:00:00{zone}", "2027-01-06T09:00:01.000001999{zone}")
    == "a 2:0:1 3:1.000001:2"
  expect two_readings("2027-01-06 09:00:00.000900{zone}", "2027-01-06 09:00:00.000100{zone}")
    == "line 3: this reading is earlier than the batch's previous one, on line 2"
}

test "times that can't be put in order are refused" {
  expect two_readings("2027-10-31 02:59:30", "2027-10-31 02:00:00")
    == "line 3: this reading is earlier than the batch's previous one, on line 2"
  mixed = "line 3: either all of a batch's times have a UTC offset, or none do"
  expect two_readings("2027-01-06 09:00:00", "2027-01-06 09:01:00Z") == mixed
  expect two_readings("2027-01-06 09:00:00Z", "2027-01-06 09:01:00") == mixed
}

test "a time that isn't one is refused" {
  text =
    each("", "09:00", "2027-01-06", "2027-02-30 09:00", "2027-01-06 24:00", "2027-01-06 09:00 PM")
  expect two_readings("2027-01-01 00:00", text)
    == "line 3: \"{text}\" isn't a date and time: write one such as 2027-01-06 09:30:00"
}

test "a temperature is never guessed or rounded" {
  text = each("", "ERR", "NaN", "31C", "32.5000001", "99999999999999999999")
  expect readings_in("{header}a,2027-01-06 09:00,{text}")
    == "line 2: \"{text}\" isn't a temperature: write a number such as 31.5, with at most 6 decimals"
}

test "a row that lacks a name, or has too few or too many cells, is refused" {
  expect readings_in("{header} ,2027-01-06 09:00,31") == "line 2: this reading has no batch name"
  expect readings_in(header + each("a,2027-01-06 09:00", "a,2027-01-06 09:00,32,9"))
    == "line 2: a row has a different number of cells than the header"
}

test "any other fault in the CSV has its own message, even with an open quote below it" {
  (cell, message) = each(
    (`3"1`, "an unquoted cell contains a quote"),
    (`"3"1`, "there's text after a cell's closing quote"),
    ("\"31\"\r\"", "a CR isn't followed by an LF"),
  )

  expect readings_in("{header}\"a\",2027-01-06 09:00,31\n\na,2027-01-06 09:01,{cell}\n\"a\n")
    == "line 4: {message}"
}

test "a log needs each column once, and a reading" {
  advice = "begin it with the line batch,time,temperature"
  expect readings_in("") == "the log has no batch column: {advice}"
  expect readings_in("batch,time,temp\n") == "the log has no temperature column: {advice}"
  expect readings_in("batch,time,temperature,Temperature\n")
    == "line 1: two columns have the same name"
  expect readings_in(header) == "the log has no readings"
}

test "other columns may share a name, and blank rows may come above the header" {
  expect readings_in("batch,time,temperature,unit,humidity,unit\na,2027-01-06 09:00,31,C,40,%")
    == "a 2:0:31"
  expect readings_in(",,\n{header}a,2027-01-06 09:00,31") == "a 3:0:31"
}

// Reads a log that has a reading under each name.
fn two_names(first: Str, second: Str) -> Text {
  readings_in("{header}\"{first}\",2027-01-06 09:00,1\n\"{second}\",2027-01-06 09:01,2\n")
}

fn chars_where(accepts: fn(Char) -> Bool) -> List<Char> {
  var chars = List<Char>()
  for code in u32(0)..0x11_0000 {
    if Char.of(code) is some(c) and accepts(c) { chars.push(c) }
  }

  chars
}

test "no character that can't be seen makes a second batch, or counts as a name" {
  for unseen in chars_where(c => unicode.is_default_ignorable(c)) {
    for name in ["{unseen} café 2", "cafe{unseen}\u{301} 2", "café {unseen} 2", "café 2{unseen}"] {
      expect two_names("café 2", name) == "café 2 2:0:1 3:60:2"
    }

    expect two_names("café 2", "{unseen} {unseen}") == "line 3: this reading has no batch name"
  }
}

test "no kind or amount of space between a name's words makes a second batch" {
  for space in chars_where(c => c.is_space()) {
    for name in ["dark{space}2", "dark {space}2"] {
      expect two_names("dark 2", name)
        == if space is '\n' | '\r' { "line 3: {one_line_only}" } else { "dark 2 2:0:1 3:60:2" }
    }
  }
}

// The 65 control characters, without the spaces and the two that break a line.
fn stray_controls() -> List<Char> {
  chars_where(
    c => c is '\u{0}'..='\u{8}' | '\u{e}'..='\u{1f}' | '\u{7f}'..='\u{84}' | '\u{86}'..='\u{9f}'
  )
}

test "no control character makes a second batch, and only NUL is refused outside a name" {
  name = "dark 2"
  for control in stray_controls() {
    for at in 0..=name.size {
      expect two_names(name, "{name[..at]}{control}{name[at..]}").starts_with("line 3: ")
    }

    noted = readings_in("batch,time,temperature,note{control}\na,2027-01-06 09:00,31,{control}")
    expect noted == if control == '\u{0}' { "line 1: {has_nul}" } else { "a 2:0:31" }
  }
}

test "names that can be told apart are different batches" {
  name = each("dark 12", "dark 1-2", "dark 1 ²", "därk 1 2", "dark 2 1", "dark 1")
  expect two_names("dark 1 2", name) == "dark 1 2 2:0:1; {name} 3:0:2"
}

table Maker | spellings: [Str; 3]                  | zone: Str {
  dark      | ["dark", "Dark", "DARK"]             | ""
  dark_2    | ["dark 2", "Dark 2", "dark 2\u{a0}"] | "Z"
  cafe      | ["café", "CAFÉ", "cafe\u{301}"]      | "+01:00"
  plain     | ["cafe", "Cafe", "CAFE"]             | "-05:30"
}

table Note  | cell: Str {
  empty     | ""
  number    | "99"
  quotation | "\"she said \"\"a,b\"\"\""
}

type Dressing = bare | padded | quoted
type Step = tie | microsecond | minute | year
data Sample { maker: Maker, spelling: u8, step: Step, units: i32, note: Note, dressing: Dressing }
type Line = sample(Sample) | repeat | empty | commas
data Layout { order: u8, has_mark: Bool, is_crlf: Bool, is_header_late: Bool, is_unended: Bool }

// A log that's being written, and the batches that it should be read as.
type Draft {
  layout: Layout,
  text: Text = "",
  next_line: Size = 1,
  batches: Map<Maker, (Text, List<Reading>)> = Map(),
}

fn Draft.of(layout: Layout, lines: [Line]) -> Draft {
  var draft = Draft { layout }
  if layout.has_mark { draft.text.add("\u{feff}") }
  if layout.is_header_late { draft.add_line("") }
  draft.add_cells(["Batch", "time", " temperature", "note"])
  draft.add_lines(lines)
  draft
}

fn Draft.add_line(edit self, line: Str) {
  @text.add("{line}{if @layout.is_crlf { "\r\n" } else { "\n" }}")
  @next_line += 1
}

// The layout's number chooses one of the orders of the columns.
fn Layout.arrange(self, take cells: List<Text>) -> List<Text> {
  var ordered = List<Text>(), order = Int(@order)
  for left in reverse 1..=cells.size {
    ordered.push(cells.remove(order % left))
    order /= left
  }

  ordered
}

fn Draft.add_cells(edit self, cells: [Text]) { @add_line(@layout.arrange(cells).join(",")) }

fn Draft.add_lines(edit self, lines: [Line]) {
  var previous: Sample? = none
  for line in lines {
    match line {
      :sample(sample) => {
        @add_sample(sample)
        previous = sample
      }
      :repeat => if previous is some(sample) { @add_sample(Sample { ..sample, step: :tie }) }
      :empty => @add_line("")
      :commas => @add_line(", ,,")
    }
  }
}

fn Draft.add_sample(edit self, sample: Sample) {
  maker = sample.maker
  name = maker.spellings[sample.spelling % 3]
  edit batch = @batches.get_or_insert(maker, ("{name.trim_suffix("\u{a0}")}", []))
  step = match sample.step {
    :tie => 0s
    :microsecond => 1us
    :minute => 1m
    :year => 365 * 24h
  }

  at = (batch.1.last()?.at else Moment.from_seconds(1_798_761_540)) + step
  offset = match maker {
    :dark | :dark_2 => 0s
    :cafe => 1h
    :plain => 0s - 5h - 30m
  }

  local = at + offset
  fraction = (local.micros() % 1_000_000).zero_pad(6)
  time_text = "{"{local}".first_bytes(19)}.{fraction}".trim_suffix(".000000") + maker.zone
  temperature = Temperature.units(sample.units)
  batch.1.push(Reading { line: @next_line, at, time_text, temperature })

  cells: List<Text> = ["{name}", time_text, "{temperature}"]
  dressed = cells.map(cell => match sample.dressing {
    :bare => cell
    :padded => " {cell}\t"
    :quoted => "\"{cell}\""
  })

  @add_cells(dressed + ["{sample.note.cell}"])
}

fn Draft.finished(self) -> Text {
  if @layout.is_unended { @text.trim_suffix("\n").trim_suffix("\r") } else { @text }
}

test "each row reaches its own batch once, with its own line, time and temperature" (
  layout: Layout,
  lines: List<Line>,
) {
  draft = Draft.of(layout, lines)
  if draft.batches.is_empty() {
    expect readings_in(draft.finished()) == "the log has no readings"
  } else {
    expect parse(draft.finished()).map(batch => (batch.name, batch.readings))
      == draft.batches.values()
  }
}

test "a bad row anywhere in a good log is refused, by its own line" (
  layout: Layout,
  earlier: List<Line>,
  later: List<Line>,
) {
  var draft = Draft.of(layout, earlier)
  draft.add_cells(["other", "2027-01-06 09:00", "31", ""])
  line = draft.next_line
  bad_cells: List<Text> = each(
    ["", "2027-01-06 09:01", "31", ""],
    ["other", "", "31", ""],
    ["other", "2027-01-06 09:01", "", ""],
    ["other", "", "", ""],
    ["", "2027-01-06 09:01", "", ""],
    ["", "", "99", ""],
    ["", "", "", "only a note"],
    ["other", "2027-01-06 08:59", "31", ""],
    ["other", "2027-01-06 09:01:00Z", "31", ""],
    ["other", "2027-01-06 09:01", "31,5", ""],
    ["other", "2027-01-06 09:01", "3\"1", ""],
  )
  draft.add_cells(bad_cells)
  draft.add_lines(later)
  expect readings_in(draft.finished()).starts_with("line {line}: ")
}

test "a NUL anywhere in a good log is refused, by its own line" (
  layout: Layout,
  lines: List<Line>,
  position: u16,
) {
  text = Draft.of(layout, lines).finished()
  at = text.first_bytes(Int(position) % (text.size + 1)).size
  expect readings_in("{text[..at]}\u{0}{text[at..]}")
    == "line {text[..at].count("\n") + 1}: {has_nul}"
}

test "of a NUL and another fault, the one on the earlier line is named" {
  nul = each("\u{0}", "\u{0}\"a\",2027-01-06 09:00,31", "a,2027-01-06 09:00,31\u{0}")
  fault =
    each("a,noon,31", "a,2027-01-06 09:00", "a,2027-01-06 09:00,3\"1", "a,2027-01-06 09:00,\"31")
  expect readings_in("{header}{nul}\n{fault}\n") == "line 2: {has_nul}"
  expect readings_in("{header}{fault}\n{nul}\n") == readings_in("{header}{fault}\n")
}

// What else can be wrong with a row that's typed by hand.
type Slip = perfect | short_row | long_row | bad_temperature | bad_time | no_time

// Adds a row whose cell in one column is replaced, unless the slip leaves that cell out.
fn Draft.add_typed_row(edit self, slip: Slip, column: Size, cell: Str) {
  var cells: List<Text> = ["a", "2027-01-06 09:00", "99", "stirred", "Jo"]
  match slip {
    :perfect => {}
    :short_row => cells[4] = "left out"
    :long_row => cells[2] = "99,5"
    :bad_temperature => cells[2] = "hot"
    :bad_time => cells[1] = "noon"
    :no_time => cells[1] = "left out"
  }

  if cells[column] != "left out" { cells[column] = cell }
  @add_line(@layout.arrange(cells).filter(typed => typed != "left out").join(","))
}

test "a typed log with two stray quotes is refused, whatever other slips their rows have" (
  layout: Layout,
  column_choice: u8,
  between: List<Slip>,
) {
  (opening, closing) = each(("\"", "\""), ("\"", "12\""), ("\"wet", "\""), ("\"wet", "12\""))
  first = each(Slip.all)
  last = each(Slip.all)
  column = Int(column_choice) % 5
  var draft = Draft { layout }
  draft.add_cells(["batch", "time", "temperature", "note", "cook"])
  draft.add_typed_row(first, column, opening)
  for slip in between { draft.add_typed_row(slip, 3, "") }
  draft.add_typed_row(last, column, closing)
  expect parse(draft.finished()) fails InputError { .. }
}

test "wherever two quotes are put, a log that's accepted has a reading for each line" {
  row = "wet,a,2027-01-06 09:00,31,Jo\n"
  middle = each(row, "wet,a,9:00,40,Jo\n")
  log = "note,batch,time,temperature,cook\n{row}{middle}{row}"
  for last in 0..=log.size {
    for first in 0..=last {
      batches = parse("{log[..first]}\"{log[first..last]}\"{log[last..]}") catch _ { continue }
      expect batches.flat_map(batch => batch.readings.map(reading => reading.line)) == [2, 3, 4]
    }
  }
}

type RowKind = blank_above | names | blank_below | reading | short_row

// The CSV library finds fault with the last four, and may do so on a later line.
table Closing  | text: Str {
  closed       | "\""
  more_words   | "a,9:11,40,bowl 6\""
  text_after   | "\"bowl\""
  bare_quote   | "\",6\" bowl"
  reopened     | "\",\"bowl"
  never_closed | ""
}

test "a line break in any quoted cell is refused, by the line where its quote opens" (
  layout: Layout,
  earlier: List<Line>,
  later: List<Line>,
  column_choice: u8,
  has_words: Bool,
) {
  kind = each(RowKind.all)
  var cells: List<Text> = match kind {
    :blank_above | :blank_below => ["", "", "", ""]
    :names => ["batch", "time", "temperature", "note"]
    :reading => ["other", "2027-01-06 09:00", "31", ""]
    :short_row => ["other", "2027-01-06 09:00"]
  }

  column = Int(column_choice) % cells.size
  words: Text = if has_words { "she said \"\"wet\"\"" } else { cells[column] }
  cells[column] = "\"{words}{each("\n", "\r", "\r\n")}{each(Closing.all).text}"

  var draft = if kind is :blank_above | :names {
    Draft { layout }
  } else {
    Draft.of(layout, earlier)
  }

  line = draft.next_line
  draft.add_cells(cells)
  if kind is :blank_above { draft.add_cells(["batch", "time", "temperature", "note"]) }
  draft.add_lines(later)
  expect readings_in(draft.finished()) == "line {line}: {one_line_only}"
}

table OtherName | text: Str {
  unit          | "unit"
  capital_unit  | " Unit"
  unnamed       | ""
  near_miss     | "temperature 2"
}

test "other columns and blank rows change nothing but the line numbers" (
  others: List<(u8, OtherName)>,
  blank_rows: List<Bool>,
) {
  var names: List<Str> = ["batch", "time", "temperature"]
  var cells: List<Str> = ["a", "2027-01-06 09:00", "31"]
  for (choice, other) in others {
    at = Int(choice) % (names.size + 1)
    names.insert(at, other.text)
    cells.insert(at, "99")
  }

  commas = ",".repeat(names.size - 1)
  blanks = blank_rows.map(has_cells => if has_cells { " {commas}\n" } else { "\n" }).join("")
  expect readings_in("{blanks}{names.join(",")}\n{blanks}{cells.join(",")}\n{blanks}")
    == "a {2 * blank_rows.size + 2}:0:31"

  // With two of a column that's needed, either could be the one that fails the batch.
  repeated = each("Batch", "time", " temperature")
  expect readings_in("{blanks}{names.join(",")},{repeated}\n{cells.join(",")},99")
    == "line {blank_rows.size + 1}: two columns have the same name"
}

// Reads rows of a batch's name and the cells that follow its temperature, and lists the line that
// names each batch's recipe.
fn namings(headings: Str, rows: [(Str, Str)]) -> Text {
  lines = rows.map(((name, cells)) => "{name},2027-01-06 09:00,31,{cells}\n")
  book = book_of([("Dark", []), ("Dark milk", [])])
  batches = parse("batch,time,temperature,{headings}\n{lines.join("")}", book) catch e {
    return error_text(e)
  }

  batches
    .map(batch => match batch.naming {
      some(naming) => "{batch.name} {naming.line}:{book.recipes[naming.position].name}"
      none => "{batch.name} unnamed"
    })
    .join("; ")
}

test "a batch's recipe is named by the first of its own rows whose cell isn't blank" {
  blank = each("", " ", "\u{a0}", "\u{200b}")
  rows: List<(Str, Str)> = [
    ("a", blank),
    ("b", "dark"),
    ("A", " DARK\u{a0} Milk"),
    ("c", blank),
    ("a", "dark milk"),
  ]
  expect namings("recipe", rows + [("b", blank)]) == "a 4:Dark milk; b 3:Dark; c unnamed"
}

test "a recipe that isn't in the book is refused, with those that are" {
  name = each("Drak", "Dark mil", "Darkmilk")
  expect namings("recipe", [("a", each("", "Dark")), (each("a", "b"), " {name} "), ("", "")])
    == "line 3: the book has no recipe \"{name}\": it has \"Dark\", \"Dark milk\""
}

test "a batch can't be given two recipes" {
  expect namings("recipe", [("a", ""), ("a", "Dark"), ("a", "dark"), ("A", "Dark milk")])
    == "line 5: this row names a different recipe from its batch's row on line 3"
}

test "a heading that looks like recipe is the recipe column, and there can't be two" {
  heading = each("recipe", " Recipe ", "recipe\u{a0}", "\u{feff}RECIPE", "RECİPE", "recıpe")
  expect namings("{heading},recipe 2", [("a", "Dark,Drak")]) == "a 2:Dark"
  expect namings("{heading},note,recipe", [("a", ",,")]) == "line 1: two columns have the same name"
}

test "a row that has only a recipe isn't skipped" {
  log = "batch,time,temperature,recipe\na,2027-01-06 09:00,31,\n,,,Dark"
  expect parse(log, book_of([("Dark", [])])) fails InputError { line: some(3), .. }
}

test "without a book, recipe columns are ignored" {
  rows = "a,2027-01-06 09:00,31,Dark,Drak\na,2027-01-06 09:01,31,Milk,"
  expect parse("batch,time,temperature,recipe,recipe\n{rows}").map(batch => batch.naming) == [none]
}

test "only LF and CR break a line of a log" {
  other = each("\u{b}", "\u{c}", "\u{85}", "\u{2028}", "\u{2029}")
  note = "\"stirred{other}a,2027-01-06 09:01,99,\""
  expect readings_in(
    "batch,time,temperature,note\na,2027-01-06 09:00,31,{note}\na,2027-01-06 09:02,30,"
  ) == "a 2:0:31 3:120:30"
}
