// Refuses a log that may have lost or hidden a row, and names the first line at fault.
//
// Two stray quotes, such as ditto marks, make one cell of all the rows between them. That's valid
// CSV, and nothing can tell it from a note of several lines. NULs are what a power cut leaves in
// place of the rows that it lost.
part of log_file

const signs_of_damage = ascii_set("\n\r\u{0}")

// Checks a row that the CSV library accepted, and that begins on `line`. A line break is named
// ahead of a NUL, since the quote surely opens on that line, and the NUL may be on a later one.
fn refuse_damage(cells: [Text], line: Size) {
  claim succeeds == is_intact(cells)

  if cells.any(cell => cell.find_in(signs_of_damage) is not none) {
    is_split = cells.any(cell => cell.has('\n') or cell.has('\r'))
    fail if is_split { open_quote(line) } else { nul_byte(line) }
  }
}

// The CSV library reads on past an open quote, so what it finds wrong may be many lines below it.
// This goes a line at a time, so here a NUL's line is known. It's named ahead of a quote on the
// same line, since a power cut that tears a row can leave its quote open.
fn explain_csv_error(text: Str, error: csv.ParseError) -> InputError {
  for index, line in text.lines().first_items(error.line) {
    if line.has(0) { return nul_byte(index + 1) }
    if leaves_quote_open(line.cut('\r').0) { return open_quote(index + 1) }
  }

  InputError { line: error.line, message: "{error.kind.message()}" }
}

fn leaves_quote_open(line: Str) -> Bool {
  if not line.has('"') { return false }
  _ = csv.rows(line, ',') catch e { return e.kind == :unclosed_quote }
  false
}

fn open_quote(line: Size) -> InputError {
  InputError { line, message: "a quote isn't closed here, and a cell has to stay on one line" }
}

fn nul_byte(line: Size) -> InputError {
  InputError { line, message: "this line has a NUL byte, so rows may have been lost here" }
}

// Such a name would look like its batch's, but make another.
fn refuse_control_chars(name: Str, line: Size) {
  claim succeeds == has_no_stray_control(name)

  for c in name.chars {
    invariant has_no_stray_control(_rest) == has_no_stray_control(name)

    if unicode.category(c) == :control and not c.is_space() {
      code = Int(c).hex(4).upper_ascii()
      fail InputError {
        line,
        message: "the batch name has the control character U+{code}, so rows may have been lost here",
      }
    }
  }
}
