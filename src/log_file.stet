// Reads a log, which is a CSV file with these three columns and any others, in any order:
//
//     batch,time,temperature
//     dark-1,2027-01-06 09:00:00,46.2
//
// If it's read with a book, a recipe column may name each batch's recipe.
import csv
import unicode
import ./batches { Batch, Naming, Reading }
import ./books { Book }
import ./input { InputError, read_temperature }
import ./names { name_key }
import ./recipes { Temperature }
import ./timestamps

part log_batches, log_damage, log_header, log_rules

// What one row says. Rows with the same key belong to the same batch.
data Entry { name: Str, key: Text, reading: Reading, has_offset: Bool }

// Returns the batches in the order in which they first appear.
pub fn parse(text: Str, book: Book? = none) -> List<Batch> {
  // An empty log has no batch that fails, so it would look like a success.
  claim if succeeds { result.size > 0 }

  // No row is lost, hidden inside another, repeated, altered or given to another batch. Nor is
  // the recipe that a row names.
  claim if succeeds { has_every_row(result, text, book) }

  batches = read_batches(text, book) catch csv.ParseError(e) { fail explain_csv_error(text, e) }
  if batches.is_empty() { fail InputError { message: "the log has no readings" } }
  batches
}

fn read_batches(text: Str, book: Book?) -> List<Batch> {
  claim if succeeds { has_every_row(result, text, book) }

  // A named reader would refuse two other columns with one name, and take a blank row as the
  // header.
  var reader = csv.reader(text, ',')
  header = read_header(edit reader, has_book: book is not none)

  // For the proof: `table` is the rows below the header, and `rows` is those that have been read.
  spec table = rows_left(reader)
  spec var rows = List<Row>()
  var by_name = Map<Text, OpenBatch>(), spellings = Map<Text, Size>()
  while reader.next() {
    invariant has_passed(reader, rows, table)
    invariant are_rows_read(rows, header, book)
    invariant has_readings_of(by_name, rows) and has_namings_of(by_name, rows)
    invariant are_spellings_of(spellings, book)

    refuse_damage(reader.row, reader.line)
    if reader.row.size != header.names.size {
      fail csv.ParseError { line: reader.line, kind: :wrong_cell_count }
    }

    if is_blank(reader.row) {
      spec rows = rows + [Row { cells: reader.row, entry: none }]
      continue
    }

    entry = read_entry(reader.row, header.columns, reader.line)
    naming = read_naming(reader.row, header.columns, reader.line, book, edit spellings)
    spec rows = rows + [Row { cells: reader.row, entry, naming }]
    add_entry(edit by_name, entry, naming)
  }

  batches = into_batches(by_name)
  spec sheet = Sheet { header, rows }
  prove rows.size == table.size and is_sheet_of(sheet, text)
  prove are_batches_of(batches, sheet.rows)
  prove has_namings(sheet, book)
  prove have_first_namings(batches, sheet.rows)
  batches
}

fn read_entry(cells: [Text], columns: Columns, line: Size) -> Entry {
  claim if succeeds {
    result.reading.line == line and is_read_from(result, cells, columns)
  }

  name = unicode.trim(cells[columns.batch])
  refuse_control_chars(name, line)
  key = name_key(name)
  if key.is_empty() {
    fail InputError { line, message: "this reading has no batch name" }
  }

  time_text = cells[columns.time].trim()
  timestamp = timestamps.parse(time_text) else fail InputError {
    line,
    message: "\"{time_text}\" isn't a date and time: write one such as 2027-01-06 09:30:00",
  }

  temperature = read_temperature(cells[columns.temperature].trim(), line)
  Entry {
    name,
    key,
    reading: Reading { line, at: timestamp.at, time_text, temperature },
    has_offset: timestamp.has_offset,
  }
}

// Every row may name a recipe, and comparing names takes as long as reading the rest of the row. So
// `spellings` keeps the position for each cell that has been seen.
fn read_naming(
  cells: [Text],
  columns: Columns,
  line: Size,
  book: Book?,
  edit spellings: Map<Text, Size>,
) -> Naming? {
  proved require are_spellings_of(spellings, book)
  claim are_spellings_of(spellings, book)
  claim if succeeds and book is some(known) and columns.recipe is some(at) {
    at < cells.size and is_naming_of(result, cells[at], line, known)
  }

  known = try book
  cell = cells[try columns.recipe]
  if spellings.get(cell) is some(position) { return Naming { line, position } }
  if cell.is_empty() or name_key(cell).is_empty() { return none }

  position = known.position_of(cell) else fail unknown_recipe(unicode.trim(cell), line, known)
  spellings[cell] = position
  Naming { line, position }
}

fn unknown_recipe(name: Str, line: Size, book: Book) -> InputError {
  listed = book.recipes.map(named => "\"{named.name}\"").join(", ")
  InputError { line, message: "the book has no recipe \"{name}\": it has {listed}" }
}
