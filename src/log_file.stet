// Reads a log, which is a CSV file with these three columns and any others, in any order:
//
//     batch,time,temperature
//     dark-1,2027-01-06 09:00:00,46.2
//
// If it's read with a book, a recipe column may name each batch's recipe.
import csv
import unicode
import ./batches { Batch, Naming, Reading }
import ./books { Book }
import ./input { InputError, read_temperature }
import ./names { name_key }
import ./recipes { Temperature }
import ./timestamps

part log_damage, log_header, log_rules

// What one row says. Rows with the same key belong to the same batch.
data Entry { name: Str, key: Text, reading: Reading, has_offset: Bool }

data OpenBatch { batch: Batch, has_offsets: Bool }

// Returns the batches in the order in which they first appear.
pub fn parse(text: Str, book: Book? = none) -> List<Batch> {
  // An empty log has no batch that fails, so it would look like a success.
  claim if succeeds { result.size > 0 }

  // No row is lost, hidden inside another, repeated, altered or given to another batch. Nor is
  // the recipe that a row names.
  claim if succeeds { has_every_row(result, text, book) }

  batches = read_batches(text, book) catch csv.ParseError(e) { fail explain_csv_error(text, e) }
  if batches.is_empty() { fail InputError { message: "the log has no readings" } }
  batches
}

fn read_batches(text: Str, book: Book?) -> List<Batch> {
  claim if succeeds { has_every_row(result, text, book) }

  // A named reader would refuse two other columns with one name, and take a blank row as the
  // header.
  var reader = csv.reader(text, ',')
  header = read_header(edit reader, has_book: book is not none)
  columns = header.columns

  // For the proof: `table` is the rows below the header, and `rows` is those that have been read.
  spec table = rows_left(reader)
  spec var rows = List<Row>()
  var by_name = Map<Text, OpenBatch>(), spellings = Map<Text, Size>()
  while reader.next() {
    invariant is_plain(reader)
    invariant rows.size <= table.size and rows_left(reader) == table[rows.size..]
    invariant every k, row in rows { csv.has_same_cells([row.cells], [table[k]]) }
    invariant every row in rows {
      row.cells.size == header.names.size and is_intact(row.cells) and is_read(row, columns)
    }

    // Each batch has exactly the readings of its own rows so far.
    invariant every key: Text {
      readings_for(rows, key)
        == if by_name.get(key) is some(open) { open.batch.readings } else { [] }
    }

    invariant every row in rows {
      if row.entry is some(entry) { by_name.has(entry.key) }
    }

    invariant every key, open in by_name { name_key(open.batch.name) == key }

    // The same goes for the recipes that its rows name.
    invariant every row in rows { is_naming_read(row, columns.recipe, book) }
    invariant every key: Text {
      first_naming(rows, key)
        == if by_name.get(key) is some(open) { open.batch.naming } else { none }
    }

    invariant every row in rows {
      if row.entry is some(entry) and row.naming is some(naming) {
        by_name.get(entry.key) is some(open)
          and open.batch.naming is some(first)
          and first.position == naming.position
      }
    }

    invariant if book is some(known) { are_spellings_of(spellings, known) }

    refuse_damage(reader.row, reader.line)
    if reader.row.size != header.names.size {
      fail csv.ParseError { line: reader.line, kind: :wrong_cell_count }
    }

    if is_blank(reader.row) {
      spec rows = rows + [Row { cells: reader.row, entry: none }]
      continue
    }

    entry = read_entry(reader.row, columns, reader.line)
    naming = if book is some(known) and columns.recipe is some(column) {
      read_naming(reader.row[column], reader.line, known, edit spellings)
    } else {
      none
    }

    spec rows = rows + [Row { cells: reader.row, entry, naming }]
    add_entry(edit by_name, entry, naming)
  }

  prove rows.size == table.size
  spec sheet = Sheet { header, rows }
  prove is_sheet_of(sheet, text)

  batches = into_batches(by_name)
  prove are_batches_of(batches, sheet.rows)
  prove has_namings(sheet, book)
  prove are_named_by(batches, sheet.rows)
  batches
}

fn into_batches(take by_name: Map<Text, OpenBatch>) -> List<Batch> {
  spec entries = (old by_name).entry_list()
  claim result.size == entries.size and every i, batch in result { batch == entries[i].value.batch }

  var batches = List<Batch>()
  for _, open in take by_name { batches.push(open.batch) }
  batches
}

fn read_entry(cells: [Text], columns: Columns, line: Size) -> Entry {
  claim if succeeds {
    result.reading.line == line and is_read_from(result, cells, columns)
  }

  name = unicode.trim(cells[columns.batch])
  refuse_control_chars(name, line)
  key = name_key(name)
  if key.is_empty() {
    fail InputError { line, message: "this reading has no batch name" }
  }

  time_text = cells[columns.time].trim()
  timestamp = timestamps.parse(time_text) else fail InputError {
    line,
    message: "\"{time_text}\" isn't a date and time: write one such as 2027-01-06 09:30:00",
  }

  temperature = read_temperature(cells[columns.temperature].trim(), line)
  Entry {
    name,
    key,
    reading: Reading { line, at: timestamp.at, time_text, temperature },
    has_offset: timestamp.has_offset,
  }
}

// Every row may name a recipe, and comparing names takes as long as reading the rest of the row. So
// `spellings` keeps the position for each cell that has been seen.
fn read_naming(cell: Str, line: Size, book: Book, edit spellings: Map<Text, Size>) -> Naming? {
  proved require are_spellings_of(spellings, book)
  claim are_spellings_of(spellings, book)
  claim if succeeds { is_naming_of(result, cell, line, book) }

  if spellings.get(cell) is some(position) { return Naming { line, position } }
  if cell.is_empty() or name_key(cell).is_empty() { return none }

  position = book.position_of(cell) else fail unknown_recipe(unicode.trim(cell), line, book)
  spellings[cell] = position
  Naming { line, position }
}

fn unknown_recipe(name: Str, line: Size, book: Book) -> InputError {
  listed = book.recipes.map(named => "\"{named.name}\"").join(", ")
  InputError { line, message: "the book has no recipe \"{name}\": it has {listed}" }
}

fn add_entry(edit by_name: Map<Text, OpenBatch>, take entry: Entry, naming: Naming?) {
  spec key = old entry.key
  spec reading = old entry.reading
  claim if succeeds {
    by_name.get(key) is some(open)
      and if (old by_name).get(key) is some(earlier) {
        open.batch.name == earlier.batch.name
          and open.batch.readings == earlier.batch.readings + [reading]
      } else {
        open.batch.name == old entry.name and open.batch.readings == [reading]
      }
  }

  claim if succeeds {
    by_name.get(key) is some(open)
      and if (old by_name).get(key) is some(earlier) and earlier.batch.naming is some(first) {
        open.batch.naming == first
          and (naming is not some(named) or named.position == first.position)
      } else {
        open.batch.naming == naming
      }
  }

  claim every other: Text {
    other == key or by_name.get(other) == (old by_name).get(other)
  }

  if edit by_name.get(entry.key) is some(open) {
    open.add(entry.reading, entry.has_offset)
    if naming is some(named) { open.name_recipe(named) }
  } else {
    by_name[entry.key] = OpenBatch {
      batch: Batch(entry.name, entry.reading, naming),
      has_offsets: entry.has_offset,
    }
  }
}

fn OpenBatch.add(edit self, take reading: Reading, has_offset: Bool) {
  line = reading.line
  if has_offset != @has_offsets {
    fail InputError { line, message: "either all of a batch's times have a UTC offset, or none do" }
  }

  @batch.add(reading) catch e {
    fail InputError {
      line,
      message: "this reading is earlier than the batch's previous one, on line {e.previous_line}",
    }
  }
}

fn OpenBatch.name_recipe(edit self, naming: Naming) {
  earlier = @batch.naming else {
    @batch.naming = naming
    return
  }

  if naming.position != earlier.position {
    fail InputError {
      line: naming.line,
      message: "this row names a different recipe from its batch's row on line {earlier.line}",
    }
  }
}
