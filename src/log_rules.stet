// What it means to have read a log. Only claims use this, and none of it runs.
part of log_file

// The bytes of each cell of each row, as the CSV library finds them.
type Table = List<List<List<u8>>>

// The CSV file, as a proof sees it. A row has no entry if it was skipped.
spec data Sheet { header: Header, rows: List<Row> }
data Row { cells: List<Text>, entry: Entry?, naming: Naming? = none }

// This says nothing of line numbers, since the CSV library has no claim about them.
spec fn has_every_row(batches: [Batch], text: Str, book: Book?) -> Bool {
  any sheet: Sheet {
    is_sheet_of(sheet, text)
      and are_batches_of(batches, sheet.rows)
      and has_namings(sheet, book)
      and have_first_namings(batches, sheet.rows)
  }
}

// The sheet has all of the text's rows in order, read from the columns that the header names. No
// row has another line or a NUL inside it.
spec fn is_sheet_of(sheet: Sheet, text: Str) -> Bool {
  table = csv.table_of(csv.without_bom(text, true), ',')
  header = sheet.header
  start = header.blank_rows_above.size
  table.size == start + 1 + sheet.rows.size
    and is_header_of(header, table)
    and (every k, row in sheet.rows { csv.has_same_cells([row.cells], [table[start + 1 + k]]) })
    and (every row in sheet.rows {
      row.cells.size == header.names.size and is_intact(row.cells) and is_read(row, header.columns)
    })
}

// The reader splits cells at commas, and skips empty lines.
spec fn is_plain(reader: csv.Reader) -> Bool {
  reader.separator_byte() == ',' and not reader.is_exact()
}

spec fn rows_left(reader: csv.Reader) -> Table { csv.table_of(reader.remaining(), ',') }

// The header is a row of the table, and all of the rows above it are blank.
spec fn is_header_of(header: Header, table: Table) -> Bool {
  start = header.blank_rows_above.size
  start < table.size
    and are_blank_rows_of(header.blank_rows_above, table)
    and csv.has_same_cells([header.names], [table[start]])
    and is_intact(header.names)
    and are_columns_of(header.columns, header.names)
}

spec fn begins_with(table: Table, rows: [Row]) -> Bool {
  rows.size <= table.size and every k, row in rows { csv.has_same_cells([row.cells], [table[k]]) }
}

spec fn are_blank_rows_of(rows: [Row], table: Table) -> Bool {
  begins_with(table, rows) and every row in rows { is_blank_row(row) and is_intact(row.cells) }
}

spec fn are_columns_of(columns: Columns, names: [Text]) -> Bool {
  is_only_column_headed(names, columns.batch, "batch")
    and is_only_column_headed(names, columns.time, "time")
    and is_only_column_headed(names, columns.temperature, "temperature")
}

spec fn is_intact(cells: [Text]) -> Bool {
  every cell in cells {
    not cell.has('\n') and not cell.has('\r') and not cell.has(0)
  }
}

spec fn has_no_stray_control(name: Str) -> Bool {
  every c in name.chars { unicode.category(c) != :control or c.is_space() }
}

spec fn is_only_column_headed(names: [Text], column: Size, heading: Str) -> Bool {
  column < names.size
    and every i in 0..names.size { (names[i].trim().lower_ascii() == heading) == (i == column) }
}

spec fn is_blank_row(row: Row) -> Bool {
  every cell in row.cells { cell.is_blank() }
}

// Only a row with nothing in it may be skipped.
spec fn is_read(row: Row, columns: Columns) -> Bool {
  entry = row.entry else return is_blank_row(row)
  is_read_from(entry, row.cells, columns)
}

spec fn is_read_from(entry: Entry, cells: [Text], columns: Columns) -> Bool {
  max(columns.batch, max(columns.time, columns.temperature)) < cells.size
    and entry.name == unicode.trim(cells[columns.batch])
    and has_no_stray_control(entry.name)
    and entry.key == name_key(entry.name)
    and entry.reading.time_text == cells[columns.time].trim()
    and timestamps.parse(entry.reading.time_text) is some(timestamp)
    and entry.reading.at == timestamp.at
    and Temperature.read(cells[columns.temperature].trim()) == entry.reading.temperature
}

// Each entry has exactly one batch, and each batch has just its own readings, once and in order.
spec fn are_batches_of(batches: [Batch], rows: [Row]) -> Bool {
  (every row in rows {
    if row.entry is some(entry) {
      any batch in batches { name_key(batch.name) == entry.key }
    }
  })
    and (every j in 0..batches.size {
      every i in 0..j { name_key(batches[i].name) != name_key(batches[j].name) }
    })
    and (every batch in batches { batch.readings == readings_for(rows, name_key(batch.name)) })
}

spec fn readings_for(rows: [Row], key: Text) -> [Reading] {
  last = rows.last() else return []
  earlier = readings_for(rows[..rows.size - 1], key)
  if last.entry is some(entry) and entry.key == key { earlier + [entry.reading] } else { earlier }
}

// Each row names the recipe that's in its recipe cell, if there's a book and such a column.
spec fn has_namings(sheet: Sheet, book: Book?) -> Bool {
  column = sheet.header.columns.recipe
  (book is none or is_recipe_column(sheet.header.names, column))
    and every row in sheet.rows { is_naming_read(row, column, book) }
}

// No other column is headed recipe.
spec fn is_recipe_column(names: [Text], column: Size?) -> Bool {
  (column is not some(at) or at < names.size)
    and every i in 0..names.size { (name_key(names[i]) == "recipe") == (column == i) }
}

spec fn is_naming_read(row: Row, column: Size?, book: Book?) -> Bool {
  if row.entry is some(entry) and column is some(at) and book is some(known) {
    at < row.cells.size and is_naming_of(row.naming, row.cells[at], entry.reading.line, known)
  } else {
    row.naming is none
  }
}

// Only a cell with nothing to see says nothing.
spec fn is_naming_of(naming: Naming?, cell: Str, line: Size, book: Book) -> Bool {
  named = naming else return cell.is_empty() or name_key(cell).is_empty()
  named.line == line and book.position_of(cell) == named.position
}

// Each batch has the first naming among its own rows, and the rest of them agree with it.
spec fn have_first_namings(batches: [Batch], rows: [Row]) -> Bool {
  (every batch in batches { batch.naming == first_naming(rows, name_key(batch.name)) })
    and every row in rows {
      if row.entry is some(entry) and row.naming is some(naming) {
        first_naming(rows, entry.key) is some(first) and first.position == naming.position
      }
    }
}

spec fn first_naming(rows: [Row], key: Text) -> Naming? {
  last = try rows.last()
  if first_naming(rows[..rows.size - 1], key) is some(earlier) { return earlier }
  if last.entry is some(entry) and entry.key == key { last.naming } else { none }
}

// The rest of this file says what holds after each row, as read_batches goes through the log.

// The reader has passed just these rows of the table.
spec fn has_passed(reader: csv.Reader, rows: [Row], table: Table) -> Bool {
  is_plain(reader) and begins_with(table, rows) and rows_left(reader) == table[rows.size..]
}

spec fn are_rows_read(rows: [Row], header: Header, book: Book?) -> Bool {
  (every row in rows {
    row.cells.size == header.names.size and is_intact(row.cells) and is_read(row, header.columns)
  }) and every row in rows { is_naming_read(row, header.columns.recipe, book) }
}

// Each batch has exactly the readings of its own rows.
spec fn has_readings_of(by_name: Map<Text, OpenBatch>, rows: [Row]) -> Bool {
  (every key: Text {
    readings_for(rows, key) == if by_name.get(key) is some(open) { open.batch.readings } else { [] }
  })
    and (every row in rows {
      if row.entry is some(entry) { by_name.has(entry.key) }
    })
    and every key, open in by_name { name_key(open.batch.name) == key }
}

// The same goes for the recipes that its rows name.
spec fn has_namings_of(by_name: Map<Text, OpenBatch>, rows: [Row]) -> Bool {
  (every key: Text {
    first_naming(rows, key) == if by_name.get(key) is some(open) { open.batch.naming } else { none }
  })
    and every row in rows {
      if row.entry is some(entry) and row.naming is some(naming) {
        by_name.get(entry.key) is some(open)
          and open.batch.naming is some(first)
          and first.position == naming.position
      }
    }
}

spec fn are_spellings_of(spellings: Map<Text, Size>, book: Book?) -> Bool {
  known = book else return true
  every cell, position in spellings { known.position_of(cell) == position }
}
