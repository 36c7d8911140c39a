// What it means to have read a log. Only claims use this, and none of it runs.
part of log_file

// The CSV file, as a proof sees it. A row has no entry if it was skipped, as those that are above
// the header are.
spec data Sheet { above: List<Row>, header: Header, rows: List<Row> }
data Header { names: List<Text>, columns: Columns }
data Row { cells: List<Text>, entry: Entry? }

// This says nothing of line numbers, since the CSV library has no claim about them.
spec fn has_every_row(batches: [Batch], text: Str) -> Bool {
  any sheet: Sheet {
    is_sheet_of(sheet, text) and are_batches_of(batches, sheet.rows)
  }
}

// The sheet has all of the text's rows in order, read from the columns that the header names. No
// row has another line inside it.
spec fn is_sheet_of(sheet: Sheet, text: Str) -> Bool {
  table = csv.table_of(csv.without_bom(text, true), ',')
  header = sheet.header
  start = sheet.above.size
  table.size == start + 1 + sheet.rows.size
    and (every k, row in sheet.above { csv.has_same_cells([row.cells], [table[k]]) })
    and (every row in sheet.above { is_blank_row(row) and is_one_line(row.cells) })
    and csv.has_same_cells([header.names], [table[start]])
    and is_one_line(header.names)
    and is_named(header.names, header.columns.batch, "batch")
    and is_named(header.names, header.columns.time, "time")
    and is_named(header.names, header.columns.temperature, "temperature")
    and (every k, row in sheet.rows { csv.has_same_cells([row.cells], [table[start + 1 + k]]) })
    and (every row in sheet.rows {
      row.cells.size == header.names.size
        and is_one_line(row.cells)
        and is_read(row, header.columns)
    })
}

spec fn is_one_line(cells: [Text]) -> Bool {
  every cell in cells { not cell.has('\n') and not cell.has('\r') }
}

// This column has the name, and no other does.
spec fn is_named(names: [Text], column: Size, name: Str) -> Bool {
  column < names.size
    and every i in 0..names.size { (names[i].trim().lower_ascii() == name) == (i == column) }
}

spec fn is_blank_row(row: Row) -> Bool {
  every cell in row.cells { cell.is_blank() }
}

// Only a row with nothing in it may be skipped.
spec fn is_read(row: Row, columns: Columns) -> Bool {
  entry = row.entry else return is_blank_row(row)
  is_read_from(entry, row.cells, columns)
}

spec fn is_read_from(entry: Entry, cells: [Text], columns: Columns) -> Bool {
  max(columns.batch, max(columns.time, columns.temperature)) < cells.size
    and entry.name == unicode.trim(cells[columns.batch])
    and entry.key == name_key(entry.name)
    and entry.reading.time_text == cells[columns.time].trim()
    and parse_timestamp(entry.reading.time_text) is some(timestamp)
    and entry.reading.at == timestamp.at
    and Temperature.read(cells[columns.temperature].trim()) == entry.reading.temperature
}

// Each entry has exactly one batch, and each batch has just its own readings, once and in order.
spec fn are_batches_of(batches: [Batch], rows: [Row]) -> Bool {
  (every row in rows {
    if row.entry is some(entry) {
      any batch in batches { name_key(batch.name) == entry.key }
    }
  })
    and (every j in 0..batches.size {
      every i in 0..j { name_key(batches[i].name) != name_key(batches[j].name) }
    })
    and (every batch in batches { batch.readings == readings_for(rows, name_key(batch.name)) })
}

spec fn readings_for(rows: [Row], key: Text) -> [Reading] {
  last = rows.last() else return []
  earlier = readings_for(rows[..rows.size - 1], key)
  if last.entry is some(entry) and entry.key == key { earlier + [entry.reading] } else { earlier }
}
