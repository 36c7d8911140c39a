// Finds a log's header, and the columns that it names.
part of log_file

data Columns { batch: Size, time: Size, temperature: Size, recipe: Size? }

data Header { blank_rows_above: ProofOnly<List<Row>>, names: List<Text>, columns: Columns }

// Reads as far as the header, which is the first row that isn't blank.
fn read_header(edit reader: csv.Reader, has_book: Bool) -> Header {
  spec table = rows_left(old reader)
  proved require is_plain(reader)
  claim if succeeds {
    is_plain(reader)
      and is_header_of(result, table)
      and rows_left(reader) == table[result.blank_rows_above.size + 1..]
      and (not has_book or is_recipe_column(result.names, result.columns.recipe))
  }

  spec var above = List<Row>()
  while reader.next() {
    // Only blank rows have been passed so far.
    invariant is_plain(reader) and are_blank_rows_of(above, table)
    invariant rows_left(reader) == table[above.size..]

    refuse_damage(reader.row, reader.line)
    if not is_blank(reader.row) {
      columns = find_columns(reader.row, reader.line, has_book)
      return Header { blank_rows_above: proof_only(above), names: reader.row, columns }
    }

    spec above = above + [Row { cells: reader.row, entry: none }]
  }

  fail missing_column("batch")
}

// A spreadsheet saves an empty row as a line of commas.
fn is_blank(cells: [Text]) -> Bool { cells.all(cell => cell.is_blank()) }

fn find_columns(names: [Text], line: Size, has_book: Bool) -> Columns {
  claim if succeeds {
    are_columns_of(result, names) and (not has_book or is_recipe_column(names, result.recipe))
  }

  headings = names.map(name => name.trim().lower_ascii())
  Columns {
    batch: find_column(headings, "batch", line) else fail missing_column("batch"),
    time: find_column(headings, "time", line) else fail missing_column("time"),
    temperature: find_column(headings, "temperature", line) else fail missing_column("temperature"),
    // This column isn't missed if it's left out, so a heading that only looks right has to count.
    recipe: if has_book {
      find_column(names.map(name => name_key(name)), "recipe", line)
    } else {
      none
    },
  }
}

fn find_column(headings: [Text], wanted: Str, line: Size) -> Size? {
  claim if succeeds {
    (result is not some(column) or column < headings.size)
      and every i in 0..headings.size { (headings[i] == wanted) == (result == i) }
  }

  column = try headings.find_where(heading => heading == wanted)
  if headings[column + 1..].any(heading => heading == wanted) {
    fail csv.ParseError { line, kind: :duplicate_column }
  }

  column
}

fn missing_column(name: Str) -> InputError {
  InputError {
    message: "the log has no {name} column: begin it with the line batch,time,temperature",
  }
}
