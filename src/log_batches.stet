// Gathers a log's entries into batches, by the keys of their names.
part of log_file

// A batch that a later row may still add to.
data OpenBatch { batch: Batch, has_offsets: Bool }

fn add_entry(edit by_name: Map<Text, OpenBatch>, take entry: Entry, naming: Naming?) {
  spec key = old entry.key
  spec reading = old entry.reading
  claim if succeeds {
    by_name.get(key) is some(open)
      and if (old by_name).get(key) is some(earlier) {
        open.batch.name == earlier.batch.name
          and open.batch.readings == earlier.batch.readings + [reading]
      } else {
        open.batch.name == old entry.name and open.batch.readings == [reading]
      }
  }

  claim if succeeds {
    by_name.get(key) is some(open)
      and if (old by_name).get(key) is some(earlier) and earlier.batch.naming is some(first) {
        open.batch.naming == first
          and (naming is not some(named) or named.position == first.position)
      } else {
        open.batch.naming == naming
      }
  }

  claim every other: Text {
    other == key or by_name.get(other) == (old by_name).get(other)
  }

  if edit by_name.get(entry.key) is some(open) {
    open.add(entry.reading, entry.has_offset)
    if naming is some(named) { open.name_recipe(named) }
  } else {
    by_name[entry.key] = OpenBatch {
      batch: Batch(entry.name, entry.reading, naming),
      has_offsets: entry.has_offset,
    }
  }
}

fn OpenBatch.add(edit self, take reading: Reading, has_offset: Bool) {
  line = reading.line
  if has_offset != @has_offsets {
    fail InputError { line, message: "either all of a batch's times have a UTC offset, or none do" }
  }

  @batch.add(reading) catch e {
    fail InputError {
      line,
      message: "this reading is earlier than the batch's previous one, on line {e.previous_line}",
    }
  }
}

fn OpenBatch.name_recipe(edit self, naming: Naming) {
  earlier = @batch.naming else {
    @batch.naming = naming
    return
  }

  if naming.position != earlier.position {
    fail InputError {
      line: naming.line,
      message: "this row names a different recipe from its batch's row on line {earlier.line}",
    }
  }
}

fn into_batches(take by_name: Map<Text, OpenBatch>) -> List<Batch> {
  spec entries = (old by_name).entry_list()
  claim result.size == entries.size and every i, batch in result { batch == entries[i].value.batch }

  var batches = List<Batch>()
  batches.reserve(by_name.size)
  for _, open in take by_name { batches.push(open.batch) }
  batches
}
