// The readings of one batch.
import ./recipes { Temperature }

pub data Reading {
  line: Size,  // where it is in the log
  at: Moment,
  time_text: Text,  // the time as the log gives it
  temperature: Temperature,
}

// A row of the log that names its batch's recipe, and that recipe's position in the book.
pub data Naming { line: Size, position: Size }

pub type Batch {
  pub readonly name: Text,
  pub readonly readings: List<Reading>,
  pub naming: Naming?,  // the first, if the log is read with a book
}
  claim @readings.size > 0
  claim in_time_order(@readings)

pub data TimeWentBack { previous_line: Size }

pub spec fn in_time_order(readings: [Reading]) -> Bool {
  every i in 0..readings.size {
    every j in i..readings.size { readings[i].at <= readings[j].at }
  }
}

pub fn Batch.new(take name: Text, take first: Reading, take naming: Naming? = none) -> Batch {
  Batch { name, readings: [first], naming }
}

// An early reading is refused and not sorted into place, since a clock that was set back would
// shuffle two parts of the batch together.
pub fn Batch.add(edit self, take reading: Reading) {
  claim fails == (old @readings).any(earlier => earlier.at > (old reading).at)
  claim @readings == if succeeds { old @readings + [old reading] } else { old @readings }

  previous = @readings[@readings.size - 1]
  if reading.at < previous.at { fail TimeWentBack { previous_line: previous.line } }
  @readings.push(reading)
}
