// Which of a log's batches belong to one day.
import time { Date }
import ./assignments { Assignment }
import ./batches { Batch, Reading }
import ./input { InputError }

// The date is the one that's written, since a UTC offset may put `at` on the day before or after.
pub fn is_on(reading: Reading, day: Date) -> Bool {
  Date.parse(reading.time_text.first_bytes("YYYY-MM-DD".size)) == day
}

pub fn has_reading_on(batch: Batch, day: Date) -> Bool {
  batch.readings.any(reading => is_on(reading, day))
}

pub spec fn is_wanted(batch: Batch, day: Date?) -> Bool {
  day is not some(wanted) or any reading in batch.readings { is_on(reading, wanted) }
}

// Keeps the batches that have a reading on the day, or all of them if there's no day. Each is kept
// whole, since cutting one at midnight could hide an overheating, or break a good hold in two.
pub fn select(take assignments: List<Assignment>, day: Date?) -> List<Assignment> {
  spec given = old assignments
  claim if succeeds {
    identical(result, given.filter(assignment => is_wanted(assignment.batch, day)))
  }

  // A day with no batches has none that fails, so it would look like a good day.
  claim fails
    == (day is not none and every assignment in given { not is_wanted(assignment.batch, day) })

  wanted = day else return assignments
  assignments.retain(assignment => has_reading_on(assignment.batch, wanted))
  if assignments.is_empty() {
    fail InputError { message: "the log has no readings on {wanted}" }
  }

  assignments
}
