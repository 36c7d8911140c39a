// Reads the time of a reading.
import time

// A time with no UTC offset is kept as if it were UTC, since only differences matter.
pub data Timestamp { at: Moment, has_offset: Bool }

pub fn parse(text: Str) -> Timestamp? {
  if time.parse(text) is some(at) { return Timestamp { at, has_offset: true } }

  // A TimeOfDay keeps only milliseconds, which could turn a long gap into one that's allowed.
  if text.has('.') {
    return Timestamp { at: try time.parse("{text}Z"), has_offset: false }
  }

  (date_text, clock_text) = text.cut(if text.has('T') { 'T' } else { ' ' })
  date = try time.Date.parse(date_text)
  clock = try time.TimeOfDay.parse(try clock_text)
  Timestamp { at: date.at(clock), has_offset: false }
}
