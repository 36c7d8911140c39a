// What the readers of recipes and logs share.
import ./recipes { Temperature }

// Why a file can't be used. It has no line if something is missing from the whole file.
pub data InputError { line: Size? = none, message: Text }

pub fn read_text(bytes: [u8]) -> Str {
  if bytes.utf8() is some(text) { return text }
  at = bytes.find_invalid_utf8() else panic("bytes that aren't UTF-8 have a first fault")
  line = bytes[..at].count(byte => byte == '\n') + 1
  fail InputError { line, message: "this isn't UTF-8 text" }
}

pub fn read_temperature(text: Str, line: Size) -> Temperature {
  Temperature.read(text) else fail InputError {
    line,
    message: "\"{text}\" isn't a temperature: write a number such as 31.5, with at most 6 decimals",
  }
}
