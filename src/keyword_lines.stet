// Reads the lines of a recipe or a book, each of which is a keyword and what follows it. Only this
// file knows where a comment begins:
//
// - For a line's keyword, and for a setting's words, it begins at the first #.
// - In names, a # before a digit is kept, and one before white space or the line's end begins it.
import unicode
import ./input { InputError }

pub type Line {
  pub readonly number: Size,
  rest: Text,  // all that follows the keyword, with any comment
}

// Returns a line's first word as it's written, or none if it has only a comment.
pub fn keyword_of(text: Str) -> Str? { text.cut('#').0.words().first() }

// Reads what follows the keyword as a setting's words.
pub fn Line.words(self) -> List<Str> { @rest.cut('#').0.words().list() }

// Reads it as a name or a list of them, which may hold a #, as "blend #2" does. One such as "#old"
// isn't guessed at, since taking it for a comment would drop the rest of a list.
pub fn Line.name_text(self) -> Str {
  for at, byte in @rest.bytes {
    if byte != '#' { continue }
    match @rest[at + 1..].chars.first() {
      some('0'..='9') => {}
      some(next) if not next.is_space() => fail @error(
        "a # here needs a space after it to begin a comment, or a digit to be part of a name"
      )
      else => return unicode.trim(@rest[..at])
    }
  }

  unicode.trim(@rest)
}

pub fn Line.error(self, take message: Text) -> InputError { InputError { line: @number, message } }

pub fn split_lines(text: Str) -> List<Str> { text.trim_prefix("\u{feff}").lines() }

// Returns each line by its keyword in small letters, which has to be one of these and come only
// once.
pub fn read_lines(texts: [Str], first_number: Size, keywords: [Str]) -> Map<Text, Line> {
  var lines = Map<Text, Line>()
  for index, text in texts {
    number = first_number + index
    refuse_line_breaks(text, number)
    written = keyword_of(text) else continue
    keyword = written.lower_ascii()
    line = Line { number, rest: text.trim()[written.size..] }
    if not keywords.has(keyword) {
      fail line.error("\"{written}\" isn't one of {keywords.join(", ")}")
    }

    if lines.get(keyword) is some(earlier) {
      fail line.error("{keyword} was already given on line {earlier.number}")
    }

    lines[keyword] = line
  }

  lines
}

// An editor may show any of these as a new line, but a comment would run on past it.
fn refuse_line_breaks(text: Str, line: Size) {
  for c in text.chars {
    if c is '\r' | '\u{b}' | '\u{c}' | '\u{85}' | '\u{2028}' | '\u{2029}' {
      code = Int(c).hex(4).upper_ascii()
      fail InputError {
        line,
        message: "U+{code} could hide a line here: end each line with LF or CR LF",
      }
    }
  }
}
