// When two names are the same.
import unicode

const dot_above = '\u{307}'

// If "Dark" and "dark" were two batches, a slip in typing could hide a reading from its batch. So
// could a difference that doesn't show, such as a byte-order mark or a no-break space.
pub fn name_key(name: Str) -> Text {
  // Every row has a name, and most are one word of ASCII.
  if name.bytes.all(byte => byte is '!'..='~') { return name.lower_ascii() }

  var visible = ""
  for c in name.chars {
    if not unicode.is_default_ignorable(c) { visible.push_char(c) }
  }

  with_one_i(unicode.name_key(unicode.words(visible).join(" ")))
}

// In Turkish, I is the capital of ı, and İ of i. Unicode's key leaves ı as it is, and makes İ an i
// with a dot above it, so this turns both into a plain i.
fn with_one_i(take key: Text) -> Text {
  if key.is_ascii() or not (key.contains("ı") or key.contains("\u{307}")) { return key }

  var letters = "", is_on_i = false
  for c in unicode.nfd(key).chars {
    if is_on_i and c == dot_above { continue }
    letters.push_char(if c == 'ı' { 'i' } else { c })
    is_on_i = c is 'i' | 'ı' or (is_on_i and comes_before_dot(c))
  }

  unicode.nfc(letters)
}

// A mark such as a hook below the letter is put between an İ's i and its dot.
fn comes_before_dot(c: Char) -> Bool {
  unicode.category(c) is :nonspacing_mark | :spacing_mark
    and unicode.nfd("{dot_above}{c}") == "{c}{dot_above}"
}
