// When two names are the same.
import unicode

// If "Dark" and "dark" were two batches, a slip in typing could hide a reading from its batch. So
// could a difference that doesn't show, such as a byte-order mark or a no-break space.
pub fn name_key(name: Str) -> Text {
  var visible = ""
  for c in name.chars {
    if not unicode.is_default_ignorable(c) { visible.push_char(c) }
  }

  unicode.name_key(unicode.words(visible).join(" "))
}
