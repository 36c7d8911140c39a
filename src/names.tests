fn turkish_upper(name: Str) -> Text { unicode.upper(name.replace("i", "İ")) }
fn turkish_lower(name: Str) -> Text { unicode.lower(name.replace("I", "ı").replace("İ", "i")) }

test "no character makes another name in another case, by the usual rules or Turkish ones" {
  for code in u32(0)..0x2_0000 {  // No later character has a case.
    c = Char.of(code) else continue
    name = "{c}"
    key = name_key(name)
    expect name_key(unicode.upper(name)) == key and name_key(unicode.lower(name)) == key
    expect name_key(turkish_upper(name)) == key and name_key(turkish_lower(name)) == key
  }
}

test "a name in ASCII has the same key with or without a space beside it" {
  name = "A{Char(each(u8(0)..128))}z"
  expect name_key(name) == name_key(" {name}")
}

// The last two are what İ becomes in small letters, and when it's typed as two characters.
const ways_to_write_i: [Str] = ["i", "I", "ı", "İ", "i\u{307}", "I\u{307}"]

// These go above the letter, below it, through it and beside it.
const accents: [Str] = [
  "",
  "\u{301}",
  "\u{302}",
  "\u{308}",
  "\u{323}",
  "\u{328}",
  "\u{335}",
  "\u{315}",
]

test "every i is one letter, and its other accents still count, however they're typed" {
  marks = each(accents) + each(accents)
  name = "k{each(ways_to_write_i)}{marks}r"
  key = name_key(each(name, unicode.nfc(name), unicode.nfd(name)))
  for first in accents {
    for second in accents {
      is_same = unicode.nfd(first + second) == unicode.nfd(marks)
      expect (key == name_key("ki{first}{second}r")) == is_same
    }
  }
}

test "a dot still counts on any other letter, and on top of an accent" {
  before = each("z", "iz", "ız", "İ-", "i ", "l", "j", "í", "ı\u{301}")
  expect name_key("{before}\u{307}") != name_key(before)
}

table Piece | text: Str {
  small     | "i"
  capital   | "I"
  dotless   | "ı"
  dotted    | "İ"
  ligature  | "ﬁ"
  accented  | "Î"
  sharp_s   | "ß"
  z         | "z"
  dot       | "\u{307}"
  acute     | "\u{301}"
  ogonek    | "\u{328}"
}

test "a name matches its capitals, and whatever Unicode's default rules match it with" (
  pieces: List<Piece>,
) {
  name = pieces.map(piece => piece.text).join("")
  other = each(
    turkish_upper(name),
    turkish_lower(name),
    unicode.upper(name),
    unicode.nfd(name),
    unicode.name_key(name),
  )
  expect name_key(other) == name_key(name)
}
