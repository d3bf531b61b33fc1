// The ways in which people, spreadsheets and PDFs write one thing differently.
import unicode

const minus_sign = '\u{2212}'

// Two parts with one key may well be one part, as "PS-18", "ps 18" and "PS18" are. Other
// punctuation counts, since "1.5 A" isn't "15 A".
pub fn part_key(part: Str) -> Text {
  var kept = ""
  for char in unicode.name_key(unicode.nfkc(part)).chars {
    if char.is_space() or is_dash(char) or unicode.is_default_ignorable(char) { continue }
    kept.push_char(char)
  }

  kept
}

fn is_dash(char: Char) -> Bool {
  char == minus_sign or unicode.category(char) == :dash_punctuation
}
