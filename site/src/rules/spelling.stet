// The ways in which people, spreadsheets and PDFs write one thing differently.
import unicode

const minus_sign = '\u{2212}'

// The text with one kind of dash, single spaces between its words, and nothing that's invisible.
// Two parts, or two standards, are identical if they're the same when written like this.
pub fn plain(text: Str) -> Text {
  // Each screen compares thousands of parts, and nearly all of them are plain already.
  if is_plain_ascii(text) { return text }

  var visible = "", is_between_words = false
  for char in text.chars {
    if char.is_space() {
      is_between_words = visible != ""
    } else if char is '!'..='~' or not unicode.is_default_ignorable(char) {
      if is_between_words { visible.push(' ') }
      visible.push_char(if is_dash(char) { '-' } else { char })
      is_between_words = false
    }
  }

  visible
}

fn is_plain_ascii(text: Str) -> Bool {
  var previous: u8 = ' '
  for byte in text.bytes {
    if byte is not ' '..='~' or (byte == ' ' and previous == ' ') { return false }
    previous = byte
  }

  previous != ' '
}

// The parts as they're written, without the empty ones, and with identical ones just once.
pub fn distinct(parts: [Text]) -> List<Text> {
  claim every kept in result { parts.has(kept) and plain(kept) != "" }
  claim every part in parts {
    plain(part) == "" or any kept in result { plain(kept) == plain(part) }
  }

  claim result.all_distinct(kept => plain(kept))

  var kept = List<Text>()
  for part in parts {
    written = plain(part)
    if written != "" and not kept.any(it => plain(it) == written) { kept.push(part) }
  }

  kept
}

const placeholders = ["TBD", "TBC", "TBA", "unknown"]

// The part written plainly, or none if it's a blank or only says that nobody knows yet.
pub fn known_part(text: Str) -> Text? {
  part = plain(text)
  if part == "" or is_placeholder(part) { none } else { part }
}

pub fn is_placeholder(part: Str) -> Bool {
  is_just_question_marks(part) or placeholders.any(word => part.equals_no_case_ascii(word))
}

// They may be spaced out, or be the wide kind that a Chinese or Japanese keyboard gives.
pub fn is_just_question_marks(part: Str) -> Bool {
  for char in part.chars {
    if char is not '?' | '？' | ' ' { return false }
  }

  true
}

// Two names with one key look the same on a page, apart from their case and their dashes' lengths.
// An accent is joined to its letter last, since an invisible character may have come between them.
pub fn name_key(name: Str) -> Text { unicode.nfc(plain(unicode.name_key(name))) }

// Each name once, as it's first written.
pub fn distinct_names(names: [Text]) -> List<Text> {
  var seen = Set<Text>(), kept = List<Text>()
  for name in names {
    if seen.add(name_key(name)) { kept.push(name) }
  }

  kept
}

// Saved work may have two names with one key, so the closer spelling is looked for first.
pub fn find_name(names: [Text], name: Str) -> Size? {
  close_key = unicode.name_key(name)
  if names.find_where(it => unicode.name_key(it) == close_key) is some(at) { return at }
  wanted = name_key(name)
  names.find_where(it => name_key(it) == wanted)
}

// Two parts with one key may well be one part, as "PS-18", "ps 18" and "PS18" are. Other
// punctuation counts, since "1.5 A" isn't "15 A".
pub fn part_key(part: Str) -> Text {
  name_key(unicode.nfkc(part)).replace(" ", "").replace("-", "")
}

fn is_dash(char: Char) -> Bool {
  char == minus_sign or unicode.category(char) == :dash_punctuation
}
