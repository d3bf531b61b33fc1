table Filler       | text: Str {
  space            | " "
  no_break_space   | "\u{a0}"
  line_break       | "\n"
  hyphen           | "-"
  no_break_hyphen  | "\u{2011}"
  en_dash          | "\u{2013}"
  minus            | "\u{2212}"
  soft_hyphen      | "\u{ad}"
  zero_width_space | "\u{200b}"
}

fn joined(fillers: [Filler]) -> Text { fillers.map(it => it.text).join("") }

test "a part's key is the same whatever its case, spaces and dashes" (
  between: List<Filler>,
  around: List<Filler>,
) {
  letters = each("PS", "ps", "Ps", "ＰＳ")
  expect part_key("{joined(around)}{letters}{joined(between)}18{joined(around)}")
    == part_key("PS-18")
}

test "a letter, a digit, an accent or a sign makes another part" {
  parts = ["PS-18", "PS-81", "PS-1.8", "PS-1/8", "PS-18+", "PS-18 B", "PŠ-18", "电源-18", "外壳-18"]
  expect Set.of(parts.map(part => part_key(part))).size == parts.size
}

// What each filler comes to, by the owner's rule.
table seen(filler: Filler) -> Str {
  :space or :no_break_space or :line_break          => " "
  :hyphen or :no_break_hyphen or :en_dash or :minus => "-"
  :soft_hyphen or :zero_width_space                 => ""
}

test "a plain text keeps each letter, its case, each dash and each break between words" (
  pieces: List<(Filler, Bool)>,
) {
  letters = each("Ps", "é²", "电")
  var text = "", expected = ""
  for (filler, has_letters) in pieces {
    word = if has_letters { letters } else { "" }
    text.add("{word}{filler.text}")
    expected.add("{word}{seen(filler)}")
  }

  expect plain(text) == expected.words().list().join(" ")
}
