import ./fixtures { lamp_with, led, supply }

test "empty parts are dropped, identical ones are kept once, and text is never split" {
  supplies: List<Text> = [
    "",
    " PS-12 ",
    "PS\u{2011}12",
    "\u{200b}",
    "ps-12",
    "TBD",
    "PS-12 or PS-15",
    "TBD",
  ]
  model = lamp_with("A", supplies, [" "]).tidied()
  expect model.parts.get(supply) == ["PS-12", "ps-12", "TBD", "PS-12 or PS-15"]
  expect model.known_parts(supply) == ["PS-12", "ps-12", "PS-12 or PS-15"]
  expect not model.parts.has(led)
}
