import test_tabs { css }
import ./helpers {
  first_four, first_seven, last_three, open_screen, refusal, rename, save, supported, type_part,
}

with test_tabs

test "a new power supply's cost in models and retests shows before it's saved" {
  tab = open_screen("Models")
  tab.click("Replace a part")
  tab.click("Save")
  expect tab.is_visible("Name the new part.")

  // Two control boards go with this supply, and it affects three tests. One was due already.
  tab.type("New part", "PS-15")
  expect tab.is_visible("It's in A-100, A-101, A-110, A-111, A-400.")
  expect tab.texts(css(".cost")) == ["11 retests would be needed, against 6 now."]
  expect tab.texts(css(".outcome p"))
    == ["This takes off the declaration: A-100, A-101, A-110, A-111"]
  tab.click("Save")
  expect supported(tab) == last_three
}

test "a new finish costs nothing" {
  tab = open_screen("Models")
  tab.click("Replace a part")
  tab.type("Component", "Finish")
  tab.type("Old part", "Black")
  tab.type("New part", "Jet")
  tab.click("Save")
  expect tab.count(css(".badge", text: "Jet")) == 5 and supported(tab) == first_seven
}

test "a part that another tab has renamed isn't replaced, and Save says so" {
  set_time_limit(120s)
  (first, second) = (open_screen("Models"), open_screen("Models"))
  first.click("Replace a part")
  first.type("Component", "Control board")
  first.type("Old part", "Dimmer D2")
  first.type("New part", "Dimmer D3")
  first.press("tab")
  _ = rename(second, "Control board", "Dimmer D2", "DB-200")
  first.click("Save")
  expect refusal(first).starts_with("Another tab has changed or removed this.")

  first.type("Old part", "DB-200")
  first.click("Save")
  expect first.count(css("dialog")) == 0 and supported(second) == first_four
}

test "going back to the tested supply adds three models, until Undo or the example replaces it" {
  set_time_limit(120s)
  tab = open_screen("Models")
  tab.click("Replace a part")
  tab.type("Old part", "PS-30 rev B")
  type_part(tab, "New part", "PS-30 rev A")
  save(tab)
  expect tab.has_text(css(".toast"), "Now supported: A-300, A-301, A-310")
  expect tab.texts(css("h1")) == ["10 of 12 models can be declared"]
  for (keys, count) in [("ctrl+z", 7), ("ctrl+shift+z", 10)] {
    tab.press(keys)
    expect tab.texts(css("h1")) == ["{count} of 12 models can be declared"]
  }

  tab.click("Retests")
  expect tab.texts(css("h2")) == ["3 retests would close 3 gaps"]
  tab.click("New")
  tab.click("Desk lamp example")
  expect tab.is_visible("Replace the family that's open?")
  tab.click("Replace it")
  expect supported(tab) == first_seven
}
