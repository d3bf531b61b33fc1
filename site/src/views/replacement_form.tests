import test_tabs { css }
import ./helpers { first_seven, open_screen, supported }

with test_tabs

test "a new power supply's cost in models and retests shows before it's saved" {
  tab = open_screen("Models")
  tab.click("Replace a part")
  tab.click("Save")
  expect tab.is_visible("Name the new part.")

  // Two control boards go with this supply, and it affects three tests. One was due already.
  tab.type("New part", "PS-15")
  expect tab.is_visible("It's in A-100, A-101, A-110, A-111, A-400.")
  expect tab.texts(css(".cost")) == ["11 retests would be needed, against 6 now."]
  expect tab.texts(css(".outcome p"))
    == ["This takes off the declaration: A-100, A-101, A-110, A-111"]
  tab.click("Save")
  expect supported(tab) == "A-200 A-201 A-210"
}

test "a new finish costs nothing" {
  tab = open_screen("Models")
  tab.click("Replace a part")
  tab.type("Component", "Finish")
  tab.type("Old part", "Black")
  tab.type("New part", "Jet")
  tab.click("Save")
  expect tab.count(css(".badge", text: "Jet")) == 5 and supported(tab) == first_seven
}
