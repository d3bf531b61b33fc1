import test_tabs { css, role }
import ./helpers { first_seven, open_screen, refusal, supported }

with test_tabs

test "a new test is required of every model, and a half-filled one is refused" {
  tab = open_screen("Tests")
  tab.click("Add test")
  tab.type("Name", "Harmonics")
  tab.click("Save")
  expect refusal(tab) == "Give the standard for Harmonics."

  tab.type("Standard and edition", "EN IEC 61000-3-2:2019")
  tab.click(role(:checkbox, "Power supply"))
  tab.click("Save")
  expect tab.is_checked("Power supply affects Harmonics") and supported(tab) == ""
}

test "a test's form saves just the components that it shows as ticked" {
  set_time_limit(120s)
  tab = open_screen("Tests")
  tab.click("Edit Immunity")
  expect tab.texts(css("dialog label:has(:checked)")) == ["Power supply", "Control board"]
  tab.click(role(:checkbox, "LED module"))
  expect tab.texts(css(".outcome p")) == ["This takes off the declaration: A-110, A-111, A-210"]
  tab.click("Save")
  expect tab.is_checked("LED module affects Immunity")
  expect supported(tab) == "A-100 A-101 A-200 A-201"

  tab.click("Edit Immunity")
  tab.click(role(:checkbox, "LED module"))
  tab.click("Save")
  expect not tab.is_checked("LED module affects Immunity") and supported(tab) == first_seven
}

test "a tick goes from an open form when another tab removes its component" {
  set_time_limit(120s)
  (first, second) = (open_screen("Tests"), open_screen("Models"))
  first.click("Edit Immunity")
  for component in ["Finish", "LED module"] { first.click(role(:checkbox, component)) }
  second.click("Edit Finish")
  second.click("Remove")
  second.click("Yes, remove it")
  first.click("Save")
  expect refusal(first) == "" and supported(first) == "A-100 A-101 A-200 A-201"
}

test "the cost of a new edition shows before it's saved, and Cancel changes nothing" {
  tab = open_screen("Tests")
  tab.click("Edit Flicker")
  tab.type("Standard and edition", "IEC TR 61547-1:2027")
  expect tab.texts(css(".outcome p"))
    == ["This takes off the declaration: {first_seven.replace(" ", ", ")}"]
  tab.click("Cancel")
  expect supported(tab) == first_seven and tab.is_disabled("Undo")
}

test "removing a test asks first, and says that its reports go too" {
  tab = open_screen("Tests")
  tab.click("Edit Eye safety")
  tab.click("Remove")
  expect tab.has_text(css("dialog.confirm"), "its 3 reports will go too")
  tab.click("Keep it")
  tab.click("Remove")
  tab.click("Yes, remove it")
  expect supported(tab) == "{first_seven} A-220"
}
