import test_tabs { css, role }
import ./helpers { first_seven, open_screen, refusal, supported }

with test_tabs

test "a new test is required of every model, and a half-filled one is refused" {
  tab = open_screen("Tests")
  tab.click("Add test")
  tab.type("Name", "Harmonics")
  tab.click("Save")
  expect tab.texts(css("form [role=alert]")) == ["Give the standard for Harmonics."]

  tab.type("Standard and edition", "EN IEC 61000-3-2:2019")
  tab.type("Components that affect it", "pow")
  tab.click(role(:option, "Power supply"))
  tab.click("Save")
  expect tab.is_checked("Power supply affects Harmonics") and supported(tab) == ""
}

test "a component that's typed for a test is ticked, or Save says that it isn't" {
  tab = open_screen("Tests")
  tab.click("Edit Immunity")
  tab.type("Components that affect it", "LED module")
  if each(false, true) { tab.press("tab") }
  tab.click("Save")
  expect refusal(tab) != "" or supported(tab) == "A-100 A-101 A-200 A-201"
}

test "the cost of a new edition shows before it's saved, and Cancel changes nothing" {
  tab = open_screen("Tests")
  tab.click("Edit Flicker")
  tab.type("Standard and edition", "IEC TR 61547-1:2027")
  expect tab.texts(css(".outcome p"))
    == ["This takes off the declaration: {first_seven.replace(" ", ", ")}"]
  tab.click("Cancel")
  expect supported(tab) == first_seven and tab.is_disabled("Undo")
}

test "removing a test asks first, and says that its reports go too" {
  tab = open_screen("Tests")
  tab.click("Edit Eye safety")
  tab.click("Remove")
  expect tab.has_text(css("dialog.confirm"), "its 3 reports will go too")
  tab.click("Keep it")
  tab.click("Remove")
  tab.click("Yes, remove it")
  expect supported(tab) == "{first_seven} A-220"
}
