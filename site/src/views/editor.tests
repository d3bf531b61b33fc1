import test_tabs { css }
import ./helpers { open_screen, supported }

with test_tabs

// On this day EMI-202 has expired, so A-200 has nothing to lose and A-220 nothing to gain.
test "the preview goes by the chosen day, and saving does just what it said" {
  tab = open_screen("Models")
  tab.type("As of", "2027-04-16")
  tab.press("enter")
  tab.click("Paste from a spreadsheet")
  tab.paste(
    "Cells",
    """
      Model,Power supply,Diffuser
      A-100,PS-12,Clear
      A-200,PS-18,Clear
      A-220,PS-18,Opal
      A-300,PS-30 rev A,Opal
      """,
  )
  expect tab.texts(css(".outcome p"))
    == ["This takes off the declaration: A-100", "This adds to the declaration: A-300"]
  expect supported(tab) == "A-100 A-101 A-110 A-111"
  tab.click("Save")
  expect supported(tab) == "A-101 A-110 A-111 A-300"
}

test "a form that was left open doesn't bring back a report that another tab has withdrawn" {
  (first, second) = (open_screen("Reports"), open_screen("Reports"))
  first.click("Edit IMM-302")
  second.click("Edit IMM-302")
  second.click("This report has been withdrawn")
  second.click("Save")
  first.type("Laboratory", "Sund Test House AB")
  first.click("Save")
  expect supported(second) == "A-100 A-101 A-110 A-111"
}
