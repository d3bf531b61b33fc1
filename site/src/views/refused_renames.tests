// Renames that would declare lamps which failed, or were never tested.
import test_tabs { BrowserTab, css, open_tab }
import ./helpers {
  enter_rename, enter_report, first_four, first_seven, open_screen, refusal, rename, saved_work,
  supported, type_part,
}

with test_tabs

// Returns the reason that the form gave.
fn refused(tab: BrowserTab, component: Str, part: Str, new_name: Str) -> Text {
  saved = saved_work(tab)
  enter_rename(tab, component, part, new_name)
  expect tab.count(css(".outcome p")) == 0
  tab.click("Save")
  reason = refusal(tab)
  expect reason != "" and tab.count(css("dialog.confirm")) == 0
  expect saved_work(tab) == saved
  tab.click("Cancel")
  reason
}

// The open report's supply isn't spelled as its model's is, so the page asks about it.
fn save_with_supply(tab: BrowserTab, supply: Str) {
  type_part(tab, "Power supply", supply)
  tab.click("Save")
  tab.click("Save as entered")
}

test "a part can't take another's name, and the refusal says where to mend a slip" {
  set_time_limit(120s)
  tab = open_screen("Models")
  for (component, part, new_name) in [
    ("Power supply", "PS-30 rev A", "PS-30 rev B"),
    ("Power supply", "PS-30 rev B", "PS-30 rev A"),
    ("Control board", "Sensor M1", "Switch S1"),
  ] {
    expect refused(tab, component, part, new_name).contains("that model's or report's own form")
  }

  expect supported(tab) == first_seven
}

test "a rename can't part a failure from the models, until its own form has their spelling" {
  set_time_limit(120s)
  tab = open_tab("/")
  enter_report(tab, "F1", "Failed", "Immunity", "A-200")
  save_with_supply(tab, "ps 18")
  for part in ["PS-18", "ps 18"] {
    expect refused(tab, "Power supply", part, "PS-18E").contains("F1")
    expect supported(tab) == first_four
  }

  tab.click("Reports")
  tab.click("Edit F1")
  type_part(tab, "Power supply", "PS-18")
  tab.click("Save")
  expect rename(tab, "Power supply", "PS-18", "PS-18E") == "It's in 4 models and 7 reports."
  expect supported(tab) == first_four
}

test "a rename can't part a failure from the pass that it overturned, after Replace a part" {
  set_time_limit(120s)
  tab = open_tab("/")
  enter_report(tab, "F1", "Failed", "Immunity", "A-200")
  save_with_supply(tab, "ps 18")
  tab.click("Models")
  tab.click("Replace a part")
  tab.type("Old part", "PS-18")
  tab.type("New part", "PS-18E")
  tab.press("tab")
  tab.click("Save")
  for new_name in ["PS-18E", "PS-18X"] {
    expect refused(tab, "Power supply", "PS-18", new_name).contains("F1")
  }

  expect supported(tab) == first_four
}

test "a failure on parts that no model has holds up a rename until it's withdrawn" {
  set_time_limit(120s)
  tab = open_tab("/")
  enter_report(tab, "F1", "Failed", "Immunity", "A-300")
  save_with_supply(tab, "PS-30 Rev A")
  expect refused(tab, "Power supply", "PS-30 rev A", "PS-30/1").contains("F1")
  expect supported(tab) == first_seven

  tab.click("Reports")
  tab.click("Edit F1")
  tab.click("This report has been withdrawn")
  tab.click("Save")
  expect rename(tab, "Power supply", "PS-30 rev A", "PS-30/1") == "It's in 0 models and 3 reports."
  expect supported(tab) == first_seven
}
