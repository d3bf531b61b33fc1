import test_tabs { BrowserTab, css, open_tab, role }
import ../rules/family_file
import ../rules/fixtures { family_of, lamp, pass, safety }
import ./helpers {
  enter_rename, enter_report, first_four, first_seven, open_screen, open_with_sources, refusal,
  rename, rows, saved_work, six_without_a_100, store_work, supported, type_part,
}

with test_tabs

fn times_saved(tab: BrowserTab, part: Str) -> Int {
  (saved_work(tab) else "").split_text("\"{part}\"").list().size - 1
}

fn plan(tab: BrowserTab) -> Text {
  tab.click("Retests")
  tab.texts(css("h2")).join("")
}

// What the Retests screen says under a retest's title.
fn retest(tab: BrowserTab, title: Str) -> Text {
  tab.texts(css(".plan li")).first_where(it => it.contains(title)) else ""
}

fn report_row(tab: BrowserTab, number: Str) -> Text {
  tab.click("Reports")
  rows(tab).first_where(row => row.starts_with(number)) else ""
}

fn part_in_report(tab: BrowserTab, number: Str, component: Str) -> Text {
  tab.click("Reports")
  tab.click("Edit {number}")
  part = tab.value(role(:field, component))
  tab.click("Cancel")
  part
}

test "a renumbered board costs no model and no retest, and no list offers its old name" {
  set_time_limit(120s)
  tab = open_screen("Models")
  expect rename(tab, "Control board", "Dimmer D2", "DB-200") == "It's in 7 models and 9 reports."
  expect supported(tab) == first_seven and plan(tab) == "6 retests would close 12 gaps"
  expect retest(tab, "Immunity on A-300").contains("Control board “DB-200”")
  expect report_row(tab, "SAF-102").ends_with("Current |  | A-200, A-201, A-210, A-220")
  expect part_in_report(tab, "SAF-102", "Control board") == "DB-200"

  boards: List<Text> = ["Switch S1", "DB-200", "Sensor M1"]
  tab.click("Models")
  for form in ["Rename a part", "Replace a part"] {
    tab.click(form)
    tab.type("Component", "Control board")
    expect tab.texts(css("dialog label:nth-child(2) option")) == boards
    tab.click("Cancel")
  }

  tab.click("Edit A-100")
  tab.press_in(role(:field, "Control board"), "down")
  expect tab.texts(css("[role=option]")) == boards
}

test "one Undo takes back the whole rename, which outlasts Redo and a reload" {
  tab = open_screen("Models")
  _ = rename(tab, "Control board", "Dimmer D2", " DB-200 ")
  tab.click("Undo")
  expect times_saved(tab, "Dimmer D2") == 16 and times_saved(tab, "DB-200") == 0
  expect tab.count(css(".badge", text: "Dimmer D2")) == 7 and tab.is_disabled("Undo")
  tab.click("Redo")
  tab.reload()
  tab.click(role(:tab, "Models"))
  expect times_saved(tab, "Dimmer D2") == 0 and times_saved(tab, "DB-200") == 16
  expect tab.count(css(".badge", text: "DB-200")) == 7 and supported(tab) == first_seven
}

test "a failure is renamed too, but not another component's part of the same name" {
  tab = open_screen("Models")
  tab.click("Edit A-100")
  type_part(tab, "Finish", "Clear")
  tab.click("Save")
  expect rename(tab, "Diffuser", "Clear", "Lens C1") == "It's in 1 model and 1 report."
  expect tab.is_visible("Finish of A-100: Clear") and tab.is_visible("Diffuser of A-220: Lens C1")
  tab.click("Coverage")
  expect tab.is_visible("A-220, Eye safety: Failed")
  tab.click("Retests")
  expect retest(tab, "Eye safety on A-220").contains("Diffuser “Lens C1”")
}

test "a part that's only in reports can be renamed" {
  tab = open_screen("Models")
  expect rename(tab, "Power supply", "PS-30 rev A", "PS-30/1") == "It's in 0 models and 3 reports."
  expect supported(tab) == first_seven
  tab.click("Declaration")
  expect tab.texts(css(".lack > *"))
    .has("SAF-103 on A-300 was tested with Power supply “PS-30/1” (not “PS-30 rev B”).")
}

test "a rename reaches a part beside a second source, another spelling and a withdrawn report" {
  set_time_limit(120s)
  tab = open_with_sources("A-100", [("Power supply", "PS-15")])
  tab.click("Edit A-101")
  type_part(tab, "Power supply", "PS\u{2011}12")
  tab.click("Save")
  expect tab.is_visible("Power supply of A-101: PS\u{2011}12")
  tab.click("Reports")
  tab.click("Edit SAF-104")
  tab.click("This report has been withdrawn")
  tab.click("Save")
  expect supported(tab) == six_without_a_100 and plan(tab) == "10 retests would close 16 gaps"

  expect rename(tab, "Power supply", "PS-12", "PS-12E") == "It's in 5 models and 11 reports."
  expect tab.is_visible("Power supply of A-100: PS-12E, PS-15")
  expect tab.is_visible("Power supply of A-101: PS-12E")
  tab.click("Coverage")
  expect tab.is_visible("A-100, Immunity: 1 of 2 builds")
  expect report_row(tab, "SAF-104").contains("| Withdrawn |")
  expect part_in_report(tab, "SAF-104", "Power supply") == "PS-12E"
  expect supported(tab) == six_without_a_100 and plan(tab) == "10 retests would close 16 gaps"
}

test "the form says when to replace a part instead, and that still leaves the reports alone" {
  tab = open_screen("Models")
  tab.click("Rename a part")
  expect tab.is_visible(
    "Use this when only the part's name has changed, and use Replace a part when anything in the part itself has."
  )
  tab.click("Cancel")
  tab.click("Replace a part")
  tab.type("Component", "Control board")
  tab.type("Old part", "Dimmer D2")
  tab.type("New part", "DB-200")
  tab.press("tab")
  expect tab.texts(css(".outcome p")) == ["This takes off the declaration: A-200, A-201, A-210"]
  expect tab.texts(css(".cost")) == ["11 retests would be needed, against 6 now."]
  tab.click("Save")
  expect part_in_report(tab, "SAF-102", "Control board") == "Dimmer D2"
}

test "a rename reaches what another tab has entered since its form was opened" {
  (first, second) = (open_screen("Models"), open_screen("Models"))
  enter_rename(first, "Control board", "Dimmer D2", "DB-200")
  second.click("Add a variant of A-200")
  second.type("Name", "A-202")
  second.click("Save")
  second.click("Edit A-200")
  second.type("Description", "Older")
  expect first.is_visible("It's in 8 models and 9 reports.")
  first.click("Save")

  // This form still has the old name, and mustn't bring it back.
  second.click("Save")
  expect refusal(second).contains("Another tab has changed")
  expect times_saved(second, "DB-200") == 17 and times_saved(second, "Dimmer D2") == 0
}

test "a rename is offered once any model or report has a part" {
  part = each("12 W", "TBD")
  tab = open_screen("Models")
  family = family_of([], [pass("R", safety, lamp("A", "", part))])
  store_work(tab, family_file.write(family))
  if part == "TBD" {
    expect not tab.is_visible("Rename a part")
  } else {
    tab.click("Rename a part")
    expect tab.texts(css("dialog option")) == ["LED", "12 W"]
  }
}

// The rest of this file is about the renames that are refused.

// Returns the reason that the form gave.
fn refused(tab: BrowserTab, component: Str, part: Str, new_name: Str) -> Text {
  saved = saved_work(tab)
  enter_rename(tab, component, part, new_name)
  expect tab.count(css(".outcome p")) == 0
  tab.click("Save")
  reason = refusal(tab)
  expect reason != "" and tab.count(css("dialog.confirm")) == 0
  expect saved_work(tab) == saved
  tab.click("Cancel")
  reason
}

// The open report's supply isn't spelled as its model's is, so the page asks about it.
fn save_with_supply(tab: BrowserTab, supply: Str) {
  type_part(tab, "Power supply", supply)
  tab.click("Save")
  tab.click("Save as entered")
}

test "a blank and “tbd” are refused, but a change of case is saved" {
  tab = open_screen("Models")
  for new_name in ["", "tbd"] {
    enter_rename(tab, "Diffuser", "Opal", new_name)
    tab.click("Save")
    expect refusal(tab) == "Give the part's new name. A blank, “TBD” or the like isn't one."
    tab.click("Cancel")
    expect tab.is_disabled("Undo") and saved_work(tab) is none
  }

  expect rename(tab, "Diffuser", "Opal", "OPAL") == "It's in 11 models and 19 reports."
  expect times_saved(tab, "OPAL") == 30 and supported(tab) == first_seven
}

test "the failed lens can't take a good one's name, even as of a day when nothing is declared" {
  tab = open_screen("Models")
  tab.type("As of", each("2027-03-01", "2020-01-01"))
  tab.press("enter")
  enter_rename(tab, "Diffuser", "Clear", "opal")
  tab.click("Save")
  expect refusal(tab).contains("take A-110, A-111 and A-210 off the declaration")
  expect saved_work(tab) is none
}

test "a model's part can't take the name of its second source" {
  tab = open_with_sources("A-200", [("Control board", "DB-200")])
  enter_rename(tab, "Control board", "Dimmer D2", "DB-200")
  tab.click("Save")
  expect refusal(tab)
    .starts_with("Another part is already named “DB-200”, in 1 model and 0 reports.")
}

test "a part can't take another's name, and the refusal says where to mend a slip" {
  set_time_limit(120s)
  tab = open_screen("Models")
  for (component, part, new_name) in [
    ("Power supply", "PS-30 rev A", "PS-30 rev B"),
    ("Power supply", "PS-30 rev B", "PS-30 rev A"),
    ("Control board", "Sensor M1", "Switch S1"),
  ] {
    expect refused(tab, component, part, new_name).contains("that model's or report's own form")
  }

  expect supported(tab) == first_seven
}

test "a rename can't part a failure from the models, until its own form has their spelling" {
  set_time_limit(120s)
  tab = open_tab("/")
  enter_report(tab, "F1", "Failed", "Immunity", "A-200")
  save_with_supply(tab, "ps 18")
  for part in ["PS-18", "ps 18"] {
    expect refused(tab, "Power supply", part, "PS-18E").contains("F1")
    expect supported(tab) == first_four
  }

  tab.click("Reports")
  tab.click("Edit F1")
  type_part(tab, "Power supply", "PS-18")
  tab.click("Save")
  expect rename(tab, "Power supply", "PS-18", "PS-18E") == "It's in 4 models and 7 reports."
  expect supported(tab) == first_four
}

test "a rename can't part a failure from the pass that it overturned, after Replace a part" {
  set_time_limit(120s)
  tab = open_tab("/")
  enter_report(tab, "F1", "Failed", "Immunity", "A-200")
  save_with_supply(tab, "ps 18")
  tab.click("Models")
  tab.click("Replace a part")
  tab.type("Old part", "PS-18")
  tab.type("New part", "PS-18E")
  tab.press("tab")
  tab.click("Save")
  for new_name in ["PS-18E", "PS-18X"] {
    expect refused(tab, "Power supply", "PS-18", new_name).contains("F1")
  }

  expect supported(tab) == first_four
}

test "a failure on parts that no model has holds up a rename until it's withdrawn" {
  set_time_limit(120s)
  tab = open_tab("/")
  enter_report(tab, "F1", "Failed", "Immunity", "A-300")
  save_with_supply(tab, "PS-30 Rev A")
  expect refused(tab, "Power supply", "PS-30 rev A", "PS-30/1").contains("F1")
  expect supported(tab) == first_seven

  tab.click("Reports")
  tab.click("Edit F1")
  tab.click("This report has been withdrawn")
  tab.click("Save")
  expect rename(tab, "Power supply", "PS-30 rev A", "PS-30/1") == "It's in 0 models and 3 reports."
  expect supported(tab) == first_seven
}
