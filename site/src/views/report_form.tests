import test_tabs { BrowserTab, css, open_tab, role }
import ../rules/family_file
import ./helpers {
  first_four, first_seven, give_result, open_screen, open_with_sources, question, refusal, rows,
  save, saved_work, supported, type_part,
}

with test_tabs

// A-220 failed this test with its clear lens, so a pass on its parts would declare it.
fn record_eye_safety() -> BrowserTab {
  tab = open_screen("Retests")
  tab.click("Record result of Eye safety on A-220")
  give_result(tab, "N1", "Passed")
  tab
}

fn optics(tab: BrowserTab) -> Text {
  "{tab.value(role(:field, "LED module"))}/{tab.value(role(:field, "Diffuser"))}"
}

test "the parts that the page filled in follow a model that's typed and not picked" {
  tab = record_eye_safety()
  expect optics(tab) == "5000 K/Clear"
  expect tab.texts(css(".outcome p")) == ["This adds to the declaration: A-220"]
  tab.type("Model tested", each("A-100", " a-100 "))
  expect optics(tab) == "3000 K/Opal"
  tab.click("Save")
  expect tab.is_enabled("Undo") and supported(tab) == first_seven
}

test "they go when the name is no model's" {
  tab = record_eye_safety()
  tab.type("Model tested", "Prototype 7")
  expect optics(tab) == "/"
  tab.click("Save")
  expect tab.is_enabled("Undo") and supported(tab) == first_seven
}

test "typing one part doesn't hold the others back" {
  tab = record_eye_safety()
  tab.type(role(:field, "Finish"), "Unpainted")
  tab.type("Model tested", "A-100")
  if each(true, false) { tab.click(role(:option, "A-100")) }
  expect optics(tab) == "3000 K/Opal" and tab.value(role(:field, "Finish")) == "Unpainted"
  tab.click("Save")
  expect tab.is_enabled("Undo") and supported(tab) == first_seven
}

test "picking a model never overwrites parts that were typed or saved" {
  tab = open_screen("Reports")
  if each(true, false) {
    tab.click("Edit SAF-103")
  } else {
    tab.click("Add report")
    tab.type(role(:field, "Power supply"), "PS-30 rev A")
  }

  tab.type("Model tested", "301")
  tab.click(role(:option, "A-301"))
  expect tab.value(role(:field, "Power supply")) == "PS-30 rev A"
  tab.click("Use the parts that A-301 has now")
  expect tab.value(role(:field, "Power supply")) == "PS-30 rev B"
}

test "the parts that the button filled in follow the name too" {
  tab = open_screen("Reports")
  tab.click("Edit EYE-402")
  tab.type("Model tested", "A-220")
  tab.press("tab")
  expect optics(tab) == "5000 K/Opal"
  tab.click("Use the parts that A-220 has now")
  expect optics(tab) == "5000 K/Clear"
  tab.type("Model tested", "A-110")
  expect optics(tab) == "5000 K/Opal"
}

test "a space at the end of a part stays in its field, so that the next word can be typed" {
  tab = record_eye_safety()
  tab.type(role(:field, "Diffuser"), "Clear ")
  expect optics(tab) == "5000 K/Clear "
}

test "looking through the tests in a saved report's form doesn't bring its edition up to date" {
  tab = open_screen("Reports")
  tab.click("Edit IMM-304")
  tab.type("Required test", "Flicker")
  tab.type("Required test", "Immunity")
  tab.click("Save")
  tab.click("Coverage")
  expect tab.is_visible("A-400, Immunity: Other edition")
}

const standard_field = "Standard it was tested to"

// Each field that holds something off the lab's report, with an entry that the page wouldn't offer.
const entries = [
  (standard_field, "Old:1999"),
  ("Laboratory", "Other lab"),
  ("Issued on", "2020-02-02"),
  ("Valid until (optional)", "2030-03-03"),
  ("Power supply", "PS-1"),
]

test "no choice in the form changes an entry that was typed or saved" {
  set_time_limit(120s)
  tab = open_screen("Reports")
  if each(true, false) {
    tab.click("Edit IMM-304")
  } else {
    tab.click("Add report")
    for (label, text) in entries { tab.type(role(:field, label), text) }
  }

  before = entries.map(((label, _)) => tab.value(role(:field, label)))
  for (field, choice) in [
    ("Required test", "Flicker"),
    ("Result", "Failed"),
    ("Model tested", "A-200"),
    ("Required test", "Immunity"),
  ] {
    tab.type(field, choice)
    expect entries.map(((label, _)) => tab.value(role(:field, label))) == before
  }
}

test "a standard that the page filled in follows the test" {
  tab = record_eye_safety()
  for (name, standard) in [("Flicker", "IEC TR 61547-1:2020"), ("Immunity", "EN IEC 61547:2023")] {
    tab.type("Required test", name)
    expect tab.value(standard_field) == standard
  }
}

test "a report on “a-220” is A-220's own, and shows what has changed since" {
  tab = record_eye_safety()
  tab.type("Model tested", "a-220")
  tab.type(role(:field, "Diffuser"), "Opal")
  tab.type("Laboratory", "Lumetric Optics")
  tab.click("Save")
  tab.click("Save as entered")
  tab.click("Reports")
  expect tab.texts(css("main tbody tr:first-child td"))[5..7] == ["Current", "Diffuser"]
}

test "a pass whose date was overlooked isn't saved as today's" {
  tab = open_screen("Retests")
  tab.click("Record result of Eye safety on A-220")
  tab.type("Report number", "N1")
  expect tab.count(css(".outcome p")) == 0
  tab.click("Save")
  expect refusal(tab) == "Give the report's result and issue date."

  tab.type("Result", "Passed")
  tab.click("Save")
  expect refusal(tab) == "Give the report's issue date."

  (issued, declared) = each(("2020-02-02", first_seven), ("2027-03-01", "{first_seven} A-220"))
  tab.type("Issued on", issued)
  tab.click("Save")
  expect tab.is_enabled("Undo") and supported(tab) == declared
}

table Start | screen: Str | button: Str {
  reports   | "Reports"   | "Add report"
  coverage  | "Coverage"  | "Record a result"
  retests   | "Retests"   | "Record result of Eye safety on A-220"
}

test "however a report is begun, it counts only once she has given its result and its date" {
  set_time_limit(5m)
  start = Start.all[each(0..Start.all.size)]
  tab = open_screen(start.screen)
  tab.click(start.button)
  tab.type("Report number", "N1")
  tab.type("Required test", "Flicker")
  tab.type("Model tested", "A-400")
  tab.press("tab")
  expect tab.value("Result") == "" and tab.value("Issued on") == ""

  result = ("Result", "Passed", "Give the report's result.")
  date = ("Issued on", "2020-02-02", "Give the report's issue date.")
  (first, second) = each((result, date), (date, result))
  tab.type(first.0, first.1)
  tab.type("Required test", "Eye safety")
  tab.type("Model tested", "A-220")
  tab.press("tab")
  tab.click("Save")
  expect refusal(tab) == second.2
  expect tab.count(css(".outcome p")) == 0 and saved_work(tab) is none

  tab.type(second.0, second.1)
  tab.click("Save")
  saved = family_file.read(saved_work(tab) else "").reports.last()
  expect saved is some(report) and report.outcome == :passed and "{report.issued}" == date.1
}

test "a saved report keeps its result and its date, and can't be saved without them" {
  tab = open_screen("Reports")
  tab.click("Edit EYE-403")
  expect tab.value("Result") == "failed" and tab.value("Issued on") == "2027-02-08"
  tab.type("Result", "Choose…")
  tab.type("Issued on", "")
  tab.click("Save")
  expect refusal(tab) == "Give the report's result and issue date."
}

test "a report with a mistake stays in its form, and one that's abandoned leaves nothing" {
  tab = open_tab("/")
  tab.click("Record a result")
  give_result(tab, "", "Passed")
  tab.click("Save")
  expect tab.is_visible("Give the report's number.")
  tab.type("Report number", "N1")
  tab.type("Valid until (optional)", "2027-02-28")
  tab.click("Save")
  expect tab.is_visible("N1 can't expire before it's issued.")

  tab.press("escape")
  tab.click("Discard it")
  expect tab.is_disabled("Undo")
  tab.click("Record a result")
  expect tab.value("Report number") == "" and tab.value("Model tested") == "A-300"
}

test "a report isn't saved if another tab has removed its test meanwhile" {
  (first, second) = (open_tab("/"), open_screen("Tests"))
  first.click("Record a result")
  give_result(first, "N1", "Passed")
  second.click("Edit Electrical safety")
  second.click("Remove")
  second.click("Yes, remove it")
  first.click("Save")
  expect first.is_visible("N1 is for a test that no longer exists.")
}

test "a new failure takes off every model with those parts, until it's withdrawn" {
  tab = open_screen("Reports")
  tab.click("Add report")
  tab.type("Required test", "Flicker")
  expect tab.value("Standard it was tested to") == "IEC TR 61547-1:2020"
  give_result(tab, "F1", "Failed")
  tab.type("Model tested", "111")
  tab.click(role(:option, "A-111"))
  tab.click("Save")
  expect supported(tab) == "A-100 A-101 A-200 A-201 A-210"

  tab.click("Edit F1")
  tab.click("This report has been withdrawn")
  tab.click("Save")
  expect supported(tab) == first_seven
}

test "a stray space doesn't hide a failure, and removing it removes no other report" {
  tab = open_tab("/")
  tab.click("A-200, Immunity: Tested")
  tab.click("Record a result")
  tab.type(role(:field, "Power supply"), "PS-18 ")
  give_result(tab, "F1", "Failed")
  tab.click("Save")
  expect supported(tab) == first_four

  tab.click("Open F1")
  tab.click("Remove")
  tab.click("Yes, remove it")
  expect supported(tab) == first_seven
  tab.click("Reports")
  expect rows(tab).size == 20
}

test "a failure that's entered on “ps-18” overturns the pass on “PS-18”" {
  tab = open_tab("/")
  tab.click("A-200, Immunity: Tested")
  tab.click("Record a result")
  tab.type(role(:field, "Power supply"), "ps-18")
  give_result(tab, "F1", "Failed")
  tab.click("Save")
  tab.click("Save as entered")
  expect supported(tab) == first_four
  expect tab.has_text(css(".ruling"), "F1 on A-200 failed on 2027-03-01.")
}

test "a failure whose supply is “?” counts against every supply" {
  tab = open_tab("/")
  tab.click("A-200, Electrical safety: Tested")
  tab.click("Record a result")
  tab.type(role(:field, "Power supply"), "?")
  give_result(tab, "F1", "Failed")
  tab.click("Save")
  expect supported(tab) == first_four
}

test "a failure on a mistyped supply is asked about, and can then be corrected" {
  tab = open_screen("Reports")
  tab.click("Add report")
  expect tab.value("Required test") == "Electrical safety"
  tab.type("Model tested", "A-200")
  tab.type(role(:field, "Power supply"), "PS-81")
  give_result(tab, "N1", "Failed")
  tab.click("Save")
  expect question(tab).starts_with("Power supply is “PS-81” in the report, but “PS-18” in A-200.")

  tab.click("Keep editing")
  expect saved_work(tab) is none
  expect ["Report number", "Result", "Issued on", "Model tested", "Power supply"].map(
    label => tab.value(role(:field, label))
  ) == ["N1", "failed", "2027-03-01", "A-200", "PS-81"]

  tab.type(role(:field, "Power supply"), "PS-18")
  type_part(tab, "Finish", "Red")
  tab.click("Save")
  expect tab.count(css("dialog")) == 0 and supported(tab) == first_four
}

test "a saved report is asked about when its model is changed, but not its laboratory" {
  tab = open_screen("Reports")
  tab.click("Edit EYE-402")
  tab.type("Model tested", "A-100")
  tab.press("tab")
  tab.click("Save")
  expect question(tab).starts_with("LED module is “5000 K” in the report, but “3000 K” in A-100.")
  tab.click("Save as entered")
  tab.click("Edit EYE-402")
  expect tab.value("Model tested") == "A-100" and optics(tab) == "5000 K/Opal"
  tab.click("Cancel")
  expect supported(tab) == first_seven

  tab.click("Edit SAF-103")
  tab.type("Laboratory", "Other lab")
  save(tab)
  expect (saved_work(tab) else "").contains("Other lab")
}

// SAF-103 has the supply that A-300 had before, so any edit of it leaves that part different.
table Edit | field: Str      | text: Str      | asked: Str {
  number   | "Report number" | "SAF-103b"     | ""
  result   | "Result"        | "Failed"       | ""
  test     | "Required test" | "Immunity"     | "Power supply"
  unticked | "Required test" | "Flicker"      | ""
  model    | "Model tested"  | "A-100"        | "Power supply, Control board, Housing"
  no_model | "Model tested"  | "Prototype"    | ""
  part     | "Housing"       | "steel"        | "Power supply, Housing"
  harmless | "Finish"        | "Red"          | "Power supply"
  unknown  | "Power supply"  | "TBD"          | ""
  matching | "Power supply"  | "PS–30  rev B" | ""
}

test "an edit of a report's test, model or parts asks about just the relevant parts that differ" {
  set_time_limit(5m)
  chosen = Edit.all[each(0..Edit.all.size)]
  tab = open_screen("Reports")
  tab.click("Edit SAF-103")
  tab.type(role(:field, chosen.field), chosen.text)
  tab.press("tab")
  tab.click("Save")
  components = ["Power supply", "LED module", "Control board", "Diffuser", "Housing", "Finish"]
  expect components.filter(name => question(tab).contains("{name} is “")).join(", ") == chosen.asked
  expect (saved_work(tab) is none) == (chosen.asked != "")
}

test "a yes is only for the parts that were asked about, if another tab changes the model" {
  (first, second) = (open_screen("Reports"), open_screen("Models"))
  first.click("Edit SAF-103")
  type_part(first, "Finish", "Red")
  first.click("Save")
  second.click("Edit A-300")
  second.type(role(:field, "Housing"), "Brass")
  second.press("enter")
  saved = saved_work(second)
  first.click("Save as entered")
  expect question(first).contains("Housing is “Steel” in the report, but “Brass” in A-300.")
  expect saved_work(second) == saved
  first.click("Save as entered")
  expect first.count(css("dialog")) == 0 and saved_work(second) != saved
}

test "pressing Enter twice, or Escape, doesn't accept the question" {
  tab = record_eye_safety()
  tab.type(role(:field, "Diffuser"), "Frosted")
  tab.press_in("Report number", "enter")
  expect question(tab) != ""
  tab.press(each("enter", "escape"))
  expect question(tab) == "" and optics(tab) == "5000 K/Frosted"
  expect saved_work(tab) is none
}

test "the form offers a model's several parts, and fills in none" {
  tab = open_with_sources("A-100", [("Power supply", "PS-15")])
  tab.click("Reports")
  tab.click("Add report")
  tab.type("Model tested", "A-100")
  tab.press("tab")
  expect tab.value(role(:field, "Power supply")) == ""
  expect tab.value(role(:field, "Control board")) == "Switch S1"
  expect tab.texts(css(".offers button")) == ["PS-12", "PS-15"]

  tab.click("Power supply was PS-15")
  expect not tab.is_visible("Use the parts that A-100 has now")
  type_part(tab, "Finish", "Red")
  tab.click("Use the parts that A-100 has now")
  expect ["Power supply", "Finish"].map(it => tab.value(role(:field, it))) == ["PS-15", "White"]
}

test "a form that's begun from one build starts with its parts, and picks no others" {
  tab = open_with_sources("A-100", [("Power supply", "PS-15"), ("Finish", "Red")])
  tab.click("Coverage")
  tab.click("A-100, Immunity: 1 of 2 builds")
  tab.click(css(".build:last-child .primary"))
  expect ["Model tested", "Power supply", "Housing", "Finish"].map(
    it => tab.value(role(:field, it))
  ) == ["A-100", "PS-15", "ABS", ""]
}
