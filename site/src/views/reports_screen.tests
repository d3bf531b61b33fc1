import test_tabs { css, open_tab, role }
import ./helpers {
  first_four, first_seven, give_result, open_screen, open_with_sources, rows, supported,
}

with test_tabs

test "each report shows its status, what has changed since, and the models that it covers" {
  listed = rows(open_screen("Reports"))
  expect listed.size == 20
  expect listed[0] == "EYE-403 | Eye safety | A-220 | 2027-02-08 |  | Failed |  | "
  expect listed[1]
    == "IMM-303 | Immunity | A-300 | 2026-05-11 |  | Covers no model | Power supply | "
  expect listed[4]
    == "FLK-504 | Flicker | A-210 | 2026-04-05 | 2028-04-04 | Current |  | A-210, A-220, A-310"
  expect listed[16] == "FLK-505 | Flicker | A-400 | 2024-12-31 | 2026-12-31 | Expired |  | "
  expect listed[17] == "IMM-304 | Immunity | A-400 | 2024-12-17 |  | Other edition |  | "
}

test "passing the six retests supports the whole family, as the plan promised" {
  set_time_limit(120s)
  tab = open_screen("Retests")
  for i, promised in [8, 8, 9, 9, 9, 12] {
    tab.click(css(".plan li:first-child button"))
    give_result(tab, "N{i}", "Passed")
    tab.click("Save")
    expect tab.count(css(".lit")) == promised
  }

  expect tab.is_visible("No retests to propose")
}

test "a new failure takes off every model with those parts, until it's withdrawn" {
  tab = open_screen("Reports")
  tab.click("Add report")
  tab.type("Required test", "Flicker")
  expect tab.value("Standard it was tested to") == "IEC TR 61547-1:2020"
  give_result(tab, "F1", "Failed")
  tab.type("Model tested", "111")
  tab.click(role(:option, "A-111"))
  tab.click("Save")
  expect supported(tab) == "A-100 A-101 A-200 A-201 A-210"

  tab.click("Edit F1")
  tab.click("This report has been withdrawn")
  tab.click("Save")
  expect supported(tab) == first_seven
}

test "picking a model never overwrites parts that were typed or saved" {
  tab = open_screen("Reports")
  if each(true, false) {
    tab.click("Edit SAF-103")
  } else {
    tab.click("Add report")
    tab.type(role(:field, "Power supply"), "PS-30 rev A")
  }

  tab.type("Model tested", "301")
  tab.click(role(:option, "A-301"))
  expect tab.value(role(:field, "Power supply")) == "PS-30 rev A"
  tab.click("Use the parts that A-301 has now")
  expect tab.value(role(:field, "Power supply")) == "PS-30 rev B"
}

test "a report with a mistake stays in its form, and one that's abandoned leaves nothing" {
  tab = open_tab("/")
  tab.click("Record a result")
  give_result(tab, "", "Passed")
  tab.click("Save")
  expect tab.is_visible("Give the report's number.")
  tab.type("Report number", "N1")
  tab.type("Valid until (optional)", "2027-02-28")
  tab.click("Save")
  expect tab.is_visible("N1 can't expire before it's issued.")

  tab.press("escape")
  tab.click("Discard it")
  expect tab.is_disabled("Undo")
  tab.click("Record a result")
  expect tab.value("Report number") == "" and tab.value("Model tested") == "A-300"
}

test "a stray space doesn't hide a failure, and removing it removes no other report" {
  tab = open_tab("/")
  tab.click("A-200, Immunity: Tested")
  tab.click("Record a result")
  tab.type(role(:field, "Power supply"), "PS-18 ")
  give_result(tab, "F1", "Failed")
  tab.click("Save")
  expect supported(tab) == first_four

  tab.click("Open F1")
  tab.click("Remove")
  tab.click("Yes, remove it")
  expect supported(tab) == first_seven
  tab.click("Reports")
  expect rows(tab).size == 20
}

test "a report isn't saved if another tab has removed its test meanwhile" {
  (first, second) = (open_tab("/"), open_screen("Tests"))
  first.click("Record a result")
  give_result(first, "N1", "Passed")
  second.click("Edit Electrical safety")
  second.click("Remove")
  second.click("Yes, remove it")
  first.click("Save")
  expect first.is_visible("N1 is for a test that no longer exists.")
}

test "a failure that's entered on “ps-18” overturns the pass on “PS-18”" {
  tab = open_tab("/")
  tab.click("A-200, Immunity: Tested")
  tab.click("Record a result")
  tab.type(role(:field, "Power supply"), "ps-18")
  give_result(tab, "F1", "Failed")
  tab.click("Save")
  tab.click("Save as entered")
  expect supported(tab) == first_four
  expect tab.has_text(css(".ruling"), "F1 on A-200 failed on 2027-03-01.")
}

test "a failure whose supply is “?” counts against every supply" {
  tab = open_tab("/")
  tab.click("A-200, Electrical safety: Tested")
  tab.click("Record a result")
  tab.type(role(:field, "Power supply"), "?")
  give_result(tab, "F1", "Failed")
  tab.click("Save")
  expect supported(tab) == first_four
}

test "a report covers in part a model that has other builds, and its supply hasn't changed" {
  tab = open_with_sources("A-100", [("Power supply", "PS-15")])
  tab.click("Reports")
  lines = rows(tab).filter(it => it.starts_with("SAF-101") or it.starts_with("FLK-501"))
  expect lines.map(it => Text(it.cut_text("Current").1 else ""))
    == [" |  | A-100, A-101", " |  | A-100 (in part), A-101, A-110, A-111"]
}
