// A second power supply, from its approval through its retests to a failure.
import test_tabs { BrowserTab, css, role }
import ./helpers {
  enter_report, first_seven, give_result, last_three, open_screen, rows, save, supported,
}

with test_tabs

const the_four = "A-100, A-101, A-110, A-111"

fn propose_second_supply() -> BrowserTab {
  tab = open_screen("Models")
  tab.click("Replace a part")
  tab.click("Keep the old part too")
  tab.type("New part", "PS-15")
  tab.press("tab")
  tab
}

fn with_second_supply() -> BrowserTab {
  tab = propose_second_supply()
  tab.click("Save")
  tab
}

test "a second supply's cost shows before it's saved, and then on each screen" {
  set_time_limit(120s)
  tab = propose_second_supply()
  expect tab.texts(css(".outcome p")) == ["This takes off the declaration: {the_four}"]
  expect tab.texts(css(".cost")) == ["12 retests would be needed, against 6 now."]
  tab.click("Save")
  tab.click("Retests")
  expect tab.texts(css("h2")) == ["12 retests would close 26 gaps"]
  tab.click("Coverage")
  expect tab.is_visible("A-100, Electrical safety: 1 of 2 builds")
  expect tab.is_visible("A-400, Immunity: 0 of 2 builds")
  tab.click("Declaration")
  expect tab.texts(css("aside .card:first-of-type .lack b"))
    == ["Electrical safety", "Radio emissions", "Immunity"].map(
      it => "{it}, with Power supply “PS-15”"
    )
  tab.click("Reports")
  in_part = "A-100 (in part), A-101 (in part), A-110 (in part), A-111 (in part)"
  expect rows(tab)
    .any(row => row.starts_with("SAF-101") and row.ends_with("Current |  | {in_part}"))

  tab.click("Models")
  tab.click("Replace a part")
  tab.type("Old part", "PS-15")
  tab.type("New part", "PS-16")
  tab.press("enter")
  expect tab.is_visible("Power supply of A-100: PS-12, PS-16")
}

fn with_retests_passed() -> BrowserTab {
  tab = with_second_supply()
  tab.click("Retests")
  for i, test in ["Electrical safety", "Radio emissions", "Immunity"] {
    expect supported(tab) == last_three
    tab.click("Record result of {test} on A-100 with Power supply “PS-15”")
    expect tab.value(role(:field, "Power supply")) == "PS-15"
    give_result(tab, "N{i + 1}", "Passed", issued: "2027-02-19")
    save(tab)
  }

  tab
}

test "the four come back with the third retest, and the annex cites a report for each supply" {
  set_time_limit(120s)
  tab = with_retests_passed()
  expect supported(tab) == first_seven
  tab.click("Declaration")
  expect rows(tab)[..2] == [
    "Electrical safety | SAF-101 Sund Test House | 2025-03-31 | A-100 | {the_four} with Power supply “PS-12”",
    "Electrical safety | N1 | 2027-02-19 | A-100 | {the_four} with Power supply “PS-15”",
  ]
}

fn drop_second_supply(tab: BrowserTab) {
  tab.click("Models")
  tab.click("Edit A-100")
  tab.type(role(:field, "Power supply, source 2"), "")
  tab.press("enter")
  expect tab.is_visible("Power supply of A-100: PS-12")
}

test "a failure on one supply takes the four off, and a pass on the other brings none back" {
  set_time_limit(120s)
  tab = with_retests_passed()
  enter_report(tab, "F1", "Failed", "Electrical safety", "A-100", issued: "2027-02-24")
  tab.click("Power supply was PS-15")
  save(tab)
  expect supported(tab) == last_three
  tab.click("Retests")
  expect tab.texts(css(".covers")).filter(it => it.contains("A-1"))
    == ["Stands for A-100, A-101, A-110 and A-111"]
  enter_report(tab, "N4", "Passed", "Electrical safety", "A-100")
  tab.click("Power supply was PS-12")
  save(tab)
  expect supported(tab) == last_three
  drop_second_supply(tab)
  expect supported(tab) == "A-100 {last_three}"
}

test "a failure whose supply is left blank counts against both" {
  set_time_limit(120s)
  tab = with_retests_passed()
  enter_report(tab, "F1", "Failed", "Electrical safety", "A-100", issued: "2027-02-24")
  save(tab)
  tab.click("Coverage")
  expect tab.is_visible("A-100, Electrical safety: 0 of 2 builds, 2\u{a0}failed")
  drop_second_supply(tab)
  expect supported(tab) == last_three
}
