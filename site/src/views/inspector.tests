import test_tabs { css, open_tab }
import ./helpers { enter_report, open_screen, open_with_sources, rows, save, type_part }

with test_tabs

test "the page opens on the link that a changed power supply broke" {
  tab = open_tab("/")
  expect tab.texts(css("aside h3")) == ["A-300 · Electrical safety"]
  expect tab.texts(css(".pair.is-gap .part")) == ["PS-30 rev A", "PS-30 rev B"]
  expect tab.texts(css(".pair.is-covered small")) == ["Control board", "Housing"]
  expect tab.has_text(css(".ruling"), "SAF-103 on A-300 was tested with Power supply “PS-30 rev A”")

  tab.click("3 other reports for this test")
  expect tab.texts(css(".others li"))[0]
    == "SAF-102 on A-200 was tested with Power supply “PS-18” (not “PS-30 rev B”)."
}

test "a cell that's carried over shows what matches, and what differs harmlessly" {
  tab = open_tab("/")
  tab.click("A-111, Immunity: via A-100")
  expect tab.texts(css(".ruling strong")) == ["Covered by IMM-301"]
  expect tab.texts(css(".ends b")) == ["A-100", "A-111"]
  expect tab.texts(css(".pair.is-covered .part")) == ["PS-12", "PS-12", "Switch S1", "Switch S1"]
  expect tab.has_text(css(".harmless"), ": LED module and Finish.")
}

test "a cell with several builds shows each, with its report or what it lacks" {
  tab = open_with_sources("A-100", [("Power supply", "PS-18"), ("Control board", "Dimmer D2")])
  tab.click("Coverage")
  tab.click("A-100, Radio emissions: 2 of 4 builds")
  expect tab.texts(css(".build h4, .ruling strong")) == [
    "Power supply “PS-12” and Control board “Switch S1”",
    "Covered by EMI-201",
    "Power supply “PS-12” and Control board “Dimmer D2”",
    "Control board differs",
    "Power supply “PS-18” and Control board “Switch S1”",
    "Power supply differs",
    "Power supply “PS-18” and Control board “Dimmer D2”",
    "Covered by EMI-202",
  ]
  expect tab.texts(css(".needed"))[0].ends_with("“PS-12” and Control board “Dimmer D2”.")

  tab.click(css(".build:last-child summary"))
  expect tab.texts(css(".pair.is-covered .part")) == ["PS-18", "PS-18", "Dimmer D2", "Dimmer D2"]
}

test "a second source that nobody knows yet is a build with a part not entered" {
  tab = open_with_sources("A-100", [("Diffuser", "TBD")])
  tab.click("Coverage")
  tab.click("A-100, Eye safety: 1 of 2 builds")
  expect tab.texts(css(".build h4, .ruling strong"))
    == ["Diffuser “Opal”", "Covered by EYE-401", "Diffuser (not entered)", "Part not entered"]
}

test "a pass isn't called overturned by a failure on another diffuser" {
  tab = open_tab("/")
  tab.click("A-220, Eye safety: Failed")
  tab.click("2 other reports for this test")
  expect tab.texts(css(".others li")) == [
    "EYE-402 on A-110 was tested with Diffuser “Opal” (not “Clear”).",
    "EYE-401 on A-100 was tested with LED module “3000 K” (not “5000 K”) and Diffuser “Opal” (not “Clear”).",
  ]
}

test "a failure overturns the pass on its own parts, and none of the test's others" {
  set_time_limit(120s)
  tab = open_tab("/")
  enter_report(tab, "F1", "Failed", "Immunity", "A-200")
  tab.click("Save")
  tab.click("Coverage")
  tab.click("A-200, Immunity: Failed")
  tab.click("4 other reports for this test")
  expect tab.texts(css(".others li")).filter(line => line.contains("overturned"))
    == ["IMM-302 on A-200 is overturned by the failure in F1."]
}

test "two changed parts are counted in the cell, and each is named in the reason" {
  tab = open_screen("Models")
  tab.click("Edit A-100")
  type_part(tab, "Power supply", "PS-15")
  type_part(tab, "Control board", "Switch S2")
  save(tab)
  tab.click("Coverage")
  expect rows(tab)[0]
    == "A-100 Basic, warm, white | {"2 parts changed | ".repeat(3)}Tested | Control board changed"
  tab.click("A-100, Immunity: 2 parts changed")
  expect tab.has_text(
    css(".ruling"),
    "IMM-301 on A-100 was tested with Power supply “PS-12” (not “PS-15”) and Control board “Switch S1” (not “Switch S2”).",
  )
}

test "a sibling's newer pass is cited in place of a model's own, which covers it too" {
  set_time_limit(120s)
  tab = open_tab("/")
  enter_report(tab, "N1", "Passed", "Immunity", "A-101")
  save(tab)
  tab.click("Coverage")
  tab.click("A-100, Immunity: via A-101")
  expect tab.texts(css(".ruling strong")) == ["Covered by N1"]
  tab.click("4 other reports for this test")
  expect tab.texts(css(".others li"))[0] == "IMM-301 on A-100 covers it too."
  tab.click("Declaration")
  expect rows(tab).has("Immunity | N1 | 2027-03-01 | A-101 | A-100, A-101, A-110, A-111")
  expect not tab.has_text(css(".annex"), "IMM-301")
}

test "a pass on a part that nobody knows doesn't hide a build's failure" {
  set_time_limit(120s)
  tab = open_with_sources("A-210", [("Diffuser", "Clear")])
  enter_report(tab, "N1", "Passed", "Eye safety", "A-220")
  type_part(tab, "Diffuser", "TBD")
  save(tab)
  tab.click("Coverage")
  tab.click("A-210, Eye safety: 1 of 2 builds, 1\u{a0}failed")
  expect tab.texts(css(".build:last-child :is(h4, .ruling strong, .danger)")) == [
    "Diffuser “Clear”",
    "Part not recorded",
    "This build has also failed, and no pass on its parts has followed.",
  ]
  tab.click("Retests")
  expect tab.texts(css("h2")) == ["6 retests would close 13 gaps"]
  expect tab.has_text(
    css(".screen-header"),
    "Send the lab A-210, A-300 and A-400. Fit the parts that each retest names.",
  )
}
