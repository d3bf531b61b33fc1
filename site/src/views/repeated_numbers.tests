// One lab report that has results for several builds of a model, or that's entered twice by
// mistake.
import test_tabs { BrowserTab, css, role }
import ../rules/example
import ../rules/family { Report, ReportId }
import ../rules/family_file
import ../rules/fixtures { january }
import ./helpers {
  add_sources, enter_report, first_seven, last_three, open_screen, refusal, rows, save, saved_work,
  supported,
}

with test_tabs

fn with_three_supplies() -> BrowserTab {
  tab = open_screen("Models")
  tab.click("Edit A-100")
  add_sources(tab, "Power supply", ["PS-15", "PS-16"])
  tab.click("Save")
  tab.click("Reports")
  tab
}

test "one number is saved for each of two supplies, but not again for either or for a blank" {
  set_time_limit(120s)
  tab = with_three_supplies()
  for supply in ["PS-15", "PS-16"] {
    enter_report(tab, "N1", "Passed", "Immunity", "A-100")
    tab.click("Power supply was {supply}")
    save(tab)
  }

  tab.click("Coverage")
  expect tab.is_visible("A-100, Immunity: 3 of 3 builds")
  tab.reload()
  expect tab.is_visible("A-100, Immunity: 3 of 3 builds")

  saved = saved_work(tab)
  tab.click("Reports")
  for supply in ["PS-16", ""] {
    enter_report(tab, "N1", "Passed", "Immunity", "A-100")
    if supply != "" { tab.click("Power supply was {supply}") }
    tab.click("Save")
    expect refusal(tab) == "N1 is already entered for this test and sample."
    tab.click("Cancel")
  }

  expect saved_work(tab) == saved
}

test "the annex prints the number for each build, and a warning of expiry names it once" {
  set_time_limit(120s)
  tab = with_three_supplies()
  tab.click("Tests")
  for test in ["Electrical safety", "Radio emissions"] { tab.click("Power supply affects {test}") }
  tab.click("Reports")
  for supply in ["PS-15", "PS-16"] {
    enter_report(tab, "N1", "Passed", "Immunity", "A-100")
    tab.click("Power supply was {supply}")
    tab.type("Valid until (optional)", "2027-03-31")
    tab.click("Save")
  }

  tab.click("Declaration")
  expect rows(tab).filter(row => row.contains("N1")) == ["PS-15", "PS-16"].map(supply => {
    "Immunity | N1 | 2027-03-01 valid until 2027-03-31 | A-100 | A-100 with Power supply “{supply}”"
  })

  tab.click("Retests")
  expect tab.texts(css(".deadline"))[0]
    == "Renew N1 by 2027-03-31. After that, A-100 can't be declared."
}

test "a warning of expiry names a number once, whatever its case" {
  set_time_limit(120s)
  tab = with_three_supplies()
  tab.click("Tests")
  for test in ["Electrical safety", "Radio emissions"] { tab.click("Power supply affects {test}") }
  for (supply, number) in [("PS-15", "N1"), ("PS-16", "n1")] {
    enter_report(tab, number, "Passed", "Immunity", "A-100")
    tab.click("Power supply was {supply}")
    tab.type("Valid until (optional)", "2027-03-31")
    tab.click("Save")
  }

  tab.click("Retests")
  expect tab.texts(css(".deadline"))[0].starts_with("Renew N1 by 2027-03-31.")
}

const copied_number = "IMM\u{2011}301"

fn withdraw(tab: BrowserTab, number: Str) {
  tab.click("Edit {number}")
  tab.click("This report has been withdrawn")
  save(tab)
}

test "a report isn't saved again with another dash or an invisible character" {
  set_time_limit(120s)
  tab = open_screen("Reports")
  for (number, model) in [
    (copied_number, "A-100"),
    ("IMM-301\u{200b}", "A-100"),
    ("IMM-301", "A\u{2013}100"),
  ] {
    enter_report(tab, number, "Passed", "Immunity", model)
    tab.click("Save")
    expect refusal(tab).ends_with(" is already entered for this test and sample.")
    tab.click("Cancel")
  }

  withdraw(tab, "IMM-301")
  expect supported(tab) == last_three
}

test "older work with such a repeat opens, and either entry can be withdrawn or removed" {
  set_time_limit(120s)
  var family = example.desk_lamps(january(31))
  original = family.report(ReportId("IMM-301")) else panic("the example has this report")
  family.reports.push(Report { ..original, id: ReportId("copy"), number: copied_number })
  tab = open_screen("Reports")
  tab.add_file("older.json", "application/json", family_file.write(family).bytes)
  tab.type(css("input[type=file]"), "older.json")
  tab.reload()
  tab.click(role(:tab, "Reports"))
  expect rows(tab).size == 21

  (first, second) = each(("IMM-301", copied_number), (copied_number, "IMM-301"))
  withdraw(tab, first)
  expect supported(tab) == first_seven
  tab.click("Edit {second}")
  tab.click("Remove")
  tab.click("Yes, remove it")
  expect rows(tab).size == 20 and supported(tab) == last_three
}
