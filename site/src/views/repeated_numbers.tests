// One lab report that has results for several builds of a model.
import test_tabs { BrowserTab, css, role }
import ./helpers { add_sources, give_result, open_screen, rows }

with test_tabs

fn with_three_supplies() -> BrowserTab {
  tab = open_screen("Models")
  tab.click("Edit A-100")
  add_sources(tab, "Power supply", ["PS-15", "PS-16"])
  tab.click("Save")
  tab.click("Reports")
  tab
}

fn enter_n1(tab: BrowserTab, supply: Str) {
  tab.click("Add report")
  tab.type("Report number", "N1")
  tab.type("Required test", "Immunity")
  give_result(tab, "Passed")
  tab.type("Model tested", "A-100")
  tab.press("tab")
  if supply != "" { tab.click("Power supply was {supply}") }
}

test "one number is saved for each of two supplies, but not again for either or for a blank" {
  set_time_limit(120s)
  tab = with_three_supplies()
  for supply in ["PS-15", "PS-16"] {
    enter_n1(tab, supply)
    tab.click("Save")
    expect tab.count(css("dialog")) == 0
  }

  tab.click("Coverage")
  expect tab.is_visible("A-100, Immunity: 3 of 3 builds")
  tab.reload()
  expect tab.is_visible("A-100, Immunity: 3 of 3 builds")

  saved = tab.stored(:unsent, "family")
  tab.click("Reports")
  for supply in ["PS-16", ""] {
    enter_n1(tab, supply)
    tab.click("Save")
    expect tab.texts(css("form [role=alert]"))
      == ["N1 is already entered for this test and sample."]
    tab.click("Cancel")
  }

  expect tab.stored(:unsent, "family") == saved
}

test "the annex prints the number for each build, and a warning of expiry names it once" {
  set_time_limit(120s)
  tab = with_three_supplies()
  tab.click("Tests")
  for test in ["Electrical safety", "Radio emissions"] { tab.click("Power supply affects {test}") }
  tab.click("Reports")
  for supply in ["PS-15", "PS-16"] {
    enter_n1(tab, supply)
    tab.type("Valid until (optional)", "2027-03-31")
    tab.click("Save")
  }

  tab.click("Declaration")
  expect rows(tab).filter(row => row.contains("N1")) == ["PS-15", "PS-16"].map(supply => {
    "Immunity | N1 | 2027-03-01 valid until 2027-03-31 | A-100 | A-100 with Power supply “{supply}”"
  })

  tab.click("Retests")
  expect tab.texts(css(".deadline"))[0]
    == "Renew N1 by 2027-03-31. After that, A-100 can't be declared."
}
