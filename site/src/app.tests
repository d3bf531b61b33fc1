import test_tabs { css, open_tab, role }
import ./views/helpers { add_sources, open_with_sources }

with test_tabs

test "the first screen says which of the example's models can be declared" {
  tab = open_tab("/")
  expect tab.texts(css("h1")) == ["7 of 12 models can be declared"]
  expect tab.texts(css(".lamps .lit"))
    == ["A-100", "A-101", "A-110", "A-111", "A-200", "A-201", "A-210"]
}

test "every screen fits a phone" {
  tab = open_tab("/")
  tab.resize(360, 740)
  for screen in Screen.all {
    tab.click(role(:tab, screen.title))
    expect not tab.overflows_horizontally(css("html"))
  }
}

test "every screen fits a phone with second sources too" {
  set_time_limit(120s)
  long = "Silver-anodised/brushed/lacquered/RAL9006/batch-2027"
  tab = open_with_sources("A-200", [("LED module", "5000 K"), ("Finish", long)])
  tab.click("Edit A-300")
  add_sources(tab, "Housing", [long, "TBD"])
  tab.click("Save")
  tab.resize(360, 740)
  for screen in Screen.all {
    tab.click(role(:tab, screen.title))
    expect not tab.overflows_horizontally(css("html"))
  }
}

test "clicking and typing at random breaks nothing" {
  set_time_limit(5m)
  tab = open_tab("/")
  tab.click(role(:tab, Screen.all[each(0..Screen.all.size)].title))
  tab.run_random_steps(40)
}
