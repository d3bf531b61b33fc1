// The example in README.md, step by step. Change the two together.
import test_tabs { css }
import ./helpers { first_seven, give_result, open_screen, rows, save, supported }

with test_tabs

const the_four = "A-100, A-101, A-110, A-111"
const retested = ["Electrical safety", "Radio emissions", "Immunity"]

test "a new power supply is retested, and its lamps are on the printed draft" {
  set_time_limit(120s)
  tab = open_screen("Models")
  expect tab.texts(css("h1")) == ["7 of 12 models can be declared"]
  tab.click("Replace a part")
  expect tab.value("Old part") == "PS-12"
  tab.type("New part", "PS-15")
  expect tab.texts(css(".outcome p")) == ["This takes off the declaration: {the_four}"]
  save(tab)
  expect tab.texts(css("h1")) == ["3 of 12 models can be declared"]

  tab.click("Coverage")
  for test in retested { tab.click("A-100, {test}: Power supply changed") }
  expect tab.texts(css(".pair.is-gap .part")) == ["PS-12", "PS-15"]

  tab.click("Retests")
  expect tab.texts(css("h2")) == ["11 retests would close 26 gaps"]
  expect tab.count(css(".covers", text: "Stands for A-100, A-101, A-110 and A-111")) == 3
  for i, test in retested {
    tab.click("Record result of {test} on A-100")
    give_result(tab, "N{i + 1}", "Passed")
    save(tab)
  }

  expect supported(tab) == first_seven
  tab.click("Declaration")
  expect tab.is_visible("5 models are left out") and tab.is_enabled("Print or save as PDF")
  tab.set_printing(true)
  expect tab.texts(css(".models b")).join(" ") == first_seven
  for i, test in retested {
    expect rows(tab).has("{test} | N{i + 1} | 2027-03-01 | A-100 | {the_four}")
  }
}
