import test_tabs { css }
import ./helpers { open_screen, supported }

with test_tabs

test "ticking a component breaks the links that it should, and says which" {
  tab = open_screen("Tests")
  expect tab.count(css("input:checked")) == 11
  expect tab.is_checked("Housing affects Electrical safety")
  tab.click("Finish affects Electrical safety")
  expect supported(tab) == "A-100 A-110 A-200 A-210"
  expect tab.has_text(css(".toast"), "No longer supported: A-101, A-111, A-201")
}

test "a test with nothing ticked supports no model, and no retest is proposed for it" {
  tab = open_screen("Tests")
  tab.click("LED module affects Eye safety")
  tab.click("Diffuser affects Eye safety")
  expect supported(tab) == "" and tab.is_visible("Tick at least one")
  tab.click("Retests")
  expect tab.texts(css(".blanks p")) == ["Eye safety: Say which components affect this test."]
  expect tab.texts(css("h2")) == ["5 retests would close 11 gaps"]
}
