import test_tabs { css, open_tab }

with test_tabs

test "the first screen says which of the example's models can be declared" {
  tab = open_tab("/")
  expect tab.texts(css("h1")) == ["7 of 12 models can be declared"]
  expect tab.texts(css(".lamps .lit"))
    == ["A-100", "A-101", "A-110", "A-111", "A-200", "A-201", "A-210"]
}
