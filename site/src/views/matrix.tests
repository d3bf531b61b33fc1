import test_tabs { css, open_tab }
import ./helpers { open_with_sources, rows, six_without_a_100, supported }

with test_tabs

test "each cell says which model's report covers it, or what's wrong" {
  expect rows(open_tab("/")) == [
    "A-100 Basic, warm, white | Tested | Tested | Tested | Tested | Tested",
    "A-101 Basic, warm, black | via A-100 | via A-100 | via A-100 | via A-100 | via A-100",
    "A-110 Basic, cool, white | via A-100 | via A-100 | via A-100 | Tested | Tested",
    "A-111 Basic, cool, black | via A-100 | via A-100 | via A-100 | via A-110 | via A-110",
    "A-200 Dimmable, warm, silver | Tested | Tested | Tested | via A-100 | Tested",
    "A-201 Dimmable, warm, black | via A-200 | via A-200 | via A-200 | via A-100 | via A-200",
    "A-210 Dimmable, cool, silver | via A-200 | via A-200 | via A-200 | via A-110 | Tested",
    "A-220 Studio, clear lens | via A-200 | via A-200 | via A-200 | Failed | via A-210",
    "A-300 USB-C, warm, silver | {"Power supply changed | ".repeat(3)}via A-100 | via A-200",
    "A-301 USB-C, warm, black | {"Power supply differs | ".repeat(3)}via A-100 | via A-200",
    "A-310 USB-C, cool, silver | {"Power supply differs | ".repeat(3)}via A-110 | via A-210",
    "A-400 Motion sensor, warm | Tested | Tested | Other edition | via A-100 | Expired",
  ]
}

test "a cell counts the builds that are covered, though each part has passed on its own" {
  tab = open_with_sources("A-100", [("Power supply", "PS-18"), ("Control board", "Dimmer D2")])
  tab.click("Coverage")
  expect rows(tab)[0]
    == "A-100 Basic, warm, white | 1 of 4 builds | 2 of 4 builds | 2 of 4 builds | Tested | 2 of 2 builds"
  expect tab.texts(css(".cell.is-covered[aria-label^=A-100]")) == ["Tested", "2 of 2 builds"]
  expect supported(tab) == six_without_a_100
}

test "a cell stands out if a failure blocks one of its builds" {
  tab = open_with_sources("A-210", [("Diffuser", "Clear")])
  tab.click("Coverage")
  expect tab.texts(css(".cell.is-failed")) == ["1 of 2 builds, 1 failed", "Failed"]
}
