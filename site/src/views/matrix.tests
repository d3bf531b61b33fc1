import test_tabs { open_tab }
import ./helpers { rows }

with test_tabs

test "each cell says which model's report covers it, or what's wrong" {
  expect rows(open_tab("/")) == [
    "A-100 Basic, warm, white | Tested | Tested | Tested | Tested | Tested",
    "A-101 Basic, warm, black | via A-100 | via A-100 | via A-100 | via A-100 | via A-100",
    "A-110 Basic, cool, white | via A-100 | via A-100 | via A-100 | Tested | Tested",
    "A-111 Basic, cool, black | via A-100 | via A-100 | via A-100 | via A-110 | via A-110",
    "A-200 Dimmable, warm, silver | Tested | Tested | Tested | via A-100 | Tested",
    "A-201 Dimmable, warm, black | via A-200 | via A-200 | via A-200 | via A-100 | via A-200",
    "A-210 Dimmable, cool, silver | via A-200 | via A-200 | via A-200 | via A-110 | Tested",
    "A-220 Studio, clear lens | via A-200 | via A-200 | via A-200 | Failed | via A-210",
    "A-300 USB-C, warm, silver | {"Power supply changed | ".repeat(3)}via A-100 | via A-200",
    "A-301 USB-C, warm, black | {"Power supply differs | ".repeat(3)}via A-100 | via A-200",
    "A-310 USB-C, cool, silver | {"Power supply differs | ".repeat(3)}via A-110 | via A-210",
    "A-400 Motion sensor, warm | Tested | Tested | Other edition | via A-100 | Expired",
  ]
}
