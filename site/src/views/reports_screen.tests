import test_tabs
import ./helpers { open_screen, open_with_sources, rows }

with test_tabs

test "each report shows its status, what has changed since, and the models that it covers" {
  listed = rows(open_screen("Reports"))
  expect listed.size == 20
  expect listed[0] == "EYE-403 | Eye safety | A-220 | 2027-02-08 |  | Failed |  | "
  expect listed[1]
    == "IMM-303 | Immunity | A-300 | 2026-05-11 |  | Covers no model | Power supply | "
  expect listed[4]
    == "FLK-504 | Flicker | A-210 | 2026-04-05 | 2028-04-04 | Current |  | A-210, A-220, A-310"
  expect listed[16] == "FLK-505 | Flicker | A-400 | 2024-12-31 | 2026-12-31 | Expired |  | "
  expect listed[17] == "IMM-304 | Immunity | A-400 | 2024-12-17 |  | Other edition |  | "
}

test "a report covers in part a model that has other builds, and its supply hasn't changed" {
  tab = open_with_sources("A-100", [("Power supply", "PS-15")])
  tab.click("Reports")
  lines = rows(tab).filter(it => it.starts_with("SAF-101") or it.starts_with("FLK-501"))
  expect lines.map(it => Text(it.cut_text("Current").1 else ""))
    == [" |  | A-100, A-101", " |  | A-100 (in part), A-101, A-110, A-111"]
}
