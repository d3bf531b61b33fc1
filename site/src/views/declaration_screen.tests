import test_tabs { css }
import ./helpers { first_seven, open_screen, open_with_sources, rows }

with test_tabs

test "the draft names the supported models and no others, and cites their reports" {
  tab = open_screen("Declaration")
  expect tab.texts(css(".models b")).join(" ") == first_seven
  expect tab.texts(css(".standards div"))[2] == "EN IEC 61547:2023 Immunity"
  (sund, lumetric) = ("Sund Test House", "Lumetric Optics")
  (basic, dimmable) = ("A-100 | A-100, A-101, A-110, A-111", "A-200 | A-200, A-201, A-210")
  expect rows(tab) == [
    "Electrical safety | SAF-101 {sund} | 2025-03-31 | {basic}",
    "Electrical safety | SAF-102 {sund} | 2025-09-27 | {dimmable}",
    "Radio emissions | EMI-201 {sund} | 2025-04-06 | {basic}",
    "Radio emissions | EMI-202 {sund} | 2025-10-02 valid until 2027-04-15 | {dimmable}",
    "Immunity | IMM-301 {sund} | 2025-04-07 | {basic}",
    "Immunity | IMM-302 {sund} | 2025-10-03 | {dimmable}",
    "Eye safety | EYE-401 {lumetric} | 2025-04-20 | A-100 | A-100, A-101, A-200, A-201",
    "Eye safety | EYE-402 {lumetric} | 2025-06-29 | A-110 | A-110, A-111, A-210",
    "Flicker | FLK-501 {lumetric} | 2025-04-21 | A-100 | A-100, A-101",
    "Flicker | FLK-502 {lumetric} | 2025-06-30 | A-110 | A-110, A-111",
    "Flicker | FLK-503 {lumetric} | 2025-10-17 | A-200 | A-200, A-201",
    "Flicker | FLK-504 {lumetric} | 2026-04-05 valid until 2028-04-04 | A-210 | A-210",
  ]
}

test "each model that's left out is listed with the exact evidence that it lacks" {
  tab = open_screen("Declaration")
  expect tab.texts(css("aside h4")) == ["A-220", "A-300", "A-301", "A-310", "A-400"]
  expect tab.count(css(".lack")) == 12
  expect tab.texts(css("aside .card:last-child .lack > *")) == [
    "Immunity",
    "Needs: A current pass to EN IEC 61547:2023 on a sample with Power supply “PS-12” and Control board “Sensor M1”.",
    "IMM-304 on A-400 was tested to EN 61547:2009.",
    "Flicker",
    "Needs: A current pass to IEC TR 61547-1:2020 on a sample with LED module “3000 K” and Control board “Sensor M1”.",
    "FLK-505 on A-400 was valid only until 2026-12-31.",
  ]
}

test "the details appear on the draft, and a blank one is marked" {
  tab = open_screen("Declaration")
  tab.click("Edit details")
  tab.type("Manufacturer", "Lux Ltd")
  tab.type("Place of issue", "")
  tab.click("Save")
  expect tab.has_text(css(".paper"), "Lux Ltd") and tab.texts(css("mark")) == ["[place]"]
}

test "with no supported model there's nothing to sign or print" {
  tab = open_screen("Declaration")
  tab.type("As of", "2020-01-01")
  tab.press("enter")
  expect tab.count(css(".paper")) == 0 and tab.is_disabled("Print or save as PDF")
  expect tab.is_visible("12 models are left out")
  expect tab.is_visible("This draft is as of 2020-01-01, and may not hold today.")
}

test "the annex cites a report for each build, and names only the parts that tell them apart" {
  tab = open_with_sources("A-200", [("LED module", "5000 K"), ("Finish", "Red")])
  tab.click("Declaration")
  expect tab.texts(css(".models b")).join(" ") == first_seven
  expect tab.texts(css(".annex td:last-child"))[5..] == [
    "A-200, A-201, A-210",
    "A-100, A-101, A-201 A-200 with LED module “3000 K”",
    "A-110, A-111, A-210 A-200 with LED module “5000 K”",
    "A-100, A-101",
    "A-110, A-111",
    "A-200 with LED module “3000 K” A-201",
    "A-200 with LED module “5000 K” A-210",
  ]
  expect tab.texts(css(".annex td:nth-child(2)"))[6..].map(it => Text(it.cut(' ').0))
    == ["EYE-401", "EYE-402", "FLK-501", "FLK-502", "FLK-503", "FLK-504"]
  expect not tab.has_text(css(".sheets"), "Finish") and not tab.has_text(css(".sheets"), "Red")
}

test "a model that's left out is listed with each missing build, and no covered one" {
  tab = open_with_sources("A-100", [("Power supply", "PS-18"), ("Control board", "Dimmer D2")])
  tab.click("Declaration")
  mixed = "with Power supply “PS-12” and Control board “Dimmer D2”"
  other_way = "with Power supply “PS-18” and Control board “Switch S1”"
  expect tab.texts(css("aside .card:first-of-type .lack b")) == [
    "Electrical safety, {mixed}",
    "Electrical safety, {other_way}",
    "Electrical safety, with Power supply “PS-18” and Control board “Dimmer D2”",
    "Radio emissions, {mixed}",
    "Radio emissions, {other_way}",
    "Immunity, {mixed}",
    "Immunity, {other_way}",
  ]
}

test "with no required test, every model is left out for that reason" {
  set_time_limit(120s)
  tab = open_screen("Tests")
  for test in ["Electrical safety", "Radio emissions", "Immunity", "Eye safety", "Flicker"] {
    tab.click("Edit {test}")
    tab.click("Remove")
    tab.click("Yes, remove it")
  }

  tab.click("Declaration")
  expect tab.texts(css("h1")) == ["0 of 12 models can be declared"]
  expect tab.texts(css("aside .card p"))
    == List.filled(12, Text("No tests are required yet, so it has no evidence."))
  expect tab.is_disabled("Print or save as PDF")
}
