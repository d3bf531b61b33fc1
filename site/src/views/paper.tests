// What's printed. These tests can't see where a sheet ends, so test/sheets.mjs checks that.
import test_tabs { BrowserTab, css, role, wait }
import ../rules/example
import ../rules/family { Details, Family }
import ../rules/family_file
import ../rules/fixtures { january }
import ./helpers { first_four, first_seven, open_screen, six_without_a_100, store_work }
import ./screens { Screen }

with test_tabs

// Those of the example's models whose names show anywhere on the page.
fn named(tab: BrowserTab) -> Text {
  shown = tab.screen()
  names = example.desk_lamps(january(1)).models.map(model => model.name)
  names.filter(name => shown.contains(name)).join(" ")
}

test "the printout is the declaration and its annex, and names no model that's left out" {
  tab = open_screen("Declaration")
  tab.resize(each(390, 1400), 900)
  expect named(tab) == "{first_seven} A-220 A-300 A-301 A-310 A-400"
  tab.set_printing(true)
  expect named(tab) == first_seven

  // The first line is the page's address.
  printed = tab.screen().lines()[1..].map(line => Text(line))
  expect printed.size == 2 and printed[1].starts_with("Annex: test evidence")
  expect printed[0]
    == [
      "Declaration of Conformity No. DoC-ARC-004",
      "Manufacturer Example Lighting AB Exempelgatan 12, Malmö, Sweden",
      "Product Arc LED desk lamp",
      "Models A-100 Basic, warm, white A-101 Basic, warm, black",
      "A-110 Basic, cool, white A-111 Basic, cool, black",
      "A-200 Dimmable, warm, silver A-201 Dimmable, warm, black A-210 Dimmable, cool, silver",
      "Legislation Low Voltage Directive 2014/35/EU EMC Directive 2014/30/EU",
      "Standards EN 60598-2-4:2018 Electrical safety EN IEC 55015:2019 Radio emissions",
      "EN IEC 61547:2023 Immunity EN 62471:2008 Eye safety IEC TR 61547-1:2020 Flicker",
      "This declaration is issued under the sole responsibility of the manufacturer.",
      "The models named above, and no others, are declared to conform with the requirements listed.",
      "The evidence in the annex was checked as of 2027-03-01.",
      "MalmöPlace and date of issue Ingrid Holm, Compliance EngineerSigned for the manufacturer",
    ].join(" ")
}

test "a toast or a tooltip that names a model isn't printed" {
  tab = open_screen("Tests")
  tab.click("Finish affects Electrical safety")
  tab.click("Declaration")
  tab.hover(css(".lamps li:last-child"))
  wait(1500ms)
  floating = [css(".toast"), css("[role=tooltip]")]
  expect floating.all(target => tab.is_visible(target))
  tab.set_printing(true)
  expect not floating.any(target => tab.is_visible(target))
  expect named(tab) == "A-100 A-110 A-200 A-210"
}

test "the list of those left out is printed only on request, and then after the annex" {
  tab = open_screen("Declaration")
  tab.resize(1400, 900)
  tab.click("Print this list too")
  tab.set_printing(true)
  expect tab.is_visible("5 models are left out") and not tab.is_visible("Print this list too")
  annex = tab.bounding_box(css(".annex"))
  expect tab.bounding_box(css("aside")).y >= annex.y + annex.height
}

test "a draft for another day is printed with its warning, and that day's models" {
  tab = open_screen("Declaration")
  tab.type("As of", "2027-04-16")
  tab.press("enter")
  tab.set_printing(true)
  expect tab.is_visible("This draft is as of 2027-04-16, and may not hold today.")
  expect named(tab) == first_four
}

test "a model that's left out is printed only as the sample that was tested" {
  tab = open_screen("Models")
  tab.click("Edit A-100")
  tab.type("Power supply", "PS-15")
  tab.click("Save")
  tab.click("Declaration")
  tab.set_printing(true)
  expect tab.texts(css(".models b")).join(" ") == six_without_a_100
  expect tab.texts(css(".annex tbody tr:first-child td"))[3..] == ["A-100", "A-101, A-110, A-111"]
  expect not tab.texts(css(".annex td:last-child")).any(cited_for => cited_for.contains("A-100"))
}

// An upright A4 sheet's width in pixels, inside the margins that Chromium gives it.
const a4_width = 717

// Prints the declaration with the models left out.
fn expect_to_fit(tab: BrowserTab, width: Int) {
  tab.click(role(:tab, "Declaration"))
  tab.click("Print this list too")
  tab.resize(width, 1000)
  tab.set_printing(true)
  expect not tab.overflows_horizontally(css("html, .sides *"))
  expect tab.bounding_boxes(css(".sides *")).all(box => box.x + box.width <= F64(width) + 0.5)
}

test "a long model name beside a long report number is printed whole on A4" {
  set_time_limit(120s)
  name = "ARC_DESKLAMP_A100_3000K_WHITE_230V_EU_REV2"
  tab = open_screen("Models")
  tab.click("Edit A-100")
  tab.type("Name", name)
  tab.click("Save")
  tab.click("Reports")
  tab.click("Edit SAF-101")
  tab.type("Report number", "GZES2401000123401_SAF_101_M1")
  tab.type("Model tested", name)
  tab.press("tab")
  tab.click("Save")
  expect_to_fit(tab, a4_width)
  expect tab.texts(css(".cited")).count(cited => cited.contains(name)) == 5
}

// The text as one word, that's wider than a sheet.
fn stretched(text: Str) -> Text {
  "{text.replace(" ", "_").replace("-", "_")}_{"W".repeat(80)}"
}

// The example with every text that the engineer enters made long, and with a second source in the
// annex.
fn stretched_example() -> Family {
  var family = example.desk_lamps(january(31))
  family.details = Details {
    product: stretched("Product"),
    number: stretched("Number"),
    manufacturer: stretched("Manufacturer"),
    address: stretched("Address"),
    legislation: stretched("Legislation"),
    signatory: stretched("Signatory"),
    place: stretched("Place"),
  }

  family.models[0].parts[family.components[1].id].push("5000 K")
  for edit component in family.components { component.name = stretched(component.name) }
  for edit test in family.tests {
    (test.name, test.standard) = (stretched(test.name), stretched(test.standard))
  }

  for edit model in family.models {
    (model.name, model.description) = (stretched(model.name), stretched(model.description))
    for _, edit parts in model.parts { parts = parts.map(part => stretched(part)) }
  }

  for edit report in family.reports {
    (report.number, report.lab) = (stretched(report.number), stretched(report.lab))
    (report.standard, report.sample) = (stretched(report.standard), stretched(report.sample))
    for _, edit part in report.build.parts { part = stretched(part) }
  }

  family
}

test "nothing that's printed passes the margin or runs into its neighbor, however long it is" {
  set_time_limit(120s)
  tab = open_screen("Declaration")
  store_work(tab, family_file.write(stretched_example()))
  expect tab.count(css(".models b")) == 7 and tab.count(css(".cited span")) == 4

  // The second has margins of an inch.
  expect_to_fit(tab, each(a4_width, 601))
}

test "every other screen fits A4 too, if it's printed from the browser's menu" {
  set_time_limit(120s)
  tab = open_screen("Declaration")
  store_work(tab, family_file.write(stretched_example()))
  tab.resize(a4_width, 1000)
  for screen in Screen.all {
    tab.click(role(:tab, screen.title))
    tab.set_printing(true)
    expect not tab.overflows_horizontally(css("html, main td"))
    tab.set_printing(false)
  }
}
