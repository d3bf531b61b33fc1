import test_tabs { BrowserTab, css, open_tab, role }
import ../rules/fixtures { failure, family_of, glare, january, lamp, pass, safety }
import ./helpers {
  first_seven, give_result, open_screen, question, rows, saved_work, six_without_a_100, store_work,
  supported,
}

with test_tabs

fn start_empty(tab: BrowserTab) {
  tab.click("New")
  tab.click("Empty family")
}

fn open_text(tab: BrowserTab, text: Str) {
  tab.add_file("family.json", "application/json", text.bytes)
  tab.type(css("input[type=file]"), "family.json")
}

test "a family is built from nothing, up to its declaration" {
  set_time_limit(120s)
  tab = open_tab("/")
  start_empty(tab)
  tab.click("Add component")
  tab.type("Name", "Motor")
  tab.click("Save")
  tab.click("Add model")
  tab.type("Name", "F1")
  tab.type(role(:field, "Motor"), "M1")
  tab.click("Save")
  expect tab.texts(css("h1")) == ["0 of 1 model can be declared"]

  tab.click("Tests")
  tab.click("Add test")
  tab.type("Name", "Noise")
  tab.type("Standard and edition", "N:1")
  tab.click("Save")
  tab.click("Motor affects Noise")
  tab.click("Coverage")
  tab.click("Record a result")
  give_result(tab, "R1", "Passed")
  tab.click("Save")
  tab.click("Declaration")
  expect tab.texts(css(".models b")) == ["F1"]
}

test "each screen of an empty family says what to do" {
  tab = open_tab("/")
  start_empty(tab)
  for (screen, words) in [
    ("Models", "No models yet"),
    ("Tests", "No tests yet"),
    ("Reports", "Add a required test first"),
    ("Coverage", "Add at least one model"),
    ("Retests", "No retests"),
    ("Declaration", "nothing to sign"),
  ] {
    tab.click(role(:tab, screen))
    expect tab.has_text(css("main"), words)
  }
}

test "work is replaced only after a question, and comes back by Undo or from its file" {
  tab = open_screen("Tests")
  tab.click("Finish affects Electrical safety")
  tab.click("Save to file")
  start_empty(tab)
  tab.click("Keep it")
  expect supported(tab) == "A-100 A-110 A-200 A-210"
  start_empty(tab)
  tab.click("Replace it")
  expect tab.texts(css("h1")) == ["Start with your models"]

  if each(true, false) { tab.click("Undo") } else { open_text(tab, tab.downloads()[0].text()) }
  expect supported(tab) == "A-100 A-110 A-200 A-210"
}

test "a file that isn't a valid family changes nothing" {
  tab = open_tab("/")
  twins = family_of([lamp("A", "", ""), lamp("A", "", "")], [])
  open_text(tab, each("\{}", "%PDF", family_file.write(twins)))
  expect tab.has_text(css(".toast"), "That file wasn't opened.") and supported(tab) == first_seven
}

test "spaces in a file's parts, or in the browser's storage, declare no model" {
  (a, b, c) = (lamp("A", " ", "warm"), lamp("B", "p", "warm"), lamp("C", "q", "warm"))
  text = family_file.write(
    family_of(
      [a, b, c],
      [
        pass("R1", glare, a),
        pass("R2", safety, a),
        pass("R3", safety, b),
        pass("R4", safety, c),
        failure("F", safety, lamp("B", "p ", "warm"), issued: 12),
      ],
    )
  )

  tab = open_tab("/")
  if each(true, false) { open_text(tab, text) } else { store_work(tab, text) }
  expect supported(tab) == "C"
  expect tab.is_visible("A, Safety: Part not entered") and tab.is_visible("B, Safety: Failed")
}

test "how a sample's name is spelled changes no verdict and no explanation" {
  set_time_limit(120s)
  var family = example.desk_lamps(january(15))
  var shown = List<Text>()
  tab = open_tab("/")
  for prefix in ["A", "a", "a\u{200b}"] {
    for edit report in family.reports {
      report.sample = "{prefix}-{report.sample.cut('-').1 else ""}"
    }

    store_work(tab, family_file.write(family))
    var lines = List<Text>()
    for screen in ["Reports", "Coverage", "Declaration"] {
      tab.click(role(:tab, screen))
      lines += rows(tab) + tab.texts(css(".lack"))
    }

    shown.push(lines.join("\n").replace("{prefix}-", "A-"))
    expect shown.last() == shown[0]
  }
}

test "pasted second sources survive a reload and a file, and a paste asks before it drops one" {
  set_time_limit(120s)
  tab = open_screen("Models")
  tab.click("Paste from a spreadsheet")
  tab.paste("Cells", "Model,Power supply,Power supply\nA-100,PS-12,PS-15\nA-101,PS-12,")
  tab.click("Save")
  expect tab.count(css("dialog")) == 0 and supported(tab) == six_without_a_100

  tab.reload()
  tab.click("Save to file")
  start_empty(tab)
  tab.click("Replace it")
  open_text(tab, tab.downloads()[0].text())
  tab.click(role(:tab, "Models"))
  expect tab.is_visible("Power supply of A-100: PS-12, PS-15")

  saved = saved_work(tab)
  tab.click("Paste from a spreadsheet")
  tab.paste("Cells", "Model,Power supply\nA-100,PS-12")
  tab.click("Save")
  expect question(tab).starts_with("A-100 would lose Power supply “PS-15”.")
  tab.click("Keep editing")
  expect saved_work(tab) == saved and supported(tab) == six_without_a_100
  tab.click("Save")
  tab.click("Save as entered")
  expect supported(tab) == first_seven
}
