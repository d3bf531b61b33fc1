import test_tabs { css, open_tab, role }
import ./helpers {
  add_sources, first_seven, open_screen, question, refusal, rows, saved_work, six_without_a_100,
  supported, type_part,
}

with test_tabs

test "changing the tested model's supply breaks its own link, but not its siblings'" {
  tab = open_screen("Models")
  tab.click("Power supply of A-100: PS-12")
  expect tab.is_focused(role(:field, "Power supply"))
  tab.type("Power supply", "PS-12 rev B")
  tab.press("enter")
  expect rows(tab)[0]
    == "A-100 Basic, warm, white | PS-12 rev B | 3000 K | Switch S1 | Opal | ABS | White | "
  expect supported(tab) == six_without_a_100
}

test "going back to the part that was tested mends the link" {
  tab = open_screen("Models")
  tab.click("Edit A-301")
  tab.type("Power supply", "rev a")
  tab.click(role(:option, "PS-30 rev A"))
  expect tab.texts(css(".outcome p")) == ["This adds to the declaration: A-301"]
  tab.click("Save")
  expect supported(tab) == "{first_seven} A-301"
}

test "a variant in a new color is supported at once, but needs a name of its own" {
  tab = open_screen("Models")
  tab.click("Add a variant of A-100")
  tab.type("Finish", "Red")
  tab.type("Housing", " ABS ")
  tab.type("Name", "a-101 ")
  tab.click("Save")
  expect tab.is_visible("There is already a model named a-101.")
  tab.type("Name", "A-102")
  tab.click("Save")
  expect supported(tab) == "{first_seven} A-102"
}

test "a removed model's reports go on covering the others" {
  tab = open_screen("Models")
  tab.click("Edit A-100")
  tab.click("Remove")
  tab.click("Yes, remove it")
  expect tab.texts(css("h1")) == ["6 of 11 models can be declared"]
}

test "a new component blocks a test that it affects until its parts are entered" {
  tab = open_screen("Models")
  tab.click("Add component")
  tab.type("Name", "Cord")
  tab.click("Save")
  expect tab.count(css(".blank")) == 12 and supported(tab) == first_seven
  tab.click("Tests")
  tab.click("Cord affects Electrical safety")
  tab.click("Coverage")
  expect supported(tab) == "" and tab.is_visible("A-100, Electrical safety: Part not entered")
}

test "a component can be removed only if no test has it ticked" {
  tab = open_screen("Models")
  tab.click("Edit Power supply")
  tab.click("Remove")
  expect refusal(tab)
    == "Power supply can't be removed while it affects a test. On Tests, first untick it for Electrical safety, Radio emissions and Immunity."
  tab.click("Cancel")
  expect tab.is_disabled("Undo") and supported(tab) == first_seven

  tab.click("Edit Finish")
  tab.click("Remove")
  tab.click("Yes, remove it")
  expect rows(tab)[0] == "A-100 Basic, warm, white | PS-12 | 3000 K | Switch S1 | Opal | ABS | "
  expect supported(tab) == first_seven
}

test "a component isn't removed if another tab ticks it while the question is open" {
  (first, second) = (open_screen("Models"), open_screen("Tests"))
  first.click("Edit Finish")
  first.click("Remove")
  second.click("Finish affects Immunity")
  first.click("Yes, remove it")
  expect first.has_text(css("form"), "first untick it for Immunity.")
  expect second.is_checked("Finish affects Immunity")
}

test "models can be pasted from a spreadsheet" {
  tab = open_screen("Models")
  tab.click("Paste from a spreadsheet")
  tab.paste("Cells", "Model\tDiffuser\nA-220\tOpal\nA-500\tOpal\n")
  tab.click("Save")
  expect tab.texts(css("h1")) == ["8 of 13 models can be declared"]
}

test "a paste with a short row, a row with no name, or no row at all is refused" {
  (cells, reason) = each(
    (
      "Model,Power supply,Housing\nA-100,PS-15,ABS\nA-101,PS-15",
      "The row for A-101 doesn't have one cell for each heading.",
    ),
    ("Model,Power supply\n,PS-15", "Give the model a name."),
    ("Model,Power supply", "Paste a row of headings and at least one model."),
  )
  tab = open_screen("Models")
  tab.click("Paste from a spreadsheet")
  tab.paste("Cells", cells)
  tab.click("Save")
  expect refusal(tab) == reason
  tab.click("Cancel")
  expect saved_work(tab) is none and supported(tab) == first_seven
}

test "a pasted power supply is taken even if another column has commas in it" {
  tab = open_screen("Models")
  tab.click("Paste from a spreadsheet")
  tab.paste("Cells", "Model\tPower supply\tPlugs (EU, UK, US, AU)\nA-100\tPS-15\tC, G, A, I")
  tab.click("Save")
  tab.click("Save as entered")
  expect tab.texts(css("h1")) == ["6 of 12 models can be declared"]
}

test "a pasted power supply reaches its model, though a heading wraps or a hyphen doesn't break" {
  tab = open_screen("Models")
  tab.click("Paste from a spreadsheet")
  tab.paste(
    "Cells",
    each("Model\t\"Power\nsupply\"\nA-100\tPS-15", "Model\tPower supply\nA\u{2011}100\tPS-15"),
  )
  tab.click("Save")
  expect tab.texts(css("h1")) == ["6 of 12 models can be declared"]
}

test "a no-break space or hyphen in a part costs no retest, and is replaced with the rest" {
  tab = open_screen("Models")
  tab.click("Paste from a spreadsheet")
  tab.paste("Cells", "Model\tLED module\tPower supply\nA-101\t3000\u{a0}K\tPS\u{2011}12")
  tab.click("Save")
  expect tab.is_enabled("Undo") and supported(tab) == first_seven
  expect tab.count(css("tbody tr:nth-child(2) td:nth-child(-n+3) .hue-1")) == 2
  expect rows(tab)[1].contains("PS\u{2011}12")
  tab.click("Retests")
  expect tab.texts(css("h2")) == ["6 retests would close 12 gaps"]

  tab.click("Models")
  tab.click("Replace a part")
  tab.type("Component", "LED module")
  expect tab.count(css("form select option", showing: "3000")) == 1
  tab.type("New part", "2700 K")
  expect tab.is_visible("It's in A-100, A-101, A-200, A-201, A-300, A-301, A-400.")
  tab.click("Save")
  expect tab.is_visible("LED module of A-101: 2700 K")
}

test "a missing space or another case still makes another part" {
  tab = open_screen("Models")
  tab.click("Edit A-101")
  type_part(tab, "LED module", each("3000K", "3000 k"))
  tab.click("Save")
  expect supported(tab) == "A-100 A-110 A-111 A-200 A-201 A-210"
}

test "two diffusers that nobody knows yet aren't identical, though two that are “None” are" {
  set_time_limit(120s)
  part = each("TBD", "None")
  tab = open_screen("Reports")
  for (screen, name) in [("Models", "A-100"), ("Models", "A-101"), ("Reports", "EYE-401")] {
    tab.click(role(:tab, screen))
    tab.click("Edit {name}")
    type_part(tab, "Diffuser", part)
    tab.click("Save")
    tab.click("Edit {name}")
    expect tab.value(role(:field, "Diffuser")) == part
    tab.click("Cancel")
  }

  if part == "None" {
    expect supported(tab) == "A-100 A-101 A-110 A-111 A-210"
    return
  }

  expect supported(tab) == "A-110 A-111 A-210"
  tab.click("Models")
  expect rows(tab)[0].contains("Switch S1 | Not entered (TBD) | ABS")
  tab.click("Coverage")
  expect tab.is_visible("A-100, Eye safety: Part not entered")
  expect tab.is_visible("A-101, Eye safety: Part not entered")
  tab.click("Retests")
  expect not tab.has_text(css(".plan"), "A-10") and tab.has_text(css(".blanks"), "A-101")
}

test "a supply that's pasted under another heading is asked about, and can then be corrected" {
  tab = open_screen("Models")
  tab.click("Paste from a spreadsheet")
  tab.paste("Cells", "Model,PSU\nA-100,PS-15")
  tab.click("Save")
  expect question(tab).starts_with("The family doesn't have “PSU” yet.")

  tab.click("Keep editing")
  expect tab.value("Cells") == "Model,PSU\nA-100,PS-15" and saved_work(tab) is none
  tab.type("Cells", "")
  tab.paste("Cells", "Model,Power supply\nA-100,PS-15")
  tab.click("Save")
  expect tab.count(css("dialog")) == 0 and supported(tab) == six_without_a_100
  expect tab.count(css(".components button:not(.ghost)")) == 6
}

test "rows that are pasted without their headings are asked about, and a yes saves them" {
  tab = open_screen("Models")
  tab.click("Paste from a spreadsheet")
  tab.paste("Cells", "A-100,PS-15\nA-101,PS-15")
  tab.click("Save")
  expect question(tab).starts_with("The family doesn't have “PS-15” yet.")
  tab.click("Save as entered")
  expect tab.is_visible("PS-15 of A-101: PS-15")
}

test "an empty family's first paste asks nothing" {
  tab = open_tab("/")
  tab.click("New")
  tab.click("Empty family")
  tab.click("Paste from a spreadsheet")
  tab.paste("Cells", "Model,PSU\nA-100,PS-15")
  tab.click("Save")
  expect tab.count(css("dialog")) == 0 and tab.is_visible("PSU of A-100: PS-15")
}

test "a part's field offers the same parts however its dash is written, and keeps a “?”" {
  tab = open_screen("Models")
  tab.click("Edit A-100")
  tab.type(role(:field, "Power supply"), "PS–30")
  expect tab.texts(css("[role=option]")) == ["PS-30 rev B", "PS-30 rev A"]
  tab.type(role(:field, "Power supply"), "PS–18")
  expect tab.count(css("[role=option]")) == 4
  tab.type(role(:field, "Power supply"), "?")
  tab.press("enter")
  expect tab.is_visible("Power supply of A-100: not entered (?)")
}

test "a paste asks before it drops a second source that another tab has just added" {
  (first, second) = (open_screen("Models"), open_screen("Models"))
  first.click("Paste from a spreadsheet")
  first.paste("Cells", "Model,Power supply\nA-100,PS-12")
  second.click("Edit A-100")
  add_sources(second, "Power supply", ["PS-15"])
  second.click("Save")
  first.click("Save")
  expect question(first).starts_with("A-100 would lose Power supply “PS-15”.")
}
