import test_tabs { BrowserTab, css, role }
import ./helpers { first_four, open_screen, refusal, rename, saved_work, supported }

with test_tabs

// On this day EMI-202 has expired, so A-200 has nothing to lose and A-220 nothing to gain.
test "the preview goes by the chosen day, and saving does just what it said" {
  tab = open_screen("Models")
  tab.type("As of", "2027-04-16")
  tab.press("enter")
  tab.click("Paste from a spreadsheet")
  tab.paste(
    "Cells",
    """
      Model,Power supply,Diffuser
      A-100,PS-12,Clear
      A-200,PS-18,Clear
      A-220,PS-18,Opal
      A-300,PS-30 rev A,Opal
      """,
  )
  expect tab.texts(css(".outcome p"))
    == ["This takes off the declaration: A-100", "This adds to the declaration: A-300"]
  expect supported(tab) == first_four
  tab.click("Save")
  expect supported(tab) == "A-101 A-110 A-111 A-300"
}

test "a form that was left open doesn't bring back a report that another tab has withdrawn" {
  (first, second) = (open_screen("Reports"), open_screen("Reports"))
  first.click("Edit IMM-302")
  second.click("Edit IMM-302")
  second.click("This report has been withdrawn")
  second.click("Save")
  first.type("Laboratory", "Sund Test House AB")
  first.click("Save")
  expect supported(second) == first_four
}

table Form      | screen: Str   | button: Str    | field: Str {
  details       | "Declaration" | "Edit details" | "Manufacturer"
  component     | "Models"      | "Edit Finish"  | "Name"
  model         | "Models"      | "Edit A-100"   | "Description"
  required_test | "Tests"       | "Edit Flicker" | "Standard and edition"
  report        | "Reports"     | "Edit SAF-101" | "Laboratory"
}

test "no form saves over an entry that another tab has changed or removed" {
  set_time_limit(5m)
  (form, removes) = (Form.all[each(0..Form.all.size)], each(false, true))
  if removes and form == :details { return }
  (first, second) = (open_screen(form.screen), open_screen(form.screen))
  first.click(form.button)
  first.type(role(:field, form.field), "First")
  second.click(form.button)
  if removes {
    second.click("Remove")
    second.click("Yes, remove it")
  } else {
    second.type(role(:field, form.field), "Second")
    second.click("Save")
  }

  saved = saved_work(second)
  first.click("Save")
  expect first.has_text(css("form"), "Another tab has changed or removed this")
  expect saved is not none and saved_work(second) == saved
  expect first.value(role(:field, form.field)) == "First"
}

test "every form still saves after another tab has changed something else" {
  set_time_limit(5m)
  form = Form.all[each(0..Form.all.size)]
  (first, second) = (open_screen(form.screen), open_screen("Tests"))
  first.click(form.button)
  first.type(role(:field, form.field), "First")
  second.click("Diffuser affects Immunity")
  first.click("Save")
  expect (saved_work(second) else "").contains("First")
  expect second.is_checked("Diffuser affects Immunity")
}

test "Escape in a part's field that has no suggestions to close doesn't lose the report" {
  tab = open_screen("Reports")
  tab.click("Add report")
  tab.type("Report number", "N1")
  tab.type(role(:field, "Power supply"), "A new supply")
  tab.press("escape")
  expect tab.count(css("dialog.editor")) == 1
}

test "every form asks before Escape discards what's been typed" {
  set_time_limit(5m)
  form = Form.all[each(0..Form.all.size)]
  tab = open_screen(form.screen)
  tab.click(form.button)
  tab.press("escape")
  expect tab.count(css("dialog")) == 0

  tab.click(form.button)
  tab.type(role(:field, form.field), "Typed")
  for _ in 0..3 { tab.press("escape") }
  tab.click("Keep editing")
  expect tab.value(role(:field, form.field)) == "Typed"

  tab.press("escape")
  tab.click("Discard it")
  expect tab.count(css("dialog")) == 0 and tab.is_disabled("Undo")
}

fn with_form_open(screen: Str, button: Str) -> BrowserTab {
  tab = open_screen(screen)
  tab.click(button)
  tab
}

// Tabs through the form and types in each field that takes text, so that a new field is tried too.
// Returns what it typed.
fn type_everywhere(tab: BrowserTab) -> List<Text> {
  field = css("dialog :is(input:not([type]), input[type=text], textarea):focus")
  var typed = List<Text>()
  while not tab.is_focused("Save") {
    if tab.count(field) == 1 {
      text = "Typed {typed.size}."
      tab.type(field, text)
      typed.push(text)
    }

    tab.press("tab")
  }

  typed
}

test "whatever is typed in any field of a form is saved" {
  set_time_limit(5m)
  forms = Form.all.map(it => (it.screen, it.button))
    + [("Models", "Replace a part"), ("Models", "Rename a part")]
  (screen, button) = forms[each(0..forms.size)]
  tab = with_form_open(screen, button)
  fields = tab.count(css("dialog :is(input:not([type=date], [type=checkbox]), textarea)"))
  typed = type_everywhere(tab)
  expect typed.size == fields
  tab.click("Save")
  saved = saved_work(tab) else ""
  expect typed.filter(text => not saved.contains(text)) == []
}

test "no form for a part closes as if it had saved, once another tab has taken the part away" {
  set_time_limit(5m)
  (button, keeps_old) =
    each(("Replace a part", false), ("Replace a part", true), ("Rename a part", false))
  (first, second) = (with_form_open("Models", button), open_screen("Models"))
  if keeps_old { first.click("Keep the old part too") }
  _ = type_everywhere(first)
  if each(true, false) {
    _ = rename(second, "Power supply", "PS-12", "PS-12E")
  } else {
    second.click("New")
    second.click("Empty family")
  }

  saved = saved_work(second)
  first.click("Save")
  expect refusal(first).starts_with("Another tab has changed or removed this.")
  expect saved is not none and saved_work(second) == saved
}
