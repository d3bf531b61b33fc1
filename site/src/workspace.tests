import test_tabs { css, open_blank_tab, open_tab, role, wait }
import ./rules/fixtures { family_of, lamp }
import ./views/helpers { first_four, first_seven, open_screen, store_work, supported }

with test_tabs

const finish_box = "Finish affects Electrical safety"

test "a change can be undone and redone, and outlasts a reload" {
  tab = open_screen("Tests")
  expect tab.is_disabled("Undo")
  tab.click(finish_box)
  tab.press("ctrl+z")
  expect supported(tab) == first_seven and not tab.is_checked(finish_box)
  tab.click("Redo")
  tab.reload()
  expect supported(tab) == "A-100 A-110 A-200 A-210"
}

test "two tabs keep each other's changes, and Undo can't erase the other's" {
  (first, second) = (open_screen("Tests"), open_screen("Tests"))
  first.click(finish_box)
  second.click("Housing affects Flicker")
  expect first.is_checked("Housing affects Flicker") and second.is_checked(finish_box)
  expect first.is_disabled("Undo")
}

test "another day can be tried, and is forgotten at a reload" {
  tab = open_tab("/")
  for (typed, count) in [("2027-04-15", 7), ("2027-04-16", 4)] {
    tab.type("As of", typed)
    tab.press("enter")
    expect tab.count(css(".lit")) == count
  }

  if each(true, false) { tab.reload() } else { tab.click("Back to today") }
  expect supported(tab) == first_seven and tab.value("As of") == "2027-03-01"
}

test "a page that's left open moves on to the next day" {
  tab = open_tab("/")
  wait(16h)
  expect tab.value("As of") == "2027-03-02"
}

test "a report expires at the engineer's own midnight, even if the page is left open" {
  tab = open_blank_tab()
  tab.set_time_zone("Pacific/Honolulu")  // It's just after 23:00 there, and the next day in UTC.
  tab.visit("/")
  tab.click("A-200, Immunity: Tested")
  tab.click("Open IMM-302")
  tab.type("Valid until (optional)", "2027-02-28")
  tab.click("Save")
  expect tab.value("As of") == "2027-02-28" and supported(tab) == first_seven
  wait(61m)
  expect supported(tab) == first_four
}

test "saved work that can't be read is reported" {
  tab = open_tab("/")
  store_work(tab, `{"models": 3}`)
  tab.reload()
  expect tab.has_text(role(:alert), "couldn't be read")
}

test "saved work that can't be read is offered as a file" {
  tab = open_tab("/")
  store_work(tab, `{"models": [`)
  tab.reload()
  expect supported(tab) == first_seven and tab.has_text(role(:alert), "An edit will replace it")
  tab.click("Download the saved work")
  expect tab.downloads().map(file => file.text()) == [`{"models": [`]
}

test "whatever is wrong with saved work, it can be had exactly as stored until an edit is saved" {
  set_time_limit(120s)
  twins = family_file.write(family_of([lamp("A", "", ""), lamp("A", "", "")], []))
  text = each(twins, "\u{feff} Malmö\r\n\u{0}电源 💡\n", "")
  tab = open_screen("Models")
  store_work(tab, "Earlier")
  store_work(tab, text)
  tab.click("Paste from a spreadsheet")
  tab.paste("Cells", "Model,PSU\nA-100,PS-15")
  tab.click("Save")
  tab.click("Keep editing")
  tab.click("Cancel")
  tab.click("Download the saved work")
  expect tab.downloads().map(file => file.body) == [concat([text])]

  tab.click("Tests")
  tab.click(finish_box)
  expect not tab.is_visible("Download the saved work")
}

test "every screen goes by the chosen day" {
  tab = open_tab("/")
  tab.type("As of", "2027-04-16")
  tab.press("enter")
  tab.click("A-201, Radio emissions: Expired")
  expect tab.texts(css(".ruling strong")) == ["Expired"]
  tab.click("Reports")
  expect tab.count(css(".badge", text: "Expired")) == 2
  tab.click("Retests")
  expect tab.texts(css("h2")) == ["7 retests would close 16 gaps"]
    and tab.count(css(".deadline")) == 0
  tab.click("Declaration")
  expect tab.texts(css(".paper time")) == ["2027-04-16."] and tab.count(css(".models b")) == 4
}
