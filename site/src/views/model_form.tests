import test_tabs { css, role }
import ./helpers {
  add_sources, first_seven, open_screen, open_with_sources, refusal, rows, save, saved_work,
  six_without_a_100, supported,
}

with test_tabs

test "each of a component's parts has its own field and badge, and emptying a field drops it" {
  tab = open_screen("Models")
  tab.click("Edit A-100")
  add_sources(tab, "Power supply", [" PS-15", "PS-16 or PS-17", "TBD"])
  tab.click("Add a source for Finish")
  expect tab.is_focused(role(:field, "Finish, source 2"))
  tab.click("Save")
  expect tab.texts(css("[aria-label^='Power supply of A-100'] .badge"))
    == ["PS-12", "PS-15", "PS-16 or PS-17", "Not entered (TBD)"]

  tab.click("Edit A-100")
  expect tab.value(role(:field, "Power supply, source 3")) == "PS-16 or PS-17"
  tab.type(role(:field, "Power supply"), "")
  tab.press("enter")
  expect tab.is_visible("Power supply of A-100: PS-15, PS-16 or PS-17, not entered (TBD)")
}

test "a second supply that's empty, or identical to the first, changes nothing" {
  tab = open_with_sources("A-100", [("Power supply", each("", "PS\u{2011}12"))])
  expect tab.count(css("dialog")) == 0 and tab.is_disabled("Undo")
  expect tab.is_visible("Power supply of A-100: PS-12") and supported(tab) == first_seven
}

test "second sources survive Undo and a reload, and a variant starts with them" {
  tab = open_with_sources("A-100", [("Power supply", "PS-15")])
  tab.click("Undo")
  expect tab.is_visible("Power supply of A-100: PS-12")
  tab.click("Redo")
  tab.reload()
  tab.click(role(:tab, "Models"))
  expect tab.is_visible("Power supply of A-100: PS-12, PS-15")
  tab.click("Add a variant of A-100")
  expect tab.value(role(:field, "Power supply, source 2")) == "PS-15"
}

test "32 builds are saved, but neither a part nor a tick that would make more" {
  set_time_limit(120s)
  tab = open_screen("Models")
  tab.click("Edit A-100")
  add_sources(tab, "Power supply", ["P2", "P3", "P4"])
  add_sources(tab, "Control board", ["C2", "C3", "C4", "C5", "C6", "C7", "C8"])
  add_sources(tab, "Finish", ["Red"])
  tab.click("Save")
  expect tab.is_visible("Finish of A-100: White, Red")
  saved = saved_work(tab)
  tab.click("Coverage")
  expect tab.is_visible("A-100, Immunity: 1 of 32 builds")

  tab.click("Models")
  tab.click("Edit A-100")
  tab.click("Add a source for Power supply")
  tab.type(role(:field, "Power supply, source 5"), "P5")
  tab.press("enter")
  expect refusal(tab)
    == "A-100 would have more than 32 builds for Electrical safety, which is the limit."
  tab.click("Cancel")

  tab.click("Tests")
  tab.click("Finish affects Immunity")
  expect tab.is_visible("A-100 would have more than 32 builds for Immunity, which is the limit.")
  expect not tab.is_checked("Finish affects Immunity") and saved_work(tab) == saved
}

test "a renamed model's reports keep its old name, and cover what they did" {
  set_time_limit(120s)
  tab = open_screen("Models")
  for (name, new_name) in [("A-300", "A-305"), ("A-100", "A-105")] {
    tab.click("Edit {name}")
    tab.type("Name", new_name)
    save(tab)
  }

  tab.click("Reports")
  expect rows(tab)
    .has("SAF-103 | Electrical safety | A-300 | 2026-05-05 |  | Covers no model |  | ")
  tab.click("Coverage")
  expect rows(tab)[8]
    == "A-305 USB-C, warm, silver | {"Power supply differs | ".repeat(3)}via A-100 | via A-200"
  expect rows(tab)[0] == "A-105 Basic, warm, white{" | via A-100".repeat(5)}"
  expect supported(tab) == "A-105 {six_without_a_100}"
}
