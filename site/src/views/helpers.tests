import test_tabs { BrowserTab, css, open_tab, role }

// The table on the screen, with a line for each row and "|" between its cells.
pub fn rows(tab: BrowserTab) -> List<Text> {
  cells = tab.texts(css("main tbody td"))
  cells.chunks(tab.count(css("main thead th"))).map(row => row.join(" | "))
}

pub fn supported(tab: BrowserTab) -> Text { tab.texts(css(".lamps .lit")).join(" ") }

// What the open question says below its title, if there is one.
pub fn question(tab: BrowserTab) -> Text { tab.texts(css("dialog.confirm p")).join(" ") }

pub const first_seven = "A-100 A-101 A-110 A-111 A-200 A-201 A-210"

// Gives the open report its result, and the day on which page tests run as its date.
pub fn give_result(tab: BrowserTab, result: Str) {
  tab.type("Result", result)
  tab.type("Issued on", "2027-03-01")
}

pub fn open_screen(title: Str) -> BrowserTab {
  tab = open_tab("/")
  tab.click(role(:tab, title))
  tab
}

// Adds the parts to those in the open model's form, which has one for the component.
pub fn add_sources(tab: BrowserTab, component: Str, parts: [Str]) {
  for i, part in parts {
    tab.click("Add a source for {component}")
    tab.type(role(:field, "{component}, source {i + 2}"), part)
    tab.press("tab")
  }
}

// Opens the example, and gives one model a second source for each of these components.
pub fn open_with_sources(model: Str, sources: [(Str, Str)]) -> BrowserTab {
  tab = open_screen("Models")
  tab.click("Edit {model}")
  for (component, part) in sources { add_sources(tab, component, [part]) }
  tab.click("Save")
  tab
}
