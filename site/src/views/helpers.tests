import test_tabs { BrowserTab, css, open_tab, role }

// The table on the screen, with a line for each row and "|" between its cells.
pub fn rows(tab: BrowserTab) -> List<Text> {
  cells = tab.texts(css("main tbody td"))
  cells.chunks(tab.count(css("main thead th"))).map(row => row.join(" | "))
}

pub fn supported(tab: BrowserTab) -> Text { tab.texts(css(".lamps .lit")).join(" ") }

// What the open question says below its title, if there is one.
pub fn question(tab: BrowserTab) -> Text { tab.texts(css("dialog.confirm p")).join(" ") }

// Why the open form wasn't saved, if it wasn't.
pub fn refusal(tab: BrowserTab) -> Text { tab.texts(css("form [role=alert]")).join(" ") }

// What's in the browser's storage, which is none until an edit has been saved.
pub fn saved_work(tab: BrowserTab) -> Text? { tab.stored(:unsent, "family") }

pub fn store_work(tab: BrowserTab, text: Str) { tab.store(:unsent, "family", text) }

// The seven lamps that the example declares, and those of them that common edits leave.
pub const first_four = "A-100 A-101 A-110 A-111"
pub const last_three = "A-200 A-201 A-210"
pub const first_seven = "{first_four} {last_three}"
pub const six_without_a_100 = "A-101 A-110 A-111 {last_three}"

// The day on which page tests run.
const today = "2027-03-01"

// Gives the open report's form the three things that the page never fills in.
pub fn give_result(tab: BrowserTab, number: Str, result: Str, issued: Str = today) {
  tab.type("Report number", number)
  tab.type("Result", result)
  tab.type("Issued on", issued)
}

// Fills in a new report, with the parts that the form gives it, and doesn't save it.
pub fn enter_report(
  tab: BrowserTab,
  number: Str,
  result: Str,
  test: Str,
  model: Str,
  issued: Str = today,
) {
  tab.click(role(:tab, "Reports"))
  tab.click("Add report")
  tab.type("Required test", test)
  give_result(tab, number, result, issued)
  tab.type("Model tested", model)
  tab.press("tab")
}

// Tab closes the field's suggestions.
pub fn type_part(tab: BrowserTab, component: Str, part: Str) {
  tab.type(role(:field, component), part)
  tab.press("tab")
}

// Saves the open form, and expects neither a refusal nor a question.
pub fn save(tab: BrowserTab) {
  tab.click("Save")
  expect tab.count(css("dialog")) == 0
}

pub fn open_screen(title: Str) -> BrowserTab {
  tab = open_tab("/")
  tab.click(role(:tab, title))
  tab
}

// Adds the parts to those in the open model's form, which has one for the component.
pub fn add_sources(tab: BrowserTab, component: Str, parts: [Str]) {
  for i, part in parts {
    tab.click("Add a source for {component}")
    type_part(tab, "{component}, source {i + 2}", part)
  }
}

// Opens the example, and gives one model a second source for each of these components.
pub fn open_with_sources(model: Str, sources: [(Str, Str)]) -> BrowserTab {
  tab = open_screen("Models")
  tab.click("Edit {model}")
  for (component, part) in sources { add_sources(tab, component, [part]) }
  tab.click("Save")
  tab
}

pub fn enter_rename(tab: BrowserTab, component: Str, part: Str, new_name: Str) {
  tab.click(role(:tab, "Models"))
  tab.click("Rename a part")
  tab.type("Component", component)
  tab.type("Part", part)
  tab.type("New name", new_name)
}

// Returns what the form said of the part's reach.
pub fn rename(tab: BrowserTab, component: Str, part: Str, new_name: Str) -> Text {
  enter_rename(tab, component, part, new_name)
  reach = tab.texts(css(".reach")).join("")
  save(tab)
  reach
}
