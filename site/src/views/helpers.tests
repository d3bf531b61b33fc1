import test_tabs { BrowserTab, css, open_tab, role }

// The table on the screen, with a line for each row and "|" between its cells.
pub fn rows(tab: BrowserTab) -> List<Text> {
  cells = tab.texts(css("main tbody td"))
  cells.chunks(tab.count(css("main thead th"))).map(row => row.join(" | "))
}

pub fn supported(tab: BrowserTab) -> Text { tab.texts(css(".lamps .lit")).join(" ") }

// What the open question says below its title, if there is one.
pub fn question(tab: BrowserTab) -> Text { tab.texts(css("dialog.confirm p")).join(" ") }

pub const first_seven = "A-100 A-101 A-110 A-111 A-200 A-201 A-210"

// Gives the open report its result, and the day on which page tests run as its date.
pub fn give_result(tab: BrowserTab, result: Str) {
  tab.type("Result", result)
  tab.type("Issued on", "2027-03-01")
}

pub fn open_screen(title: Str) -> BrowserTab {
  tab = open_tab("/")
  tab.click(role(:tab, title))
  tab
}
