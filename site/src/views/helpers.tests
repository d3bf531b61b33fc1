import test_tabs { BrowserTab, css }

// The table on the screen, with a line for each row and "|" between its cells.
pub fn rows(tab: BrowserTab) -> List<Text> {
  cells = tab.texts(css("main tbody td"))
  cells.chunks(tab.count(css("main thead th"))).map(row => row.join(" | "))
}

pub fn supported(tab: BrowserTab) -> Text { tab.texts(css(".lamps .lit")).join(" ") }
