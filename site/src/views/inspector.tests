import test_tabs { css, open_tab }

with test_tabs

test "the page opens on the link that a changed power supply broke" {
  tab = open_tab("/")
  expect tab.texts(css("aside h3")) == ["A-300 · Electrical safety"]
  expect tab.texts(css(".pair.is-gap .part")) == ["PS-30 rev A", "PS-30 rev B"]
  expect tab.texts(css(".pair.is-covered small")) == ["Control board", "Housing"]
  expect tab.has_text(css(".ruling"), "SAF-103 on A-300 was tested with Power supply “PS-30 rev A”")

  tab.click("3 other reports for this test")
  expect tab.texts(css(".others li"))[0]
    == "SAF-102 on A-200 was tested with Power supply “PS-18” (not “PS-30 rev B”)."
}

test "a cell that's carried over shows what matches, and what differs harmlessly" {
  tab = open_tab("/")
  tab.click("A-111, Immunity: via A-100")
  expect tab.texts(css(".ruling strong")) == ["Covered by IMM-301"]
  expect tab.texts(css(".ends b")) == ["A-100", "A-111"]
  expect tab.texts(css(".pair.is-covered .part")) == ["PS-12", "PS-12", "Switch S1", "Switch S1"]
  expect tab.has_text(css(".harmless"), ": LED module and Finish.")
}
