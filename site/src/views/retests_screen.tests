import test_tabs { css, open_tab }

with test_tabs

test "the plan says what each retest stands for and what it gains" {
  tab = open_tab("/")
  tab.click("Retests")
  expect tab.texts(css("h2")) == ["6 retests would close 12 gaps"]
  expect tab.has_text(css(".screen-header"), "Send the lab A-220, A-300 and A-400.")
  expect tab.texts(css(".plan h3")) == [
    "Eye safety on A-220", "Immunity on A-400", "Flicker on A-400",
    "Electrical safety on A-300", "Radio emissions on A-300", "Immunity on A-300",
  ]
  expect tab.texts(css(".covers"))[2..4]
    == ["Stands for A-400", "Stands for A-300, A-301 and A-310"]
  expect tab.texts(css(".gain b")) == [8, 8, 9, 9, 9, 12].map(count => "{count} of 12")
  expect tab.texts(css(".gain"))[2] == "9 of 12 if all pass so far, adding A-400"
  expect tab.count(css(".plan li:last-child .had")) == 9
  expect tab.count(css(".plan li:last-child .gained")) == 3
  expect tab.count(css(".plan .danger")) == 1
    and tab.is_visible(css(".plan li:first-child .danger"))
}

test "a report that's about to expire is flagged, with the models that rest on it" {
  tab = open_tab("/")
  tab.click("Retests")
  expect tab.texts(css(".deadline"))
    == ["Renew EMI-202 by 2027-04-15. After that, A-200, A-201 and A-210 can't be declared."]
}
