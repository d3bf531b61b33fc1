import test_tabs { css, open_tab }
import ./helpers { give_result, open_screen, open_with_sources, six_without_a_100, supported }

with test_tabs

test "the plan says what each retest stands for and what it gains" {
  tab = open_tab("/")
  tab.click("Retests")
  expect tab.texts(css("h2")) == ["6 retests would close 12 gaps"]
  expect tab.has_text(css(".screen-header"), "Send the lab A-220, A-300 and A-400.")
  expect tab.texts(css(".plan h3")) == [
    "Eye safety on A-220", "Immunity on A-400", "Flicker on A-400",
    "Electrical safety on A-300", "Radio emissions on A-300", "Immunity on A-300",
  ]
  expect tab.texts(css(".covers"))[2..4]
    == ["Stands for A-400", "Stands for A-300, A-301 and A-310"]
  expect tab.texts(css(".gain b")) == [8, 8, 9, 9, 9, 12].map(count => "{count} of 12")
  expect tab.texts(css(".gain"))[2] == "9 of 12 if all pass so far, adding A-400"
  expect tab.count(css(".plan li:last-child .had")) == 9
  expect tab.count(css(".plan li:last-child .gained")) == 3
  expect tab.count(css(".plan .danger")) == 1
    and tab.is_visible(css(".plan li:first-child .danger"))
}

test "a report that's about to expire is flagged, with the models that rest on it" {
  tab = open_tab("/")
  tab.click("Retests")
  expect tab.texts(css(".deadline"))
    == ["Renew EMI-202 by 2027-04-15. After that, A-200, A-201 and A-210 can't be declared."]
}

test "each missing build has a retest that names its parts, though a gap is counted once" {
  tab = open_with_sources("A-100", [("Power supply", "PS-18"), ("Control board", "Dimmer D2")])
  tab.click("Retests")
  expect tab.texts(css("h2")) == ["13 retests would close 15 gaps"]
  expect tab.texts(css(".plan h3")).filter(title => title.starts_with("Radio emissions on A-100"))
    == [
      "Radio emissions on A-100 with Power supply “PS-12” and Control board “Dimmer D2”",
      "Radio emissions on A-100 with Power supply “PS-18” and Control board “Switch S1”",
    ]
  expect tab.texts(css(".gain b"))[2..10] == [8, 8, 8, 8, 8, 8, 8, 9].map(count => "{count} of 12")
}

test "a second source that nobody knows yet gets no retest, and is asked for" {
  tab = open_with_sources("A-100", [("Diffuser", "TBD")])
  tab.click("Retests")
  expect supported(tab) == six_without_a_100
  expect tab.texts(css("h2")) == ["6 retests would close 12 gaps"]
  expect tab.texts(css(".blanks p"))
    == ["Eye safety: A build of A-100 has no part entered for Diffuser."]
  expect tab.texts(css(".gain b")).last() == "11 of 12"
}

test "second sources that have passed cost no retest, but rest on reports that may expire" {
  tab = open_with_sources("A-200", [("LED module", "5000 K"), ("Finish", "Red")])
  tab.click("Reports")
  tab.click("Edit FLK-504")
  tab.type("Valid until (optional)", "2027-03-31")
  tab.click("Save")
  tab.click("Retests")
  expect tab.texts(css("h2")) == ["6 retests would close 12 gaps"]
  expect tab.texts(css(".deadline"))[0]
    == "Renew FLK-504 by 2027-03-31. After that, A-200 and A-210 can't be declared."
}

test "passing the six retests supports the whole family, as the plan promised" {
  set_time_limit(120s)
  tab = open_screen("Retests")
  for i, promised in [8, 8, 9, 9, 9, 12] {
    tab.click(css(".plan li:first-child button"))
    give_result(tab, "N{i}", "Passed")
    tab.click("Save")
    expect tab.count(css(".lit")) == promised
  }

  expect tab.is_visible("No retests to propose")
}
