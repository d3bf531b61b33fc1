import test_tabs { BrowserTab, css }
import ./helpers { open_screen, save }

with test_tabs

fn add_variant(tab: BrowserTab, name: Str) {
  tab.click("Add a variant of A-100")
  tab.type("Name", name)
  save(tab)
}

test "twenty models are named in the banner, and more are drawn as small dots" {
  set_time_limit(120s)
  tab = open_screen("Models")
  for i in 1..=8 { add_variant(tab, "B-{i}") }
  expect tab.texts(css("h1")) == ["15 of 20 models can be declared"]
  expect tab.count(css(".lamps:not(.many) li > span:not(.sr-only)")) == 20

  add_variant(tab, "B-9")
  expect tab.texts(css("h1")) == ["16 of 21 models can be declared"]
  expect tab.count(css(".lamps.many li > .sr-only")) == 21
}
