import ./fixtures { lamp_with, led, numbered, safety, supply }

const both = Test { ..safety, relevant: [supply, led] }

fn listed(model: Model, test: Test) -> List<Text> {
  of(model, test).map(build => build.parts.values().join("/"))
}

test "the builds are all the combinations of the parts that affect the test" {
  model = lamp_with("A", ["12 W", "", "18 W", "12  W"], ["warm", "TBD"])
  expect listed(model, both) == ["12 W/warm", "12 W/TBD", "18 W/warm", "18 W/TBD"]
  expect listed(model, safety) == ["12 W", "18 W"]
  expect listed(model, Test { ..safety, relevant: [supply, supply] }) == ["12 W", "18 W"]
}

test "a model with no parts, or a test with no components, still has a build" {
  expect listed(lamp_with("A", [], ["warm"]), both) == ["/warm"]
  expect of(lamp_with("A", numbered(2), []), Test { ..safety, relevant: [] }) == [Build {}]
}

test "32 builds are within the limit, and 33 aren't" {
  expect is_within_limit(lamp_with("A", numbered(4) + numbered(4), numbered(8)), both)
  expect not is_within_limit(lamp_with("A", numbered(3), numbered(11)), both)
  expect is_within_limit(lamp_with("A", numbered(32), numbered(99)), safety)
}

test "too many builds to count are over the limit" {
  ids = numbered(100).map(name => ComponentId(name))
  model = Model { ..lamp_with("A", [], []), parts: Map.of(ids, id => (id, numbered(2))) }
  expect not is_within_limit(model, Test { ..safety, relevant: ids })
}
