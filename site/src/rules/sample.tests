import ./fixtures { build_of, family_of, lamp, lamp_with, led, supply }

const a = lamp("A", "12 W", "warm")
const b = lamp("B1", "18 W", "cool")
const lamps = family_of([a, b], [])

test "a name that's typed a letter at a time ends with its own model's parts" {
  var sample = Sample("A", build_of(a), is_saved: false)
  for name in ["", "B"] {
    sample.set_model_tested(name, lamps)
    expect sample.build == Build {}
  }

  sample.set_model_tested("B1", lamps)
  expect sample.build == build_of(b)
}

test "a typed part stays, even if it's blank or is what the page had filled in" {
  part = each("9 W", "12 W", "")
  var sample = Sample("A", build_of(a), is_saved: false)
  sample.type_part(supply, part)
  sample.set_model_tested("B1", lamps)
  expect sample.build == build_of(lamp("B1", part, "cool"))
}

test "a part that a saved report left blank isn't filled in" {
  var sample = Sample("A", Build {}, is_saved: true)
  sample.set_model_tested("B1", lamps)
  expect sample.name == "B1" and sample.build.part(led) is none
}

test "a choice among a model's parts is never made by the page, nor passed on to another model" {
  (c, d) = (lamp_with("C", ["12 W", "18 W"], ["warm"]), lamp_with("D", ["12 W", "18 W"], ["cool"]))
  var sample = Sample("C", filled_in(c, build_of(b)), is_saved: false)
  sample.set_model_tested("c", family_of([c, d], []))
  expect sample.build == build_of(lamp("C", "18 W", "warm"))
  sample.set_model_tested("D", family_of([c, d], []))
  expect sample.build.part(supply) is none and sample.build.part(led) == "cool"
}
