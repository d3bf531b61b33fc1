import ./changes { Change, applied }
import ./fixtures { family_of, glare, january, lamp, pass, safety, supply }

const a = lamp("A", "12 W", "warm")

const lamps =
  family_of([a, lamp("B", "18 W", "warm")], [pass("R1", safety, a), pass("R2", glare, a)])

test "a new part takes its model off, and the old one brings it back" {
  after = applied(lamps, :replace_part(supply, "12 W", "15 W"))
  expect impact(lamps, after, january(15)) == Impact { lost: ["A"], gained: [] }
  expect impact(after, lamps, january(15)) == Impact { lost: [], gained: ["A"] }
}

test "a model that's renamed or removed isn't announced, and a new one is" {
  nothing = Impact { lost: [], gained: [] }
  for change in [Change.save_model(Model { ..a, name: "Z" }), Change.remove_model(a.id)] {
    expect impact(lamps, applied(lamps, change), january(15)) == nothing
  }

  pasted = applied(lamps, :paste_models("Model,Power supply,LED\nA,9 W,warm\nC,12 W,warm", "new"))
  expect impact(lamps, pasted, january(15)) == Impact { lost: ["A"], gained: ["C"] }
}
