import ./fixtures { family_of, glare, january, lamp, pass, safety }

const a = lamp("A", "12 W", "warm")
const b = lamp("B", "18 W", "cool")

test "a model that was never tested is declared on its siblings' reports" {
  models = [a, b, lamp("C", "12 W", "cool"), lamp("D", "30 W", "red")]
  drafted = draft(family_of(models, [pass("R1", safety, a), pass("R2", glare, b)]), january(15))

  expect drafted.declared.map(it => it.model.name) == ["C"]
  expect drafted.declared[0].findings.filter_map(it => it.report?.number) == ["R1", "R2"]
  expect drafted.left_out.map(it => "{it.model.name}: {it.lacks.map(test => test.name).join(", ")}")
    == ["A: Glare", "B: Safety", "D: Safety, Glare"]
}

test "nothing is declared while no test is required" {
  drafted = draft(Family { ..family_of([a], []), tests: [] }, january(15))
  expect drafted.declared.is_empty() and drafted.left_out.size == 1
}

expect draft(Family.empty(), january(15)) == Declaration { declared: [], left_out: [] }
