import ./fixtures {
  Part, ReportSketch, Sources, build_of, family_of, glare, january, lamp, lamp_with, led, pass,
  safety, sketched, supply,
}

const a = lamp("A", "12 W", "warm")
const b = lamp("B", "18 W", "cool")

test "a model that was never tested is declared on its siblings' reports" {
  models = [a, b, lamp("C", "12 W", "cool"), lamp("D", "30 W", "red")]
  drafted = draft(family_of(models, [pass("R1", safety, a), pass("R2", glare, b)]), january(15))

  expect drafted.declared.map(it => it.model.name) == ["C"]
  expect drafted.declared[0].findings.filter_map(it => it.covers[0].report?.number) == ["R1", "R2"]
  expect drafted.left_out.map(it => "{it.model.name}: {it.lacks.map(test => test.name).join(", ")}")
    == ["A: Glare", "B: Safety", "D: Safety, Glare"]
}

test "nothing is declared while no test is required" {
  drafted = draft(Family { ..family_of([a], []), tests: [] }, january(15))
  expect drafted.declared.is_empty() and drafted.left_out.size == 1
}

expect draft(Family.empty(), january(15)) == Declaration { declared: [], left_out: [] }

test "passes on each part separately don't declare a model" {
  both = Test { ..safety, relevant: [supply, led] }
  model = lamp_with("C", ["12 W", "18 W"], ["warm", "cool"])
  var family = Family {
    ..family_of([model], [pass("R1", both, a), pass("R2", both, b)]),
    tests: [both],
  }

  for (supply_part, led_part) in [("12 W", "cool"), ("18 W", "warm")] {
    expect not is_supported(family, model, january(15))
    family.reports.push(pass(led_part, both, lamp("C", supply_part, led_part)))
  }

  expect is_supported(family, model, january(15))
}

// An empty field is no source, unless there's no other.
fn filled(parts: [Part]) -> List<Text> {
  kept =
    parts.filter(part => part is not :blank | :spaces | :invisible).map(part => Text(part.text))
  if kept.is_empty() { [""] } else { kept }
}

test "a model lacks a test just if some lamp made from its parts would, as a model of its own" (
  sources: Sources,
  sketches: List<ReportSketch>,
  is_coupled: Bool,
) {
  family = sketched([sources], sketches, is_coupled)
  lamps = filled(sources.0).flat_map(one => filled(sources.1).map(other => lamp("L", one, other)))
  expect lacking_tests(family, family.models[0], january(15)) == family.tests.filter(test => {
    lamps.any(it => not coverage.is_covered(family, test, build_of(it), january(15)))
  })
}
