import ./fixtures {
  Part, ReportSketch, family_of, glare, january, lamp, pass, safety, sketched, supply,
}

fn names(models: [Model]) -> Text { models.map(model => model.name).sorted().join(" ") }

test "one retest serves each build, on the model that needs the most" {
  a = lamp("A", "12 W", "warm")
  models = [a, lamp("B", "18 W", "warm"), lamp("C", "18 W", "cool"), lamp("D", "30 W", "warm")]
  plan = steps(family_of(models, [pass("R1", safety, a), pass("R2", glare, a)]), january(15))

  expect plan.map(step => "{step.retest.test.name} on {step.retest.sample.name}")
    == ["Safety on D", "Safety on C", "Glare on C"]
  expect plan.map(step => names(step.retest.covers)) == ["D", "B C", "C"]
  expect plan.map(step => names(step.completes)) == ["D", "B", "C"]
  expect plan.map(step => step.supported_after) == [2, 3, 4]
}

test "no retest is proposed, and no model promised, where a part hasn't been entered" {
  plan = steps(family_of([lamp("A", "", "warm")], []), january(15))
  expect plan.map(step => (step.retest.test.name, step.supported_after)) == [("Glare", 0)]
}

fn after_passing(take family: Family, retests: [Retest]) -> Family {
  for i, retest in retests {
    family.reports.push(pass("New {i}", retest.test, retest.sample, issued: 20))
  }

  family
}

fn open_gaps(family: Family) -> Int {
  family.models.sum(model => {
    declaration.lacking_tests(family, model, january(20)).count(test => can_be_tested(test, model))
  })
}

// If `is_coupled`, Glare depends on both components.
fn generated(builds: [(Part, Part)], sketches: [ReportSketch], is_coupled: Bool) -> Family {
  var family = sketched(builds, sketches)
  if is_coupled { family.tests[1].relevant.push(supply) }
  family
}

test "passing the retests in turn gives just the totals that were promised" (
  builds: List<(Part, Part)>,
  sketches: List<ReportSketch>,
  is_coupled: Bool,
) {
  var family = generated(builds, sketches, is_coupled)
  plan = steps(family, january(20))
  for step in plan {
    before = declaration.draft(family, january(20)).declared.map(it => it.model)
    family = after_passing(family, [step.retest])
    after = declaration.draft(family, january(20)).declared.map(it => it.model)
    expect after.size == step.supported_after
    expect names(after.filter(model => not before.has(model))) == names(step.completes)
  }

  expect open_gaps(family) == 0
}

test "no retest can be left out" (
  builds: List<(Part, Part)>,
  sketches: List<ReportSketch>,
  is_coupled: Bool,
) {
  family = generated(builds, sketches, is_coupled)
  retests = propose(family, january(20))
  for skipped in 0..retests.size {
    expect open_gaps(after_passing(family, retests[..skipped] + retests[skipped + 1..])) > 0
  }
}
