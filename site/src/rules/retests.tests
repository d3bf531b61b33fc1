import ./family { Report }
import ./fixtures {
  ReportSketch, Sources, family_of, glare, january, lamp, lamp_with, pass, safety, sketched,
}

fn names(models: [Model]) -> Text { models.map(model => model.name).sorted().join(" ") }

test "one retest serves each build, on the model that needs the most" {
  a = lamp("A", "12 W", "warm")
  models = [a, lamp("B", "18 W", "warm"), lamp("C", "18 W", "cool"), lamp("D", "30 W", "warm")]
  plan = steps(family_of(models, [pass("R1", safety, a), pass("R2", glare, a)]), january(15))

  expect plan.map(step => "{step.retest.test.name} on {step.retest.sample.name}")
    == ["Safety on D", "Safety on C", "Glare on C"]
  expect plan.map(step => names(step.retest.covers)) == ["D", "B C", "C"]
  expect plan.map(step => names(step.completes)) == ["D", "B", "C"]
  expect plan.map(step => step.supported_after) == [2, 3, 4]
}

test "no retest is proposed, and no model promised, where a part hasn't been entered" {
  plan = steps(family_of([lamp("A", "", "warm")], []), january(15))
  expect plan.map(step => (step.retest.test.name, step.supported_after)) == [("Glare", 0)]
}

test "a model is counted only once all its builds would be covered" {
  (a, b) = (lamp_with("A", ["12 W", "18 W"], ["warm"]), lamp("B", "18 W", "warm"))
  c = lamp_with("C", ["12 W", "TBD"], ["warm"])
  plan = steps(family_of([a, b, c], [pass("R", glare, b)]), january(15))
  expect plan.map(step => step.retest.build.parts.values().join("")) == ["12 W", "18 W"]
  expect plan.map(step => names(step.retest.covers)) == ["A C", "A B"]
  expect plan.map(step => step.supported_after) == [0, 2] and gaps_closed(plan) == 2
}

fn after_passing(take family: Family, retests: [Retest]) -> Family {
  for i, retest in retests {
    report = pass("New {i}", retest.test, retest.sample, issued: 20)
    family.reports.push(Report { ..report, build: retest.build })
  }

  family
}

// How many of the models' builds are missing, and could be tested.
fn open_builds(family: Family) -> Int {
  family.models.sum(model => {
    family.tests.sum(test => {
      declaration.missing_builds(family, test, model, january(20))
        .count(it => builds.can_be_tested(test, it))
    })
  })
}

fn gap_count(family: Family) -> Int {
  family.models.sum(model => declaration.lacking_tests(family, model, january(20)).size)
}

test "passing the retests in turn gives just the totals that were promised" (
  models: List<Sources>,
  sketches: List<ReportSketch>,
  is_coupled: Bool,
) {
  var family = sketched(models, sketches, is_coupled)
  (plan, gaps_before) = (steps(family, january(20)), gap_count(family))
  for step in plan {
    before = declaration.draft(family, january(20)).declared.map(it => it.model)
    family = after_passing(family, [step.retest])
    after = declaration.draft(family, january(20)).declared.map(it => it.model)
    expect after.size == step.supported_after
    expect names(after.filter(model => not before.has(model))) == names(step.completes)
  }

  expect open_builds(family) == 0
  expect gaps_closed(plan) == gaps_before - gap_count(family)
}

test "no retest can be left out" (
  models: List<Sources>,
  sketches: List<ReportSketch>,
  is_coupled: Bool,
) {
  family = sketched(models, sketches, is_coupled)
  retests = propose(family, january(20))
  for skipped in 0..retests.size {
    expect open_builds(after_passing(family, retests[..skipped] + retests[skipped + 1..])) > 0
  }
}
