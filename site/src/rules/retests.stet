// Proposes the fewest retests that would close the gaps.
import time { Date }
import ./builds
import ./coverage { are_alike }
import ./declaration
import ./family { Build, Family, Model, ModelId, Test, TestId }
import ./policy
import ./validity

// `build` is the parts to fit to the sample, and `covers` is the models that lack that build now.
pub data Retest { test: Test, sample: Model, build: Build, covers: List<Model> }

spec fn needs_retest(family: Family, test: Test, model: Model, build: Build, day: Date) -> Bool {
  policy.is_build_of(build, model, test)
    and policy.is_testable(test, build)
    and not policy.is_covered(family, test, build, day)
}

// There's a retest for each of the model's missing builds that a report could cover.
spec fn has_retests(
  retests: [Retest],
  family: Family,
  test: Test,
  model: Model,
  day: Date,
) -> Bool {
  every build: Build {
    if needs_retest(family, test, model, build, day) { has_retest(retests, test, build) }
  }
}

spec fn has_retest(retests: [Retest], test: Test, build: Build) -> Bool {
  any retest in retests {
    retest.test == test and policy.stands_for(test, retest.build, build)
  }
}

// `covers` has each model that may be built with the retest's parts, and no other.
spec fn lists_its_models(retest: Retest, models: [Model]) -> Bool {
  is_permutation(
    retest.covers,
    models.filter(model => policy.is_build_of(retest.build, model, retest.test)),
  )
}

// Two retests of one test are never on samples that could stand for each other.
spec fn has_no_spare(retests: [Retest]) -> Bool {
  every later in 0..retests.size {
    every earlier in 0..later { not are_twins(retests[earlier], retests[later]) }
  }
}

spec fn are_twins(a: Retest, b: Retest) -> Bool {
  a.test == b.test and policy.stands_for(a.test, a.build, b.build)
}

// There's one for each distinct build. No report can stand for two of those, so there's no shorter
// list. Where several models could be the sample, the one that comes first in `models` is chosen.
fn retests_of(family: Family, test: Test, models: [Model], day: Date) -> List<Retest> {
  claim every model in models { has_retests(result, family, test, model, day) }
  claim every retest in result { needs_retest(family, test, retest.sample, retest.build, day) }
  claim every retest in result { lists_its_models(retest, models) }
  claim every retest in result { models.has(retest.sample) }
  claim has_no_spare(result) and every retest in result { retest.test == test }

  var retests = List<Retest>()
  for sample in models {
    missing = declaration.missing_builds(family, test, sample, day)
    for next, build in missing {
      invariant every retest in retests { is_warranted(retest, family, test, models, day) }

      // A build that already has a retest gets no second one.
      invariant has_no_spare(retests)
      invariant every done in missing[..next] {
        if policy.is_testable(test, done) { has_retest(retests, test, done) }
      }

      if not builds.can_be_tested(test, build) { continue }
      if retests.any(retest => are_alike(test, retest.build, build)) { continue }
      retests.push(retest_on(sample, build, test, models))
    }

    prove every build in missing {
      every other: Build {
        if policy.agree_on(test.relevant, build, other) and policy.is_testable(test, other) {
          has_retest(retests, test, other)
        }
      }
    } by {
      policy.agreeing_builds_compare_alike(test, build, other)
    }
  }

  retests
}

spec fn is_warranted(
  retest: Retest,
  family: Family,
  test: Test,
  models: [Model],
  day: Date,
) -> Bool {
  identical(retest.test, test)
    and needs_retest(family, test, retest.sample, retest.build, day)
    and lists_its_models(retest, models)
    and models.has(retest.sample)
}

fn retest_on(sample: Model, build: Build, test: Test, models: [Model]) -> Retest {
  claim identical(result, Retest { test, sample, build, covers: result.covers })
  claim lists_its_models(result, models)

  Retest {
    test,
    sample,
    build,
    covers: models.filter(model => builds.is_one_of(build, model, test)),
  }
}

pub fn propose(family: Family, day: Date) -> List<Retest> {
  // Each missing build that a report could cover has a retest.
  claim every test in family.tests {
    every model in family.models { has_retests(result, family, test, model, day) }
  }

  // Nobody pays to test a build that's covered already, or parts that the sample never has.
  claim every retest in result {
    needs_retest(family, retest.test, retest.sample, retest.build, day)
  }

  // Nor for a test that isn't required, or on a model that isn't in the family.
  claim every retest in result {
    family.tests.has(retest.test) and family.models.has(retest.sample)
  }

  // Each retest stands for just the models on its list, and no two are for the same build.
  claim every retest in result { lists_its_models(retest, family.models) }
  claim if validity.is_unambiguous(family) { has_no_spare(result) }

  // Choosing the models with the most gaps as samples tends to mean fewer to send to the lab.
  gaps =
    Map.of(family.models, model => (model.id, declaration.lacking_tests(family, model, day).size))
  neediest_first = family.models.sorted_by(model => -Int(gaps.get(model.id) else 0))
  var retests = List<Retest>()
  for at, test in family.tests {
    // The tests that are done have all the retests that they need.
    invariant every done in family.tests[..at] {
      every model in family.models { has_retests(retests, family, done, model, day) }
    }

    invariant every retest in retests { lists_its_models(retest, family.models) }
    invariant every retest in retests {
      any done in 0..at { retest.test == family.tests[done] }
    }

    // Retests of different tests are never twins, so this holds across tests as it does within one.
    invariant if validity.is_unambiguous(family) { has_no_spare(retests) }

    retests += retests_of(family, test, neediest_first, day)
  }

  // Being twins goes both ways, so sorting can't make any.
  prove every a in retests {
    every b in retests { are_twins(a, b) == are_twins(b, a) }
  }

  // The samples that are nearest to being declared go first, each with its retests together.
  retests.sorted_by(retest => (gaps.get(retest.sample.id) else 0, retest.sample.name[..]))
}

// The harm to rule out is paying for a retest, and finding that a model on its list gains nothing.
pub proof fn a_pass_keeps_the_promise(
  family: Family,
  retest: Retest,
  later: Family,
  later_day: Date,
) {
  require lists_its_models(retest, family.models)
  claim every model in retest.covers { policy.is_build_of(retest.build, model, retest.test) }
  claim every report in later.reports {
    every build: Build {
      if policy.stands_for(retest.test, retest.build, build)
          and policy.is_evidence(later, report, retest.test, retest.build, later_day) {
        policy.is_evidence(later, report, retest.test, build, later_day)
      }
    }
  }
}

// A retest, with the models that could be declared once it and those before it have passed.
pub data Step { retest: Retest, completes: List<Model>, supported_after: Int }

pub fn steps(family: Family, day: Date) -> List<Step> {
  claim identical(result.map(step => step.retest), propose(family, day))

  var missing = Map.of(family.models, model => {
    (
      model.id,
      Int(family.tests.sum(test => declaration.missing_builds(family, test, model, day).size)),
    )
  })

  var plan = List<Step>()
  for retest in propose(family, day) {
    for model in retest.covers { missing.get_or_insert(model.id, 0) -= 1 }
    completes = retest.covers.filter(model => missing.get(model.id) == 0)
    plan.push(Step { retest, completes, supported_after: missing.count((_, left) => left == 0) })
  }

  plan
}

// A gap is one model in one test. It stays open if one of its builds can't be tested yet.
pub fn gaps_closed(plan: [Step]) -> Int {
  var seen = Set<(TestId, ModelId)>(), closed = 0
  for step in plan {
    test = step.retest.test
    for model in step.retest.covers {
      if not seen.add((test.id, model.id)) { continue }
      if builds.of(model, test).all(build => builds.can_be_tested(test, build)) { closed += 1 }
    }
  }

  closed
}
