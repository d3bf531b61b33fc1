// Proposes the fewest retests that would close the gaps.
import time { Date }
import ./coverage { are_alike }
import ./declaration
import ./family { Family, Model, Test }
import ./policy
import ./validity

// `covers` is the models that lack the test now, and for which the sample can stand.
pub data Retest { test: Test, sample: Model, covers: List<Model> }

spec fn needs_retest(family: Family, test: Test, model: Model, day: Date) -> Bool {
  policy.is_testable(test, model) and not policy.is_covered(family, test, model.sole_parts(), day)
}

spec fn has_retest(retests: [Retest], test: Test, model: Model) -> Bool {
  any retest in retests {
    retest.test == test and policy.stands_for(test, retest.sample.sole_parts(), model.sole_parts())
  }
}

// `covers` has each model that lacks the test and shares the sample's relevant parts, and no other.
spec fn lists_its_models(retest: Retest, models: [Model], family: Family, day: Date) -> Bool {
  is_permutation(retest.covers, models.filter(model => {
    not policy.is_covered(family, retest.test, model.sole_parts(), day)
      and policy.stands_for(retest.test, retest.sample.sole_parts(), model.sole_parts())
  }))
}

// Two retests of one test are never on samples that could stand for each other.
spec fn has_no_spare(retests: [Retest]) -> Bool {
  every later in 0..retests.size {
    every earlier in 0..later { not are_twins(retests[earlier], retests[later]) }
  }
}

spec fn are_twins(a: Retest, b: Retest) -> Bool {
  a.test == b.test and policy.stands_for(a.test, a.sample.sole_parts(), b.sample.sole_parts())
}

// No report can cover a model until the test's components and the model's parts have been entered.
pub fn can_be_tested(test: Test, model: Model) -> Bool {
  are_alike(test, model.sole_parts(), model.sole_parts())
}

// Picks the first model of each distinct build. No report can stand for two of those, so there's no
// shorter list.
fn samples_among(models: [Model], test: Test) -> List<Model> {
  claim every sample in result {
    policy.is_testable(test, sample) and any model in models { identical(model, sample) }
  }

  claim every model in models {
    if policy.is_testable(test, model) {
      any sample in result {
        policy.stands_for(test, sample.sole_parts(), model.sole_parts())
      }
    }
  }

  claim every later in 0..result.size {
    every earlier in 0..later {
      not policy.stands_for(test, result[earlier].sole_parts(), result[later].sole_parts())
    }
  }

  var samples = List<Model>()
  for model in models {
    if not can_be_tested(test, model) { continue }
    if not samples.any(sample => are_alike(test, sample.sole_parts(), model.sole_parts())) {
      samples.push(model)
    }
  }

  samples
}

// Where several models could be the sample, the one that comes first in `models` is chosen.
fn retests_of(family: Family, test: Test, models: [Model], day: Date) -> List<Retest> {
  claim every model in models {
    if needs_retest(family, test, model, day) { has_retest(result, test, model) }
  }

  claim every retest in result { needs_retest(family, retest.test, retest.sample, day) }
  claim every retest in result { lists_its_models(retest, models, family, day) }
  claim every retest in result { models.has(retest.sample) }
  claim has_no_spare(result) and every retest in result { retest.test == test }

  lacking = models.filter(model => not coverage.is_covered(family, test, model.sole_parts(), day))

  // The prover can't tell that comparing spellings always returns, but here it has.
  prove identical(
    lacking,
    models.filter(model => not policy.is_covered(family, test, model.sole_parts(), day)),
  )
  samples_among(lacking, test).map(sample => {
    Retest {
      test,
      sample,
      covers: lacking.filter(model => are_alike(test, sample.sole_parts(), model.sole_parts())),
    }
  })
}

pub fn propose(family: Family, day: Date) -> List<Retest> {
  // Each gap that a report could close has a retest.
  claim every test in family.tests {
    every model in family.models {
      if needs_retest(family, test, model, day) { has_retest(result, test, model) }
    }
  }

  // Nobody pays to test a model that's covered already.
  claim every retest in result { needs_retest(family, retest.test, retest.sample, day) }

  // Nor for a test that isn't required, or on a model that isn't in the family.
  claim every retest in result {
    family.tests.has(retest.test) and family.models.has(retest.sample)
  }

  // Each retest stands for just the models on its list, and no two are for the same build.
  claim every retest in result { lists_its_models(retest, family.models, family, day) }
  claim if validity.is_unambiguous(family) { has_no_spare(result) }

  // Choosing the models with the most gaps as samples tends to mean fewer to send to the lab.
  gaps =
    Map.of(family.models, model => (model.id, declaration.lacking_tests(family, model, day).size))
  neediest_first = family.models.sorted_by(model => -Int(gaps.get(model.id) else 0))
  var retests = List<Retest>()
  for at, test in family.tests {
    // The tests that are done have all the retests that they need.
    invariant every done in family.tests[..at] {
      every model in family.models {
        if needs_retest(family, done, model, day) { has_retest(retests, done, model) }
      }
    }

    invariant every retest in retests { family.models.has(retest.sample) }
    invariant every retest in retests { lists_its_models(retest, family.models, family, day) }
    invariant every retest in retests {
      any done in 0..at { retest.test == family.tests[done] }
    }

    // Retests of different tests are never twins, so this holds across tests as it does within one.
    invariant if validity.is_unambiguous(family) { has_no_spare(retests) }

    retests += retests_of(family, test, neediest_first, day)
  }

  // Being twins goes both ways, so sorting can't make any.
  prove every a in retests {
    every b in retests { are_twins(a, b) == are_twins(b, a) }
  }

  // The samples that are nearest to being declared go first, each with its retests together.
  retests.sorted_by(retest => (gaps.get(retest.sample.id) else 0, retest.sample.name[..]))
}

// The harm to rule out is paying for a retest, and finding that a model on its list isn't covered.
pub proof fn a_pass_keeps_the_promise(
  family: Family,
  retest: Retest,
  day: Date,
  later: Family,
  later_day: Date,
) {
  require lists_its_models(retest, family.models, family, day)
  claim every report in later.reports {
    if policy.is_evidence(later, report, retest.test, retest.sample.sole_parts(), later_day) {
      every model in retest.covers {
        policy.is_evidence(later, report, retest.test, model.sole_parts(), later_day)
      }
    }
  }

  // No rule can tell the sample from a model on its list.
  prove every model in retest.covers {
    every id in retest.test.relevant {
      model.sole_parts().part(id) == retest.sample.sole_parts().part(id)
    }
  }
}

// A retest, with the models that could be declared once it and those before it have passed.
pub data Step { retest: Retest, completes: List<Model>, supported_after: Int }

pub fn steps(family: Family, day: Date) -> List<Step> {
  claim identical(result.map(step => step.retest), propose(family, day))

  var gaps = Map.of(
    family.models,
    model => (model.id, Int(declaration.lacking_tests(family, model, day).size)),
  )
  var plan = List<Step>()
  for retest in propose(family, day) {
    for model in retest.covers { gaps.get_or_insert(model.id, 0) -= 1 }
    completes = retest.covers.filter(model => gaps.get(model.id) == 0)
    plan.push(Step { retest, completes, supported_after: gaps.count((_, left) => left == 0) })
  }

  plan
}
