// Why removing a component, adding a second source and renaming a part each add no model to the
// declaration. None of this runs.
import time { Date }
import ./change_policy {
  is_second_sourced, keeps_the_record, updates_the_models, updates_the_tests,
}
import ./family { Build, ComponentId, Family, Model, Test }
import ./policy
import ./rename_policy
import ./renaming { Rename }

pub proof fn removal_declares_no_more(id: ComponentId, before: Family, after: Family) {
  require keeps_the_record(:remove_component(id), before.reports, after.reports)
  require updates_the_models(:remove_component(id), before.models, after.models)
  require updates_the_tests(:remove_component(id), before.tests, after.tests)
  claim policy.declares_no_more(before, after)

  prove every day: Date {
    every i, model in after.models {
      every test in after.tests {
        if policy.is_model_covered(after, test, model, day) {
          policy.is_model_covered(before, test, before.models[i], day)
        }
      }
    }
  } by {
    prove every build: Build {
      if policy.is_covered(after, test, build, day) { policy.is_covered(before, test, build, day) }
    } by {
      was_covered_before(id, before, after, build, test, day)
    }
  }
}

// The test never looked at the component, so each report says for it just what it said before.
proof fn was_covered_before(
  id: ComponentId,
  before: Family,
  after: Family,
  build: Build,
  test: Test,
  day: Date,
) {
  require keeps_the_record(:remove_component(id), before.reports, after.reports)
  require not test.relevant.has(id)
  claim if policy.is_covered(after, test, build, day) {
    policy.is_covered(before, test, build, day)
  }

  prove every i, report in after.reports {
    policy.stands_for(test, report.build, build)
      == policy.stands_for(test, before.reports[i].build, build)
  }

  prove every i, report in after.reports {
    policy.is_failure_of(report, test, build)
      == policy.is_failure_of(before.reports[i], test, build)
  }
}

// The model may still be built with each part that it had, and perhaps with more. A component that
// had no part still has none, since that would be a first source.
spec fn keeps_its_parts(earlier: Model, model: Model) -> Bool {
  every id: ComponentId {
    every part: Text? {
      if policy.allows(earlier, id, part) { policy.allows(model, id, part) }
    }
  }
}

// This goes for any way of giving a model second sources, including its form and a paste.
pub proof fn second_sources_declare_no_more(
  before: Family,
  after: Family,
  earlier: Model,
  model: Model,
  day: Date,
) {
  require identical(after.tests, before.tests) and identical(after.reports, before.reports)
  require keeps_its_parts(earlier, model)
  claim if policy.is_supported(after, model, day) { policy.is_supported(before, earlier, day) }
}

pub proof fn sourcing_declares_no_more(
  id: ComponentId,
  beside: Text,
  added: Text,
  before: Family,
  after: Family,
) {
  require identical(after.tests, before.tests) and identical(after.reports, before.reports)
  require updates_the_models(:add_source(id, beside, added), before.models, after.models)
  claim policy.declares_no_more(before, after)

  prove every day: Date {
    every i, model in after.models {
      if policy.is_supported(after, model, day) {
        policy.is_supported(before, before.models[i], day)
      }
    }
  } by {
    // A second source takes none of the model's parts away.
    sourcing_keeps_its_parts(id, beside, added, before.models[i], model)

    // So each build that the model had still needs its report.
    second_sources_declare_no_more(before, after, before.models[i], model, day)
  }
}

proof fn sourcing_keeps_its_parts(
  id: ComponentId,
  beside: Text,
  added: Text,
  earlier: Model,
  model: Model,
) {
  require is_second_sourced(id, beside, added, earlier, model)
  claim keeps_its_parts(earlier, model)
}

pub proof fn renaming_declares_no_more(rename: Rename, before: Family, after: Family) {
  require rename_policy.is_renamed(rename, before, after)
  require not rename_policy.joins_or_frees(rename, before)
  claim policy.declares_no_more(before, after)

  prove every day: Date {
    every i, model in after.models {
      if policy.is_supported(after, model, day) {
        policy.is_supported(before, before.models[i], day)
      }
    }
  } by {
    rename_policy.adds_no_model(rename, before, after, i, day)
  }
}
