// What a rename has to do, and when it's harmless. None of this runs.
import time { Date }
import ./builds
import ./family { Build, ComponentId, Family, Model, Report, Test }
import ./policy
import ./renaming { Rename }
import ./spelling

pub spec fn renames_the_models(rename: Rename, before: [Model], after: [Model]) -> Bool {
  after.size == before.size
    and every i, model in after { is_renamed_model(rename, before[i], model) }
}

pub spec fn renames_the_reports(rename: Rename, before: [Report], after: [Report]) -> Bool {
  after.size == before.size and every i, report in after {
    identical(report, Report { ..before[i], build: report.build })
      and is_renamed_build(rename, before[i].build, report.build)
  }
}

pub spec fn is_renamed_model(rename: Rename, before: Model, after: Model) -> Bool {
  opaque
  identical(after, Model { ..before, parts: after.parts }) and every id: ComponentId {
    if before.parts.get(id) is some(parts) {
      after.parts.get(id) is some(renamed)
        and renamed.size == parts.size
        and every i, part in parts { renamed[i] == written_after(rename, id, part) }
    } else {
      not after.parts.has(id)
    }
  }
}

pub spec fn is_renamed_build(rename: Rename, before: Build, after: Build) -> Bool {
  opaque
  every id: ComponentId {
    if before.parts.get(id) is some(part) {
      after.parts.get(id) == written_after(rename, id, part)
    } else {
      not after.parts.has(id)
    }
  }
}

// Each identical spelling of the part has the new name, and all else stays letter for letter.
spec fn written_after(rename: Rename, component: ComponentId, written: Text) -> Text {
  is_the_part =
    component == rename.component and policy.part_meant(written) == spelling.plain(rename.part)
  if is_the_part { rename.new_name } else { written }
}

// A pass that was overturned is evidence for no lamp afterward, even one that's entered later.
pub spec fn revives_no_pass(before: Family, after: Family) -> Bool {
  after.reports.size == before.reports.size and every test in before.tests {
    every i, pass in before.reports {
      if any failure in before.reports { policy.overturns(failure, pass, test) } {
        is_never_evidence(after, after.reports[i], test)
      }
    }
  }
}

spec fn is_never_evidence(family: Family, report: Report, test: Test) -> Bool {
  every build: Build {
    every day: Date { not policy.is_evidence(family, report, test, build, day) }
  }
}

// Another part of the component already has the new name.
pub spec fn joins_two_parts(rename: Rename, family: Family) -> Bool {
  opaque
  name = some(spelling.plain(rename.new_name))
  name != spelling.plain(rename.part)
    and ((any model in family.models { policy.allows(model, rename.component, name) })
      or any report in family.reports { policy.part_in(report.build, rename.component) == name })
}

// The failure would stop counting against some model's build.
pub spec fn frees_a_model(rename: Rename, failure: Report, family: Family) -> Bool {
  any model in family.models {
    any test in family.tests { frees(rename, model, failure, test) }
  }
}

// The same for the parts of a pass of its test, which no model need have, and whatever its date or
// its status.
pub spec fn frees_a_pass(rename: Rename, failure: Report, family: Family) -> Bool {
  any pass in family.reports {
    any test in family.tests {
      pass.test == test.id
        and pass.outcome == :passed
        and frees_build(rename, pass.build, failure, test)
    }
  }
}

pub spec fn frees(rename: Rename, model: Model, failure: Report, test: Test) -> Bool {
  opaque
  any build: Build {
    policy.is_build_of(build, model, test) and frees_build(rename, build, failure, test)
  }
}

pub spec fn frees_build(rename: Rename, build: Build, failure: Report, test: Test) -> Bool {
  policy.is_failure_of(failure, test, build) and any id in test.relevant {
    policy.is_surely_other_part(
      renamed_build(rename, failure.build),
      renamed_build(rename, build),
      id,
    )
  }
}

pub spec fn renamed_build(rename: Rename, build: Build) -> Build {
  opaque

  claim is_renamed_build(rename, build, result)

  written = build.parts.get(rename.component) else return build
  if policy.part_meant(written) != spelling.plain(rename.part) { return build }
  overwritten(build, rename)
}

// A spec function can't edit a Map.
fn overwritten(take build: Build, rename: Rename) -> Build {
  if edit build.parts.get(rename.component) is some(written) { written = rename.new_name }
  build
}

spec fn part_after(rename: Rename, component: ComponentId, part: Text?) -> Text? {
  opaque
  is_the_part = component == rename.component and part == spelling.plain(rename.part)
  if is_the_part { policy.part_meant(rename.new_name) } else { part }
}

spec fn follows(rename: Rename, before: Build, after: Build) -> Bool {
  every id: ComponentId {
    policy.part_in(after, id) == part_after(rename, id, policy.part_in(before, id))
  }
}

proof fn parts_follow(rename: Rename, before: Build, after: Build) {
  require is_renamed_build(rename, before, after)
  claim follows(rename, before, after)

  prove every id: ComponentId {
    policy.part_in(after, id) == part_after(rename, id, policy.part_in(before, id))
  } by {
    part_follows(rename, before, after, id)
  }
}

proof fn part_follows(rename: Rename, before: Build, after: Build, id: ComponentId) {
  require is_renamed_build(rename, before, after)
  claim policy.part_in(after, id) == part_after(rename, id, policy.part_in(before, id))

  prove policy.part_in(before, id) == policy.part_meant(before.parts.get(id) else "")
  prove policy.part_in(after, id) == policy.part_meant(after.parts.get(id) else "")
}

// However the renamed builds are made, they tell whether the failure still counts.
pub proof fn renamed_builds_decide(
  rename: Rename,
  failure: Report,
  test: Test,
  build: Build,
  new_failure: Report,
  new_build: Build,
) {
  require identical(new_failure, Report { ..failure, build: new_failure.build })
  require is_renamed_build(rename, failure.build, new_failure.build)
  require is_renamed_build(rename, build, new_build)
  claim frees_build(rename, build, failure, test)
    == (policy.is_failure_of(failure, test, build)
      and not policy.is_failure_of(new_failure, test, new_build))

  parts_follow(rename, failure.build, new_failure.build)
  agreeing_builds_differ_alike(
    test,
    new_failure.build,
    renamed_build(rename, failure.build),
    new_build,
    renamed_build(rename, build),
  )
}

proof fn agreeing_builds_differ_alike(
  test: Test,
  a: Build,
  like_a: Build,
  b: Build,
  like_b: Build,
) {
  require policy.agree_on(test.relevant, a, like_a) and policy.agree_on(test.relevant, b, like_b)
  claim every id in test.relevant {
    policy.is_surely_other_part(a, b, id) == policy.is_surely_other_part(like_a, like_b, id)
  }
}

pub proof fn listed_builds_decide(
  listed: [Build],
  rename: Rename,
  model: Model,
  failure: Report,
  test: Test,
) {
  require builds.are_all(listed, model, test.relevant)
  claim frees(rename, model, failure, test)
    == any build in listed { frees_build(rename, build, failure, test) }

  prove every build in listed {
    every other: Build {
      if policy.agree_on(test.relevant, build, other) {
        frees_build(rename, build, failure, test) == frees_build(rename, other, failure, test)
      }
    }
  } by {
    policy.agreeing_builds_compare_alike(test, build, other)
    parts_follow(rename, build, renamed_build(rename, build))
    tested = renamed_build(rename, failure.build)
    agreeing_builds_differ_alike(
      test,
      tested,
      tested,
      renamed_build(rename, build),
      renamed_build(rename, other),
    )
  }
}

// `after` is what the rename makes of `before`.
pub spec fn is_renamed(rename: Rename, before: Family, after: Family) -> Bool {
  policy.part_meant(rename.new_name) is not none
    and identical(after.tests, before.tests)
    and renames_the_models(rename, before.models, after.models)
    and renames_the_reports(rename, before.reports, after.reports)
}

// A rename that joins two parts, or frees a model or a pass from a failure, is refused.
pub spec fn joins_or_frees(rename: Rename, family: Family) -> Bool {
  joins_two_parts(rename, family) or any failure in family.reports {
    frees_a_model(rename, failure, family) or frees_a_pass(rename, failure, family)
  }
}

// Each failure still counts against the parts of the pass that it overturned, and a pass can be
// evidence only for its own parts.
pub proof fn passes_stay_overturned(rename: Rename, before: Family, after: Family) {
  require is_renamed(rename, before, after) and not joins_or_frees(rename, before)
  claim revives_no_pass(before, after)

  prove every test in before.tests {
    every i, pass in before.reports {
      every k, failure in before.reports {
        if policy.overturns(failure, pass, test) {
          policy.overturns(after.reports[k], after.reports[i], test)
            and is_never_evidence(after, after.reports[i], test)
        }
      }
    }
  } by {
    renamed_builds_decide(
      rename,
      failure,
      test,
      pass.build,
      after.reports[k],
      after.reports[i].build,
    )
  }
}

// The harm to rule out is a model that's declared on a new name alone, with no new evidence.
pub proof fn adds_no_model(rename: Rename, before: Family, after: Family, at: Int, day: Date) {
  require is_renamed(rename, before, after) and not joins_or_frees(rename, before)
  require 0 <= at < before.models.size
  claim if policy.is_supported(after, after.models[at], day) {
    policy.is_supported(before, before.models[at], day)
  }

  prove every test in before.tests {
    every build: Build {
      if policy.is_model_covered(after, test, after.models[at], day)
          and policy.is_build_of(build, before.models[at], test) {
        policy.is_covered(before, test, build, day)
      }
    }
  } by {
    new_build = renamed_build(rename, build)
    parts_follow(rename, build, new_build)
    prove every id in test.relevant { policy.may_have(after.models[at], new_build, id) } by {
      part_is_still_allowed(
        rename,
        before.models[at],
        after.models[at],
        id,
        policy.part_in(build, id),
      )
    }

    prove every report in before.reports { not frees(rename, before.models[at], report, test) }

    was_covered(rename, before, after, test, build, new_build, day)
  }
}

proof fn part_is_still_allowed(
  rename: Rename,
  before: Model,
  after: Model,
  id: ComponentId,
  part: Text?,
) {
  require is_renamed_model(rename, before, after) and policy.allows(before, id, part)
  require policy.part_meant(rename.new_name) is not none
  claim policy.allows(after, id, part_after(rename, id, part))

  unfold is_renamed_model(rename, before, after)
  unfold policy.allows(before, id, part)
  unfold policy.allows(after, id, part_after(rename, id, part))
}

spec fn stay_distinct(rename: Rename, a: Build, b: Build, id: ComponentId) -> Bool {
  policy.part_in(a, id) == policy.part_in(b, id)
    or part_after(rename, id, policy.part_in(a, id))
      != part_after(rename, id, policy.part_in(b, id))
}

proof fn was_covered(
  rename: Rename,
  before: Family,
  after: Family,
  test: Test,
  build: Build,
  new_build: Build,
  day: Date,
) {
  require renames_the_reports(rename, before.reports, after.reports)
  require is_renamed_build(rename, build, new_build)
    and policy.is_covered(after, test, new_build, day)
  require every report in before.reports {
    not frees_build(rename, build, report, test)
      and every id in test.relevant { stay_distinct(rename, report.build, build, id) }
  }

  claim policy.is_covered(before, test, build, day)

  parts_follow(rename, build, new_build)

  // No pass reaches further than it did.
  prove every i, report in after.reports {
    if policy.stands_for(test, report.build, new_build) {
      policy.stands_for(test, before.reports[i].build, build)
    }
  } by {
    parts_follow(rename, before.reports[i].build, report.build)
    policy.alike_builds_agree(test, before.reports[i].build, build)
  }

  // Each failure still counts.
  prove every i, report in after.reports {
    if policy.is_failure_of(before.reports[i], test, build) {
      policy.is_failure_of(report, test, new_build)
    }
  } by {
    renamed_builds_decide(rename, before.reports[i], test, build, report, new_build)
  }
}
