// The rules of evidence, as definitions for the claims to use. None of this runs, and it's kept
// apart from the code that it judges, so that one slip can't change both.
import time { Date }
import ./family { Build, ComponentId, Family, Model, Report, Test }
import ./spelling

// A part that nobody has entered is neither the same as another nor different from it.
pub spec fn is_same_part(a: Build, b: Build, component: ComponentId) -> Bool {
  opaque
  a.part(component) is not none and a.part(component) == b.part(component)
}

pub spec fn is_other_part(a: Build, b: Build, component: ComponentId) -> Bool {
  opaque
  a.part(component) is not none
    and b.part(component) is not none
    and a.part(component) != b.part(component)
}

// It takes more than another spelling to know that a part isn't the one that failed.
pub spec fn is_surely_other_part(a: Build, b: Build, component: ComponentId) -> Bool {
  opaque
  a.part(component) is some(one)
    and b.part(component) is some(other)
    and spelling.part_key(one) != ""
    and spelling.part_key(other) != ""
    and spelling.part_key(one) != spelling.part_key(other)
}

// Every relevant component is identical. A test with none hasn't been assessed yet, and would
// otherwise let any report cover the whole family.
pub spec fn stands_for(test: Test, tested: Build, build: Build) -> Bool {
  test.relevant.size > 0 and every id in test.relevant { is_same_part(tested, build, id) }
}

// These two hide how spellings are compared from the many proofs that don't depend on it.
pub spec fn part_in(build: Build, component: ComponentId) -> Text? {
  opaque
  build.part(component)
}

pub spec fn part_meant(written: Str) -> Text? {
  opaque
  spelling.known_part(written)
}

// The part is one of those entered, or is unknown as one of them is. An empty field is no part, but
// a model with nothing else is built with an unknown one.
pub spec fn allows(model: Model, component: ComponentId, part: Text?) -> Bool {
  opaque
  entered = model.parts.get(component) else return part is none
  (any one in entered { spelling.plain(one) != "" and part_meant(one) == part })
    or (part is none and every one in entered { spelling.plain(one) == "" })
}

pub spec fn may_have(model: Model, build: Build, component: ComponentId) -> Bool {
  allows(model, component, part_in(build, component))
}

// The factory may make this lamp, as far as the test can tell.
pub spec fn is_build_of(build: Build, model: Model, test: Test) -> Bool {
  every id in test.relevant { may_have(model, build, id) }
}

pub spec fn is_foreign_part(tested: Build, model: Model, component: ComponentId) -> Bool {
  opaque
  tested.part(component) is not none
    and (any source in model.parts.get(component) else [] {
      spelling.known_part(source) is not none
    })
    and not may_have(model, tested, component)
}

// Unlike `stands_for`, this holds of two blanks.
pub spec fn agree_on(components: [ComponentId], a: Build, b: Build) -> Bool {
  every id in components { part_in(a, id) == part_in(b, id) }
}

pub spec fn is_testable(test: Test, build: Build) -> Bool {
  test.relevant.size > 0 and every id in test.relevant { part_in(build, id) is not none }
}

spec fn is_same_standard(tested: Str, required: Str) -> Bool {
  opaque
  spelling.plain(required) != "" and spelling.plain(tested) == spelling.plain(required)
}

pub spec fn is_current(report: Report, test: Test, day: Date) -> Bool {
  not report.is_withdrawn
    and is_same_standard(report.standard, test.standard)
    and report.issued <= day
    and day <= (report.valid_until else day)
}

// A failure never expires, and holds for a build until a relevant part is known to differ.
pub spec fn is_failure_of(report: Report, test: Test, build: Build) -> Bool {
  report.test == test.id
    and report.outcome == :failed
    and not report.is_withdrawn
    and every id in test.relevant { not is_surely_other_part(report.build, build, id) }
}

// The failure is of the pass's own parts, whether or not any model has those now.
pub spec fn overturns(failure: Report, pass: Report, test: Test) -> Bool {
  pass.test == test.id
    and pass.outcome == :passed
    and pass.issued <= failure.issued
    and is_failure_of(failure, test, pass.build)
}

// A current pass on a sample that stands for the build, and later than any failure of that build.
pub spec fn is_evidence(
  family: Family,
  report: Report,
  test: Test,
  build: Build,
  day: Date,
) -> Bool {
  report.test == test.id
    and report.outcome == :passed
    and is_current(report, test, day)
    and stands_for(test, report.build, build)
    and every other in family.reports {
      if is_failure_of(other, test, build) { other.issued < report.issued }
    }
}

// One of the family's own reports, exactly as it was entered.
pub spec fn is_on_file(family: Family, report: Report) -> Bool {
  any filed in family.reports { identical(filed, report) }
}

pub spec fn is_covered(family: Family, test: Test, build: Build, day: Date) -> Bool {
  any report in family.reports { is_evidence(family, report, test, build, day) }
}

// Each combination of the model's parts needs a report. Passes on each part alone aren't enough.
pub spec fn is_model_covered(family: Family, test: Test, model: Model, day: Date) -> Bool {
  opaque
  every build: Build {
    if is_build_of(build, model, test) { is_covered(family, test, build, day) }
  }
}

pub spec fn is_supported(family: Family, model: Model, day: Date) -> Bool {
  family.tests.size > 0
    and every test in family.tests { is_model_covered(family, test, model, day) }
}

// On no day does `after` declare a model that `before` doesn't. Both have them in the same order.
pub spec fn declares_no_more(before: Family, after: Family) -> Bool {
  after.models.size == before.models.size and every day: Date {
    every i, model in after.models {
      if is_supported(after, model, day) { is_supported(before, before.models[i], day) }
    }
  }
}

// And the other way around.
pub spec fn takes_none_off(before: Family, after: Family) -> Bool {
  after.models.size == before.models.size and every day: Date {
    every i, model in after.models {
      if is_supported(before, before.models[i], day) { is_supported(after, model, day) }
    }
  }
}

// No rule can tell apart two builds that agree on a test's components.
pub proof fn agreeing_builds_fare_alike(family: Family, test: Test, a: Build, b: Build, day: Date) {
  require agree_on(test.relevant, a, b)
  claim every report: Report {
    is_evidence(family, report, test, a, day) == is_evidence(family, report, test, b, day)
  }

  claim is_covered(family, test, a, day) == is_covered(family, test, b, day)
}

pub proof fn agreeing_builds_compare_alike(test: Test, a: Build, b: Build) {
  require agree_on(test.relevant, a, b)
  claim every other: Build { stands_for(test, other, a) == stands_for(test, other, b) }
  claim every other: Build { stands_for(test, a, other) == stands_for(test, b, other) }
  claim every report: Report {
    is_failure_of(report, test, a) == is_failure_of(report, test, b)
  }

  claim every model: Model { is_build_of(a, model, test) == is_build_of(b, model, test) }
}

pub proof fn alike_builds_agree(test: Test, a: Build, b: Build) {
  claim stands_for(test, a, b) == (agree_on(test.relevant, a, b) and is_testable(test, a))
  claim stands_for(test, a, b) == stands_for(test, b, a)
}

pub proof fn evidence_is_for_its_own_build(
  family: Family,
  report: Report,
  test: Test,
  build: Build,
  day: Date,
) {
  require is_evidence(family, report, test, build, day)
  claim agree_on(test.relevant, report.build, build)
  claim is_evidence(family, report, test, report.build, day)
}
