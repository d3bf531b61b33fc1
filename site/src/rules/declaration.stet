// Sorts the family's models into those that can be declared and those that are left out.
import time { Date }
import ./builds
import ./coverage
import ./family { Build, ComponentId, Family, Model, Report, Test }
import ./policy
import ./spelling

// One build, with the report that covers it, if there is one.
pub data Cover { build: Build, report: Report? }

// One required test of one model, with each of the model's builds for it.
pub data Finding { test: Test, covers: List<Cover> }

// A model, with a finding for each required test.
pub data Assessment { model: Model, findings: List<Finding> }

pub fn finding(family: Family, test: Test, model: Model, day: Date) -> Finding {
  claim identical(result.test, test) and is_accurate(result, family, model, day)

  covers = builds.of(model, test).map(build => {
    Cover { build, report: coverage.evidence(family, test, build, day) }
  })

  Finding { test, covers }
}

pub spec fn is_accurate(found: Finding, family: Family, model: Model, day: Date) -> Bool {
  builds.are_all(found.covers.map(cover => cover.build), model, found.test.relevant)
    and every cover in found.covers {
      if cover.report is some(report) {
        policy.is_on_file(family, report)
          and policy.is_evidence(family, report, found.test, cover.build, day)
      } else {
        not policy.is_covered(family, found.test, cover.build, day)
      }
    }
}

pub fn assess(family: Family, model: Model, day: Date) -> Assessment {
  claim identical(result.model, model)
  claim result.findings.size == family.tests.size
  claim every i, found in result.findings {
    identical(found.test, family.tests[i]) and is_accurate(found, family, model, day)
  }

  Assessment { model, findings: family.tests.map(test => finding(family, test, model, day)) }
}

pub fn lacking_tests(family: Family, model: Model, day: Date) -> List<Test> {
  claim result == family.tests.filter(test => not policy.is_model_covered(family, test, model, day))

  family.tests.filter(test => not coverage.is_model_covered(family, test, model, day))
}

pub fn missing_builds(family: Family, test: Test, model: Model, day: Date) -> List<Build> {
  claim every build in result {
    policy.is_build_of(build, model, test) and not policy.is_covered(family, test, build, day)
  }

  claim every possible: Build {
    if policy.is_build_of(possible, model, test)
        and not policy.is_covered(family, test, possible, day) {
      any build in result { policy.agree_on(test.relevant, build, possible) }
    }
  }

  listed = builds.of(model, test)
  prove every build in listed {
    every other: Build {
      if policy.agree_on(test.relevant, build, other) {
        policy.is_covered(family, test, build, day) == policy.is_covered(family, test, other, day)
      }
    }
  } by {
    policy.agreeing_builds_fare_alike(family, test, build, other, day)
  }

  listed.filter(build => not coverage.is_covered(family, test, build, day))
}

// With no required tests there's no evidence at all, so nothing can be declared.
pub fn is_supported(family: Family, model: Model, day: Date) -> Bool {
  claim result == policy.is_supported(family, model, day)

  not family.tests.is_empty()
    and family.tests.all(test => coverage.is_model_covered(family, test, model, day))
}

pub data LeftOut { model: Model, lacks: List<Test> }
pub data Declaration { declared: List<Assessment>, left_out: List<LeftOut> }

pub fn draft(family: Family, day: Date) -> Declaration {
  claim result.declared.map(it => it.model)
    == family.models.filter(model => policy.is_supported(family, model, day))
  claim result.left_out.map(it => it.model)
    == family.models.filter(model => not policy.is_supported(family, model, day))
  claim every entry in result.left_out {
    entry.lacks
      == family.tests.filter(test => not policy.is_model_covered(family, test, entry.model, day))
  }

  claim every entry in result.declared { survives_audit(family, entry, day) }
  claim are_the_supported(result.declared, family, day)

  var declared = List<Assessment>(), left_out = List<LeftOut>()
  for model in family.models {
    if is_supported(family, model, day) {
      entry = assess(family, model, day)
      proof support_is_evidenced(entry, family, day)
      proof evidence_survives_audit(entry, family, day)
      declared.push(entry)
    } else {
      left_out.push(LeftOut { model, lacks: lacking_tests(family, model, day) })
    }
  }

  Declaration { declared, left_out }
}

// What the annex is made from: the supported models, each with its evidence in the tests' order.
pub spec fn are_the_supported(declared: [Assessment], family: Family, day: Date) -> Bool {
  identical(
    declared.map(it => it.model),
    family.models.filter(model => policy.is_supported(family, model, day)),
  ) and every entry in declared { has_evidence(entry, family, day) }
}

pub spec fn has_evidence(entry: Assessment, family: Family, day: Date) -> Bool {
  opaque
  entry.findings.size == family.tests.size and every i, found in entry.findings {
    identical(found.test, family.tests[i])
      and is_accurate(found, family, entry.model, day)
      and every cover in found.covers { cover.report is not none }
  }
}

proof fn support_is_evidenced(entry: Assessment, family: Family, day: Date) {
  require policy.is_supported(family, entry.model, day) and entry.findings.size == family.tests.size
  require every i, found in entry.findings {
    identical(found.test, family.tests[i]) and is_accurate(found, family, entry.model, day)
  }

  claim has_evidence(entry, family, day)
}

// The harm to rule out is that an auditor opens the file and finds that the signature was false.
// This is written from the auditor's side, and uses nothing from policy.stet or builds.stet.
spec fn survives_audit(family: Family, entry: Assessment, day: Date) -> Bool {
  opaque
  entry.findings.size == family.tests.size
    and entry.findings.size > 0
    and every i, test in family.tests {
      answers_for(entry.findings[i].covers, family, test, entry.model, day)
    }
}

// Each report that's cited is sound for some lamp of the model, and whichever lamp the auditor
// takes off the shelf, one of them is sound for it.
spec fn answers_for(covers: [Cover], family: Family, test: Test, model: Model, day: Date) -> Bool {
  (every cover in covers {
    has_its_parts(cover.build, model, test) and is_sound(cover, cover.build, family, test, day)
  })
    and every lamp: Build {
      if may_be_shipped(lamp, model, test) {
        any cover in covers { is_sound(cover, lamp, family, test, day) }
      }
    }
}

spec fn is_sound(cover: Cover, lamp: Build, family: Family, test: Test, day: Date) -> Bool {
  cover.report is some(report)
    and family.reports.has(report)
    and not is_objectionable(family, report, test, lamp, day)
}

spec fn may_be_shipped(lamp: Build, model: Model, test: Test) -> Bool {
  every id in test.relevant { is_as_entered(lamp, model, id) }
}

// The lamp's part is taken letter for letter from the model's. It has none only if the model
// hasn't.
spec fn is_as_entered(lamp: Build, model: Model, component: ComponentId) -> Bool {
  entered = model.parts.get(component) else return not lamp.parts.has(component)
  part = lamp.parts.get(component) else return every one in entered { spelling.plain(one) == "" }
  entered.has(part) and spelling.plain(part) != ""
}

spec fn has_its_parts(lamp: Build, model: Model, test: Test) -> Bool {
  every id in test.relevant { reads_as_entered(lamp, model, id) }
}

spec fn reads_as_entered(lamp: Build, model: Model, component: ComponentId) -> Bool {
  model.parts.get(component) is some(entered)
    and any part in entered { spelling.plain(part) == as_read(lamp, component) }
}

spec fn is_objectionable(
  family: Family,
  cited: Report,
  test: Test,
  lamp: Build,
  day: Date,
) -> Bool {
  opaque
  cited.test != test.id
    or spelling.plain(cited.standard) == ""
    or spelling.plain(cited.standard) != spelling.plain(test.standard)
    or cited.outcome == :failed
    or cited.is_withdrawn
    or cited.issued > day
    or (cited.valid_until is some(last_day) and last_day < day)
    or (any id in test.relevant {
      as_read(lamp, id) == "" or as_read(cited.build, id) != as_read(lamp, id)
    })
    or (any other in family.reports {
      other.test == test.id
        and other.outcome == :failed
        and not other.is_withdrawn
        and other.issued >= cited.issued
        and every id in test.relevant {
          as_read(other.build, id) == ""
            or spelling.part_key(as_read(other.build, id)) == spelling.part_key(as_read(lamp, id))
        }
    })
}

proof fn evidence_survives_audit(entry: Assessment, family: Family, day: Date) {
  require has_evidence(entry, family, day) and family.tests.size > 0
  claim survives_audit(family, entry, day)

  unfold has_evidence(entry, family, day)
  prove every i, test in family.tests {
    answers_for(entry.findings[i].covers, family, test, entry.model, day)
  } by {
    covers_answer(entry.findings[i], family, entry.model, day)
  }
}

proof fn covers_answer(found: Finding, family: Family, model: Model, day: Date) {
  require is_accurate(found, family, model, day)
  require every cover in found.covers { cover.report is not none }
  claim answers_for(found.covers, family, found.test, model, day)

  test = found.test
  prove every lamp: Build {
    if may_be_shipped(lamp, model, test) { policy.is_build_of(lamp, model, test) }
  } by {
    prove every id in test.relevant { policy.may_have(model, lamp, id) } by {
      shipped_part_is_allowed(lamp, model, id)
    }
  }

  prove every cover in found.covers {
    every lamp: Build {
      if policy.agree_on(test.relevant, cover.build, lamp) {
        is_sound(cover, lamp, family, test, day)
      }
    }
  } by {
    if cover.report is some(report) { evidence_is_unobjectionable(family, report, test, lamp, day) }
  }

  prove every cover in found.covers { has_its_parts(cover.build, model, test) } by {
    if cover.report is some(report) {
      prove every id in test.relevant { reads_as_entered(cover.build, model, id) } by {
        tested_part_was_entered(report.build, cover.build, model, id)
      }
    }
  }
}

proof fn shipped_part_is_allowed(lamp: Build, model: Model, component: ComponentId) {
  require is_as_entered(lamp, model, component)
  claim policy.may_have(model, lamp, component)

  prove policy.part_in(lamp, component) == policy.part_meant(lamp.parts.get(component) else "")
}

proof fn tested_part_was_entered(
  tested: Build,
  build: Build,
  model: Model,
  component: ComponentId,
) {
  require policy.is_same_part(tested, build, component) and policy.may_have(model, build, component)
  claim reads_as_entered(build, model, component)

  prove build.part(component) is some(part) and as_read(build, component) == part

  unfold policy.allows(model, component, policy.part_in(build, component))
}

proof fn evidence_is_unobjectionable(
  family: Family,
  cited: Report,
  test: Test,
  lamp: Build,
  day: Date,
) {
  require policy.is_evidence(family, cited, test, lamp, day)
  claim not is_objectionable(family, cited, test, lamp, day)
}

// A part as the auditor reads it, who can't tell one kind of space or dash from another. One
// that nobody knew tells the auditor no more than a blank does.
spec fn as_read(build: Build, component: ComponentId) -> Str {
  part = spelling.plain(build.parts.get(component) else "")
  is_unknown = part.equals_no_case_ascii("TBD")
    or part.equals_no_case_ascii("TBC")
    or part.equals_no_case_ascii("TBA")
    or part.equals_no_case_ascii("unknown")
    or spelling.is_just_question_marks(part)
  if is_unknown { "" } else { part }
}
