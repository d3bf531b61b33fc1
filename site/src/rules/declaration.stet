// Sorts the family's models into those that can be declared and those that are left out.
import time { Date }
import ./coverage
import ./family { Build, ComponentId, Family, Model, Report, Test }
import ./policy
import ./spelling

// One required test of one model, with the report that covers it, if there is one.
pub data Finding { test: Test, report: Report? }

// A model, with a finding for each required test.
pub data Assessment { model: Model, findings: List<Finding> }

pub fn assess(family: Family, model: Model, day: Date) -> Assessment {
  claim identical(result.model, model)
  claim result.findings.size == family.tests.size
  claim every i, finding in result.findings {
    finding.test == family.tests[i]
      and (finding.report is not none)
        == policy.is_covered(family, finding.test, model.sole_parts(), day)
  }

  claim every finding in result.findings {
    if finding.report is some(report) {
      policy.is_on_file(family, report)
        and policy.is_evidence(family, report, finding.test, model.sole_parts(), day)
    }
  }

  findings = family.tests.map(test => {
    Finding { test, report: coverage.evidence(family, test, model.sole_parts(), day) }
  })

  Assessment { model, findings }
}

pub fn lacking_tests(family: Family, model: Model, day: Date) -> List<Test> {
  claim result
    == family.tests.filter(test => not policy.is_covered(family, test, model.sole_parts(), day))

  family.tests.filter(test => not coverage.is_covered(family, test, model.sole_parts(), day))
}

// With no required tests there's no evidence at all, so nothing can be declared.
pub fn is_supported(family: Family, model: Model, day: Date) -> Bool {
  claim result == policy.is_supported(family, model, day)

  not family.tests.is_empty()
    and family.tests.all(test => coverage.is_covered(family, test, model.sole_parts(), day))
}

pub data LeftOut { model: Model, lacks: List<Test> }
pub data Declaration { declared: List<Assessment>, left_out: List<LeftOut> }

pub fn draft(family: Family, day: Date) -> Declaration {
  claim result.declared.map(it => it.model)
    == family.models.filter(model => policy.is_supported(family, model, day))
  claim result.left_out.map(it => it.model)
    == family.models.filter(model => not policy.is_supported(family, model, day))
  claim every entry in result.left_out {
    entry.lacks == family.tests.filter(
      test => not policy.is_covered(family, test, entry.model.sole_parts(), day)
    )
  }

  claim every entry in result.declared { survives_audit(family, entry, day) }
  claim are_the_supported(result.declared, family, day)

  var declared = List<Assessment>(), left_out = List<LeftOut>()
  for model in family.models {
    if is_supported(family, model, day) {
      entry = assess(family, model, day)

      // Without this step, the audit's proof takes a minute.
      prove every finding in entry.findings {
        if finding.report is some(report) {
          not is_objectionable(family, report, finding.test, model, day)
        }
      } by {
        if finding.report is some(report) {
          evidence_is_unobjectionable(family, report, finding.test, model, day)
        }
      }

      declared.push(entry)
    } else {
      left_out.push(LeftOut { model, lacks: lacking_tests(family, model, day) })
    }
  }

  Declaration { declared, left_out }
}

// What the annex is made from: the supported models, each with its evidence in the tests' order.
pub spec fn are_the_supported(declared: [Assessment], family: Family, day: Date) -> Bool {
  identical(
    declared.map(it => it.model),
    family.models.filter(model => policy.is_supported(family, model, day)),
  ) and every entry in declared { has_evidence(entry, family, day) }
}

spec fn has_evidence(entry: Assessment, family: Family, day: Date) -> Bool {
  entry.findings.size == family.tests.size and every i, test in family.tests {
    entry.findings[i].report is some(report)
      and policy.is_on_file(family, report)
      and policy.is_evidence(family, report, test, entry.model.sole_parts(), day)
  }
}

// The harm to rule out is that an auditor opens the file and finds that the signature was false.
// This is written from the auditor's side, and uses nothing from policy.stet.
spec fn survives_audit(family: Family, entry: Assessment, day: Date) -> Bool {
  entry.findings.size == family.tests.size
    and entry.findings.size > 0
    and every i, test in family.tests {
      entry.findings[i].report is some(report)
        and family.reports.has(report)
        and not is_objectionable(family, report, test, entry.model, day)
    }
}

spec fn is_objectionable(
  family: Family,
  cited: Report,
  test: Test,
  model: Model,
  day: Date,
) -> Bool {
  opaque
  cited.test != test.id
    or spelling.plain(cited.standard) == ""
    or spelling.plain(cited.standard) != spelling.plain(test.standard)
    or cited.outcome == :failed
    or cited.is_withdrawn
    or cited.issued > day
    or (cited.valid_until is some(last_day) and last_day < day)
    or (any id in test.relevant {
      as_read(model.sole_parts(), id) == ""
        or as_read(cited.build, id) != as_read(model.sole_parts(), id)
    })
    or (any other in family.reports {
      other.test == test.id
        and other.outcome == :failed
        and not other.is_withdrawn
        and other.issued >= cited.issued
        and every id in test.relevant {
          as_read(other.build, id) == ""
            or spelling.part_key(as_read(other.build, id))
              == spelling.part_key(as_read(model.sole_parts(), id))
        }
    })
}

proof fn evidence_is_unobjectionable(
  family: Family,
  cited: Report,
  test: Test,
  model: Model,
  day: Date,
) {
  require policy.is_evidence(family, cited, test, model.sole_parts(), day)
  claim not is_objectionable(family, cited, test, model, day)
}

// A part as the auditor reads it, who can't tell one kind of space or dash from another. One
// that nobody knew tells the auditor no more than a blank does.
spec fn as_read(build: Build, component: ComponentId) -> Str {
  part = spelling.plain(build.parts.get(component) else "")
  is_unknown = part.equals_no_case_ascii("TBD")
    or part.equals_no_case_ascii("TBC")
    or part.equals_no_case_ascii("TBA")
    or part.equals_no_case_ascii("unknown")
    or spelling.is_just_question_marks(part)
  if is_unknown { "" } else { part }
}
