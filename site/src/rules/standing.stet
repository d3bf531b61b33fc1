// What each report is worth to the family as a whole.
import time { Date }
import ./coverage
import ./family { Component, Family, Model, Report }
import ./gaps
import ./policy

pub data Standing { status: Text, covers: List<Model> }

pub fn of(family: Family, report: Report, day: Date) -> Standing {
  claim any tested in family.tests {
    tested.id == report.test
      and result.covers == family.models.filter(
        model => policy.is_evidence(family, report, tested, model.sole_parts(), day)
      )
  }

  test = family.test(report.test) else panic("a valid family has each report's test")
  covers =
    family.models.filter(model => coverage.supports(family, report, test, model.sole_parts(), day))
  status = if report.outcome == :failed and not report.is_withdrawn {
    "Failed"
  } else if coverage.lapse(report, test, day) is some(lapse) {
    gaps.lapse_words(lapse)
  } else if covers.is_empty() {
    "Covers no model"
  } else {
    "Current"
  }

  Standing { status, covers }
}

// The components that affect the report's test, and have changed in its model since.
pub fn changed_since(family: Family, report: Report) -> List<Component> {
  test = family.test(report.test) else panic("a valid family has each report's test")
  model = family.model_named(report.sample) else return []
  family.components.filter(
    it => test.relevant.has(it.id)
      and coverage.link(report.build, model.sole_parts(), it.id) == :different
  )
}
