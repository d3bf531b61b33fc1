// What each report is worth to the family as a whole.
import time { Date }
import ./builds
import ./coverage
import ./family { Build, Component, Family, Model, Report, Test }
import ./gaps
import ./policy

// `in_part` is those of `covers` that also have a build which the report doesn't cover.
pub data Standing { status: Text, covers: List<Model>, in_part: List<Model> }

spec fn has_build(
  family: Family,
  report: Report,
  test: Test,
  model: Model,
  day: Date,
  is_covered: Bool,
) -> Bool {
  opaque
  any build: Build {
    policy.is_build_of(build, model, test)
      and policy.is_evidence(family, report, test, build, day) == is_covered
  }
}

pub fn of(family: Family, report: Report, day: Date) -> Standing {
  claim any tested in family.tests {
    tested.id == report.test
      and result.covers
        == family.models.filter(it => has_build(family, report, tested, it, day, true))
      and result.in_part
        == result.covers.filter(it => has_build(family, report, tested, it, day, false))
  }

  test = family.test(report.test) else panic("a valid family has each report's test")

  covers = covered_by(family, report, test, day)
  in_part = covers.filter(model => has_other_build(family, report, test, model, day))
  status = if report.outcome == :failed and not report.is_withdrawn {
    "Failed"
  } else if coverage.lapse(report, test, day) is some(lapse) {
    gaps.lapse_words(lapse)
  } else if covers.is_empty() {
    "Covers no model"
  } else {
    "Current"
  }

  Standing { status, covers, in_part }
}

// A report can cover only the build that was tested.
fn covered_by(family: Family, report: Report, test: Test, day: Date) -> List<Model> {
  claim identical(
    result,
    family.models.filter(it => has_build(family, report, test, it, day, true)),
  )

  prove every model in family.models {
    has_build(family, report, test, model, day, true)
      == (policy.is_evidence(family, report, test, report.build, day)
        and policy.is_build_of(report.build, model, test))
  }

  is_sound = coverage.supports(family, report, test, report.build, day)
  family.models.filter(model => is_sound and builds.is_one_of(report.build, model, test))
}

fn has_other_build(family: Family, report: Report, test: Test, model: Model, day: Date) -> Bool {
  claim result == has_build(family, report, test, model, day, false)

  listed = builds.of(model, test)
  prove every build in listed {
    every other: Build {
      if policy.agree_on(test.relevant, build, other) {
        policy.is_evidence(family, report, test, build, day)
          == policy.is_evidence(family, report, test, other, day)
      }
    }
  } by {
    policy.agreeing_builds_fare_alike(family, test, build, other, day)
  }

  listed.any(build => not coverage.supports(family, report, test, build, day))
}

// The components that affect the report's test, and whose part is no longer one of its model's.
pub fn changed_since(family: Family, report: Report) -> List<Component> {
  test = family.test(report.test) else panic("a valid family has each report's test")
  model = family.model_named(report.sample) else return []
  family.components.filter(
    it => test.relevant.has(it.id) and coverage.is_foreign(report.build, model, it.id)
  )
}
