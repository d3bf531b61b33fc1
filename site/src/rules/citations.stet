// The declaration's annex, which lists each report once, with the models that rest on it.
import time { Date }
import ./declaration { Assessment }
import ./family { Build, Family, Model, Report, Test }
import ./gaps
import ./policy
import ./validity

pub data Citation { test: Test, report: Report, models: List<Text> }

// These claims are about the annex as it's signed, so they know a model by its printed name alone.
pub fn of(family: Family, declared: [Assessment], day: Date) -> List<Citation> {
  spec is_ready = is_from_draft(declared, family, day)
  claim if is_ready {
    every row in result { is_true(row, family, day) }
  }

  claim if is_ready {
    every test in family.tests { has_each_model(result, test, family, day) }
  }

  claim if is_ready { has_no_repeats(result) }

  var rows = List<Citation>()
  for position in 0..family.tests.size {
    // The tests that are done cite every declared model.
    invariant if is_ready {
      every done in 0..position { has_each_model(rows, family.tests[done], family, day) }
    }

    // The tests still to come have no rows yet, so theirs can't repeat any.
    invariant every row in rows {
      every later in position..family.tests.size {
        row.test.id != family.tests[later].id or not is_ready
      }
    }

    rows += rows_for(family, position, declared, day)
  }

  rows
}

// `validity.validate` claims the first half, and `declaration.draft` the second.
spec fn is_from_draft(declared: [Assessment], family: Family, day: Date) -> Bool {
  validity.is_unambiguous(family) and declaration.are_the_supported(declared, family, day)
}

// The row names only declared models, once each, and its report is evidence for a build of each.
spec fn is_true(row: Citation, family: Family, day: Date) -> Bool {
  family.tests.has(row.test)
    and policy.is_on_file(family, row.report)
    and row.report.test == row.test.id
    and row.models.size > 0
    and row.models.all_distinct(name => name)
    and every name in row.models { is_rightly_named(name, row.report, row.test, family, day) }
}

spec fn is_rightly_named(
  name: Text,
  report: Report,
  test: Test,
  family: Family,
  day: Date,
) -> Bool {
  any model in family.models {
    model.name == name
      and policy.is_supported(family, model, day)
      and policy.is_build_of(report.build, model, test)
      and policy.is_evidence(family, report, test, report.build, day)
  }
}

spec fn has_each_model(rows: [Citation], test: Test, family: Family, day: Date) -> Bool {
  every model in family.models {
    if policy.is_supported(family, model, day) { has_each_build(rows, test, model, family, day) }
  }
}

spec fn has_each_build(
  rows: [Citation],
  test: Test,
  model: Model,
  family: Family,
  day: Date,
) -> Bool {
  every build: Build {
    if policy.is_build_of(build, model, test) {
      any row in rows {
        row.test == test
          and row.models.has(model.name)
          and policy.is_evidence(family, row.report, test, build, day)
      }
    }
  }
}

// No report has two rows, and no model is in two rows for one build of one test.
spec fn has_no_repeats(rows: [Citation]) -> Bool {
  every later in 0..rows.size {
    every earlier in 0..later { are_apart(rows[earlier], rows[later]) }
  }
}

spec fn are_apart(a: Citation, b: Citation) -> Bool {
  a.report.id != b.report.id
    and (a.test.id != b.test.id
      or not policy.stands_for(a.test, a.report.build, b.report.build)
      or every name in a.models { not b.models.has(name) })
}

fn rows_for(family: Family, position: Int, declared: [Assessment], day: Date) -> List<Citation> {
  require 0 <= position < family.tests.size
  spec is_ready = is_from_draft(declared, family, day)
  claim every row in result { row.test == family.tests[position] }
  claim if is_ready {
    every row in result { is_true(row, family, day) }
  }

  claim if is_ready { has_each_model(result, family.tests[position], family, day) }
  claim if is_ready { has_no_repeats(result) }

  test = family.tests[position]
  var rows = List<Citation>()
  for at, entry in declared {
    invariant every row in rows { row.test == test }
    invariant if is_ready {
      every row in rows { is_true(row, family, day) }
    }

    invariant every done in 0..at {
      has_each_build(rows, test, declared[done].model, family, day)
    }

    // The models still to come aren't named yet, so none is named twice.
    invariant if is_ready {
      every later in at..declared.size {
        every row in rows { not row.models.has(declared[later].model.name) }
      }
    }

    for cover in entry.findings[position].covers {
      report = cover.report else panic("a declared model has a report for every build")
      if rows.find_where(row => row.report.id == report.id) is some(found) {
        rows[found].models.push(entry.model.name)
      } else {
        rows.push(Citation { test, report, models: [entry.model.name] })
      }
    }
  }

  rows
}

// The row's models, under the parts that tell this build from their others. Those that have no
// other build come under "".
pub fn Citation.models_by_build(self, family: Family) -> Map<Text, List<Model>> {
  family.models
    .filter(model => @models.has(model.name))
    .group_by(model => gaps.telling_parts(family, @test, model, @report.build))
}
