// Looks ahead to the reports whose expiry would take models off the declaration.
import time { Date }
import ./builds
import ./coverage
import ./declaration
import ./family { Family, Model, Report }

pub const days_ahead = 90

// The reports that end on `last_day`, and the supported models that can't do without them.
pub data Deadline { last_day: Date, reports: List<Report>, models: List<Model> }

pub fn deadlines(family: Family, day: Date) -> List<Deadline> {
  supported = family.models.filter(model => declaration.is_supported(family, model, day))
  var found = List<Deadline>()
  for last_day in Set.of(family.reports.filter_map(report => report.valid_until).sorted()) {
    if not 0 <= time.days_between(day, last_day) <= days_ahead { continue }
    deadline = deadline_on(family, supported, last_day) else continue
    found.push(deadline)
  }

  found
}

fn deadline_on(family: Family, supported: [Model], last_day: Date) -> Deadline? {
  ending = family.reports.filter(report => report.valid_until == last_day)
  models =
    supported.filter(model => ending.any(report => leaves_gap(family, report, model, last_day)))
  reports =
    ending.filter(report => models.any(model => leaves_gap(family, report, model, last_day)))
  if models.is_empty() { none } else { Deadline { last_day, reports, models } }
}

// Whether the report covers one of the model's builds on its last day, and none does on the next.
fn leaves_gap(family: Family, report: Report, model: Model, last_day: Date) -> Bool {
  test = family.test(report.test) else panic("a valid family has each report's test")
  next_day = last_day.plus_days(1) else return false
  builds.of(model, test).any(build => {
    coverage.supports(family, report, test, build, last_day)
      and not coverage.is_covered(family, test, build, next_day)
  })
}
