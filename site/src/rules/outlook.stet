// Looks ahead to the reports whose expiry would take models off the declaration.
import time { Date }
import ./declaration
import ./family { Family, Model, Report }

pub const days_ahead = 90

// The models that are supported until `last_day` and not after it, and the reports that end then.
pub data Deadline { last_day: Date, reports: List<Report>, models: List<Model> }

pub fn deadlines(family: Family, day: Date) -> List<Deadline> {
  var found = List<Deadline>()
  for last_day in Set.of(family.reports.filter_map(report => report.valid_until).sorted()) {
    if not 0 <= time.days_between(day, last_day) <= days_ahead { continue }
    deadline = deadline_on(family, last_day) else continue
    found.push(deadline)
  }

  found
}

fn deadline_on(family: Family, last_day: Date) -> Deadline? {
  next_day = try last_day.plus_days(1)
  var deadline = Deadline { last_day, reports: [], models: [] }
  for entry in declaration.draft(family, last_day).declared {
    lost = declaration.lacking_tests(family, entry.model, next_day)
    if not lost.is_empty() { deadline.models.push(entry.model) }
    for finding in entry.findings {
      report = finding.report else continue
      if lost.has(finding.test) and not deadline.reports.has(report) {
        deadline.reports.push(report)
      }
    }
  }

  if deadline.models.is_empty() { none } else { deadline }
}
