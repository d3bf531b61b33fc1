// Compares two families' declarations on every day at once, since an edit outlasts the As of date.
import time { Date }
import ./builds
import ./coverage
import ./family { Build, Family, Model, Report, Test }

// The days on which a pass is evidence.
data Span { first: Date, last: Date? }

fn Span.has(self, day: Date) -> Bool { @first <= day and day <= (@last else day) }

// A pass that's ever evidence is so from the day that it's issued.
fn spans_for(family: Family, test: Test, build: Build) -> List<Span> {
  family.reports
    .filter(report => coverage.supports(family, report, test, build, report.issued))
    .map(report => Span { first: report.issued, last: report.valid_until })
}

// The spans for each of the model's builds in each test, or nothing if some build is never covered.
fn needs_of(family: Family, model: Model) -> List<List<Span>> {
  var needs = List<List<Span>>()
  for test in family.tests {
    for build in builds.of(model, test) {
      spans = spans_for(family, test, build)
      if spans.is_empty() { return [] }
      needs.push(spans)
    }
  }

  needs
}

fn are_met(needs: [List<Span>], day: Date) -> Bool {
  not needs.is_empty() and needs.all(spans => spans.any(span => span.has(day)))
}

// Whether there's a day on which `before` declares `earlier`, and `after` doesn't declare `model`.
pub fn is_ever_lost(before: Family, earlier: Model, after: Family, model: Model) -> Bool {
  had = needs_of(before, earlier)
  if had.is_empty() { return false }
  has = needs_of(after, model)

  // Such a run of days begins as one of the old passes is issued, or as one of the new expires.
  issues = had.flat_map(spans => spans.map(span => span.first))
  expiries = has.flat_map(spans => spans.filter_map(span => (try span.last).plus_days(1)))
  (issues + expiries).any(day => are_met(had, day) and not are_met(has, day))
}
