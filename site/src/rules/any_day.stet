// Compares two families' declarations on every day at once, since an edit outlasts the As of date.
import time { Date }
import ./builds
import ./coverage
import ./family { Build, Family, Model, Report, Test }
import ./policy

// The days on which a pass is evidence.
data Span { first: Date, last: Date? }

fn includes(spans: [Span], day: Date) -> Bool {
  spans.any(span => span.first <= day and day <= (span.last else day))
}

// A pass that's ever evidence is so from the day that it's issued.
fn spans_for(family: Family, test: Test, build: Build) -> List<Span> {
  claim every day: Date {
    includes(result, day) == policy.is_covered(family, test, build, day)
  }

  family.reports
    .filter(report => coverage.supports(family, report, test, build, report.issued))
    .map(report => Span { first: report.issued, last: report.valid_until })
}

// Each of the needs is one build's spans.
fn are_met(needs: [List<Span>], day: Date) -> Bool {
  not needs.is_empty() and needs.all(spans => includes(spans, day))
}

fn needs_in(family: Family, test: Test, model: Model) -> List<List<Span>> {
  claim not result.is_empty()
  claim every day: Date {
    are_met(result, day) == policy.is_model_covered(family, test, model, day)
  }

  listed = builds.of(model, test)
  prove every day: Date {
    policy.is_model_covered(family, test, model, day)
      == every build in listed { policy.is_covered(family, test, build, day) }
  } by {
    coverage.listed_builds_decide(listed, family, test, model, day)
  }

  listed.map(build => spans_for(family, test, build))
}

// This stops at a build that's never covered, and returns nothing.
fn needs_of(family: Family, model: Model) -> List<List<Span>> {
  claim every day: Date {
    are_met(result, day) == policy.is_supported(family, model, day)
  }

  var needs = List<List<Span>>()
  for at, test in family.tests {
    invariant needs.is_empty() == (at == 0)
    invariant every day: Date {
      (every spans in needs { includes(spans, day) }) == every done in 0..at {
        policy.is_model_covered(family, family.tests[done], model, day)
      }
    }

    added = needs_in(family, test, model)
    if added.any(spans => spans.is_empty()) { return [] }
    needs += added
  }

  needs
}

// Whether there's a day on which `before` declares `earlier`, and `after` doesn't declare `model`.
pub fn is_ever_lost(before: Family, earlier: Model, after: Family, model: Model) -> Bool {
  claim result == any day: Date {
    policy.is_supported(before, earlier, day) and not policy.is_supported(after, model, day)
  }

  had = needs_of(before, earlier)
  not had.is_empty() and ever_falls_short(had, needs_of(after, model))
}

// A run of such days begins as one of the old passes is issued, or as one of the new has expired.
fn ever_falls_short(had: [List<Span>], has: [List<Span>]) -> Bool {
  claim result == any day: Date { falls_short(had, has, day) }

  days = first_days(had) + days_after(has)
  prove every day: Date {
    if falls_short(had, has, day) {
      any start in days { falls_short(had, has, start) }
    }
  } by {
    if falls_short(had, has, day) { shortfall_has_a_start(had, has, days, day) }
  }

  days.any(day => falls_short(had, has, day))
}

fn falls_short(had: [List<Span>], has: [List<Span>], day: Date) -> Bool {
  are_met(had, day) and not are_met(has, day)
}

fn first_days(needs: [List<Span>]) -> List<Date> {
  claim has_first_days(result, needs)

  needs.flat_map(spans => spans.map(span => span.first))
}

fn days_after(needs: [List<Span>]) -> List<Date> {
  claim has_days_after(result, needs)

  needs.flat_map(spans => spans.filter_map(span => day_after(span)))
}

fn day_after(span: Span) -> Date? {
  claim every day: Date {
    (span.last is some(last) and last < day) == (result is some(next) and next <= day)
  }

  (try span.last).plus_days(1)
}

spec fn has_first_days(days: [Date], needs: [List<Span>]) -> Bool {
  every spans in needs {
    every span in spans { days.has(span.first) }
  }
}

spec fn has_days_after(days: [Date], needs: [List<Span>]) -> Bool {
  every spans in needs {
    every span in spans {
      if day_after(span) is some(next) { days.has(next) }
    }
  }
}

// Between the last of `days` and `day`, none of the old passes begins and none of the new ends.
proof fn shortfall_has_a_start(had: [List<Span>], has: [List<Span>], days: [Date], day: Date) {
  require has_first_days(days, had) and has_days_after(days, has) and falls_short(had, has, day)
  claim any start in days { falls_short(had, has, start) }

  latest = days.filter(it => it <= day).max()
  if latest is some(start) {
    prove days.has(start) and start <= day
    prove every it in days {
      if it <= day { it <= start }
    }

    prove are_met(had, start)
    prove every spans in has {
      if includes(spans, start) { includes(spans, day) }
    }
  }
}
