// What the failures on file mean for one build.
import time { Date }
import ./builds
import ./coverage
import ./family { Build, Family, Test }
import ./policy

// A pass counts only if it's issued after this day.
pub fn last_failure(family: Family, test: Test, build: Build) -> Date? {
  claim every report in family.reports {
    if policy.is_failure_of(report, test, build) { result is some(last) and report.issued <= last }
  }

  claim if result is some(last) {
    any report in family.reports {
      policy.is_failure_of(report, test, build) and report.issued == last
    }
  }

  family.reports
    .filter(report => coverage.counts_against(report, test, build))
    .map(report => report.issued)
    .max()
}

// Whether a failure stands in the way of a build that could be tested, since no pass has followed
// it.
pub fn is_blocked(family: Family, test: Test, build: Build) -> Bool {
  failed_on = last_failure(family, test, build) else return false
  builds.can_be_tested(test, build) and not family.reports.any(report => {
    report.test == test.id
      and not report.is_withdrawn
      and report.issued > failed_on
      and coverage.are_alike(test, report.build, build)
  })
}
