// Decides whether a report is evidence for a model. policy.stet says what the answer has to be.
import time { Date }
import ./builds
import ./family { Build, ComponentId, Family, Model, Report, Test }
import ./policy
import ./spelling

// How one component of a tested sample compares with a model's.
pub type Link = identical | different | unknown

pub fn link(tested: Build, build: Build, component: ComponentId) -> Link {
  claim (result == :identical) == policy.is_same_part(tested, build, component)
  claim (result == :different) == policy.is_other_part(tested, build, component)

  before = tested.part(component) else return :unknown
  now = build.part(component) else return :unknown
  if before == now { :identical } else { :different }
}

// Whether the sample had a part, and the model has some, but none that's identical to it.
pub fn is_foreign(tested: Build, model: Model, component: ComponentId) -> Bool {
  claim result == policy.is_foreign_part(tested, model, component)

  tested.part(component) is not none
    and not builds.may_have(model, tested, component)
    and not model.known_parts(component).is_empty()
}

// Whether a result of this test on one build can stand for the other.
pub fn are_alike(test: Test, tested: Build, build: Build) -> Bool {
  claim result == policy.stands_for(test, tested, build)

  not test.relevant.is_empty() and test.relevant.all(id => link(tested, build, id) == :identical)
}

// Why a report isn't current.
pub type Lapse = withdrawn | other_standard | not_yet_issued | expired(last_day: Date)

pub fn lapse(report: Report, test: Test, day: Date) -> Lapse? {
  claim (result is none) == policy.is_current(report, test, day)

  if report.is_withdrawn { return :withdrawn }
  required = spelling.plain(test.standard)
  if required == "" or spelling.plain(report.standard) != required { return :other_standard }
  if day < report.issued { return :not_yet_issued }
  if report.valid_until is some(last_day) and last_day < day { return :expired(last_day) }
  none
}

// Whether the report is a failure that this build may share.
pub fn counts_against(report: Report, test: Test, build: Build) -> Bool {
  claim result == policy.is_failure_of(report, test, build)

  if report.outcome != :failed or report.is_withdrawn or report.test != test.id { return false }
  test.relevant.all(id => may_share_part(report.build, build, id))
}

fn may_share_part(tested: Build, build: Build, component: ComponentId) -> Bool {
  claim result == not policy.is_surely_other_part(tested, build, component)

  before = tested.part(component) else return true
  now = build.part(component) else return true
  if before == now { return true }
  (one, other) = (spelling.part_key(before), spelling.part_key(now))
  one == other or one == "" or other == ""
}

// Whether the failure is of the pass's own parts, and no earlier than it.
pub fn overturns(failure: Report, pass: Report, test: Test) -> Bool {
  claim result == policy.overturns(failure, pass, test)

  pass.outcome == :passed
    and pass.issued <= failure.issued
    and counts_against(failure, test, pass.build)
    and pass.test == test.id
}

pub fn supports(family: Family, report: Report, test: Test, build: Build, day: Date) -> Bool {
  claim result == policy.is_evidence(family, report, test, build, day)

  if report.test != test.id or report.outcome != :passed { return false }
  if lapse(report, test, day) is not none { return false }
  if not are_alike(test, report.build, build) { return false }
  not family.reports.any(
    other => report.issued <= other.issued and counts_against(other, test, build)
  )
}

pub fn is_covered(family: Family, test: Test, build: Build, day: Date) -> Bool {
  claim result == policy.is_covered(family, test, build, day)

  family.reports.any(report => supports(family, report, test, build, day))
}

pub fn is_model_covered(family: Family, test: Test, model: Model, day: Date) -> Bool {
  claim result == policy.is_model_covered(family, test, model, day)

  listed = builds.of(model, test)
  proof listed_builds_decide(listed, family, test, model, day)
  listed.all(build => is_covered(family, test, build, day))
}

// Any lamp of the model agrees with one that's listed, and so is covered if that one is.
pub proof fn listed_builds_decide(
  listed: [Build],
  family: Family,
  test: Test,
  model: Model,
  day: Date,
) {
  require builds.are_all(listed, model, test.relevant)
  claim policy.is_model_covered(family, test, model, day)
    == every build in listed { policy.is_covered(family, test, build, day) }
}

// Returns the newest report that supports the build in this test.
pub fn evidence(family: Family, test: Test, build: Build, day: Date) -> Report? {
  claim (result is not none) == policy.is_covered(family, test, build, day)
  claim if result is some(report) {
    policy.is_on_file(family, report) and policy.is_evidence(family, report, test, build, day)
  }

  family.reports
    .filter(report => supports(family, report, test, build, day))
    .max_by(report => report.issued.day_number())
}
