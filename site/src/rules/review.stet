// Works out exactly what keeps a report from covering one build of a model.
import time { Date }
import ./coverage { Lapse }
import ./family { Build, ComponentId, Family, Model, Report, Test }
import ./policy

pub type Objection =
  | differs(List<ComponentId>)
  | failed
  | unknown(List<ComponentId>)
  | lapsed(Lapse)
  | overturned(by: Text)
  | unassessed

// A pass is called overturned only by a failure that counts against its own parts.
spec fn blames_the_right_failure(
  objection: Objection,
  family: Family,
  report: Report,
  test: Test,
) -> Bool {
  if objection is :overturned(number) {
    any failure in family.reports {
      failure.number == number and policy.overturns(failure, report, test)
    }
  }
}

// Lists them with the most telling first.
fn objections(
  family: Family,
  report: Report,
  test: Test,
  build: Build,
  day: Date,
) -> List<Objection> {
  claim if report.test == test.id {
    result.is_empty() == policy.is_evidence(family, report, test, build, day)
  }

  claim if report.test == test.id {
    every objection in result { blames_the_right_failure(objection, family, report, test) }
  }

  different = test.relevant.filter(id => coverage.link(report.build, build, id) == :different)
  unknown = test.relevant.filter(id => coverage.link(report.build, build, id) == :unknown)

  // A failure that overturns the pass is an objection here only if this build may share it too.
  failure = family.reports.first_where(other => {
    coverage.overturns(other, report, test) and coverage.counts_against(other, test, build)
  })?.number

  // A failure that counts against this build isn't another build's, however its parts are spelled.
  is_shared_failure = coverage.counts_against(report, test, build)
  var found = List<Objection>()
  if not different.is_empty() and not is_shared_failure { found.push(:differs(different)) }
  if report.outcome == :failed { found.push(:failed) }
  if failure is some(number) { found.push(:overturned(number)) }
  if not unknown.is_empty() { found.push(:unknown(unknown)) }
  if coverage.lapse(report, test, day) is some(lapse) { found.push(:lapsed(lapse)) }
  if test.relevant.is_empty() { found.push(:unassessed) }
  found
}

pub data Review { report: Report, objections: List<Objection> }

// Holds each report of the test against the build. Those that say most about it come first: the
// ones that cover it, and then the latest word on the nearest build.
pub fn reviews(family: Family, test: Test, model: Model, build: Build, day: Date) -> List<Review> {
  family.reports
    .filter(report => report.test == test.id)
    .map(report => Review { report, objections: objections(family, report, test, build, day) })
    // A rank is too slow to work out for each comparison.
    .map(review => (rank(review, model), review))
    .sorted_by(ranked => ranked.0)
    .map(ranked => ranked.1)
}

fn rank(review: Review, model: Model) -> (Bool, Distance, Int, Bool) {
  report = review.report
  (
    not review.objections.is_empty(),
    distance(review, model),
    -Int(report.issued.day_number()),
    report.outcome == :passed,
  )
}

type Distance = (Bool, Int, Bool, Bool)

fn distance(review: Review, model: Model) -> Distance {
  report = review.report
  differences = review.objections.sum(it => if it is :differs(ids) { ids.size } else { 0 })
  is_others_failure = differences > 0 and report.outcome == :failed
  is_of_other_model = differences > 0 and not report.is_on(model)
  (is_others_failure, differences, report.is_withdrawn, is_of_other_model)
}
