import ./declaration
import ./family { Build }
import ./fixtures {
  ReportSketch, Sources, build_of, failure, family_of, january, lamp, lamp_with, led, pass, safety,
  sketched, supply,
}

const model = lamp("A", "12 W", "warm")
const report = pass("R1", safety, model)

fn gap(reports: [Report], test: Test = safety) -> Gap {
  describe(family_of([model], reports), test, model, build_of(model), january(15))
}

fn said(reports: [Report], test: Test = safety) -> Text {
  found = gap(reports, test)
  "{found.headline}: {found.reason}"
}

test "a gap names the standard and each relevant part" {
  expect gap([], test: Test { ..safety, relevant: [supply, led] }).needed
    == "A current pass to S:2020 on a sample with Power supply “12 W” and LED “warm”."
  expect said([]) == "No report: There is no report for this test."
}

test "a part that changed since the test is told from one that differs between models" {
  own = pass("R1", safety, lamp("A", "9 W", "warm"))
  siblings = pass("R2", safety, lamp("B", "18 W", "warm"), issued: 12)
  expect said([siblings, own])
    == "Power supply changed: R1 on A was tested with Power supply “9 W” (not “12 W”)."
  expect gap([siblings]).headline == "Power supply differs"
}

test "each way of not being current has its own reason" {
  expect said([Report { ..report, valid_until: january(14) }])
    == "Expired: R1 on A was valid only until 2027-01-14."
  expect said([Report { ..report, issued: january(16) }])
    == "Not yet issued: R1 on A isn't issued until 2027-01-16."
  expect said([Report { ..report, standard: "S:2009" }])
    == "Other edition: R1 on A was tested to S:2009."
  expect said([Report { ..report, is_withdrawn: true }]) == "Withdrawn: R1 on A has been withdrawn."
}

test "a failure is the reason only while it's the latest word on this build" {
  failed = failure("F", safety, model)
  expect said([report, failed]) == "Failed: F on A failed on 2027-01-10."
    and gap([report, failed]).is_failure

  mended = Report { ..report, issued: january(11), valid_until: january(12) }
  expect gap([failed, mended]).headline == "Expired"
  expect not gap([Report { ..failed, is_withdrawn: true }]).is_failure
  expect not gap([failure("F", safety, lamp("B", "18 W", "warm"))]).is_failure
}

test "what hasn't been entered is asked for" {
  expect gap([report], test: Test { ..safety, relevant: [] }).headline == "Not assessed"
  expect said([Report { ..report, build: Build {} }])
    == "Part not recorded: R1 on A can't be compared on Power supply, which is blank."

  blank = lamp("B", "", "warm")
  expect describe(family_of([blank], [report]), safety, blank, build_of(blank), january(15)).reason
    == "B has no part entered for Power supply."
}

test "after a failure, the pass that's needed has to be later than the last one" {
  failed = [failure("F2", safety, model, issued: 15), failure("F1", safety, model)]
  expect gap(failed).needed.ends_with("“12 W”, issued after 2027-01-15.")
}

test "every gap has a reason, and is called a failure only if the build has one" (
  models: List<Sources>,
  sketches: List<ReportSketch>,
) {
  family = sketched(models, sketches)
  for entry in declaration.draft(family, january(15)).left_out {
    for test in entry.lacks {
      missing = declaration.missing_builds(family, test, entry.model, january(15))
      expect not missing.is_empty()
      for build in missing {
        found = describe(family, test, entry.model, build, january(15))
        expect found.reason != "" and found.is_failure == (found.headline == "Failed")
        expect not found.is_failure or failures.last_failure(family, test, build) is not none
        expect not found.is_failure or failures.is_blocked(family, test, build)
      }
    }
  }
}

test "a part that's still one of the model's hasn't changed" {
  both = lamp_with("A", ["12 W", "18 W"], ["warm"])
  other = build_of(lamp("A", "18 W", "warm"))
  expect describe(family_of([both], [report]), safety, both, other, january(15)).headline
    == "Power supply differs"
}

test "no reason calls a report overturned if it would be evidence for a lamp with its own parts" (
  models: List<Sources>,
  sketches: List<ReportSketch>,
  is_coupled: Bool,
) {
  family = sketched(models, sketches, is_coupled)
  for lamp_model in family.models {
    for test in family.tests {
      for build in builds.of(lamp_model, test) {
        for found in review.reviews(family, test, lamp_model, build, january(16)) {
          if reason(family, found, build).contains("overturned") {
            expect not coverage.supports(
              family,
              found.report,
              test,
              found.report.build,
              january(16),
            )
          }
        }
      }
    }
  }
}

test "a pass is overturned by the failure on its own parts, though another comes first" {
  failed = [failure("F1", safety, lamp("B", "18 W", "warm")), failure("F2", safety, model)]
  family = family_of([model], failed + [report])
  reasons = review.reviews(family, safety, model, Build {}, january(15))
    .map(found => reason(family, found, Build {}))
  expect reasons.any(it => it.starts_with("R1 on A is overturned by the failure in F2;"))
}
