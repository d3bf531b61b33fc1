import ./family { Model }
import ./fixtures { build_of, failure, family_of, glare, january, lamp, led, pass, safety, supply }

const tested = lamp("A", "12 W", "warm")
const report = pass("R1", safety, tested)

// The number of the report that covers the model, on January 15 unless another day is given.
fn cited(reports: [Report], model: Model, test: Test = safety, day: Int = 15) -> Text? {
  evidence(family_of([model], reports), test, build_of(model), january(day))?.number
}

test "a report carries over only where every relevant part is identical" {
  both = Test { ..safety, relevant: [supply, led] }
  expect cited([report], lamp("B", "12 W", "cool")) == "R1"
  expect cited([report], lamp("B", "18 W", "warm")) is none
  expect cited([report], lamp("B", "12 W", "cool"), test: both) is none
  expect cited([report], lamp("B", "12 W", "warm"), test: both) == "R1"
}

test "a model that has changed since its test loses its own report" {
  expect cited([report], lamp("A", "18 W", "warm")) is none
}

test "a report is evidence for its own test alone" {
  expect cited([report], tested, test: Test { ..glare, standard: safety.standard }) is none
}

test "two blanks aren't identical, and a test with no relevant components covers nothing" {
  blank = lamp("A", "", "warm")
  expect cited([pass("R1", safety, blank)], blank) is none
  expect cited([report], tested, test: Test { ..safety, relevant: [] }) is none
}

test "a report is current from its first day through its last" {
  limited = Report { ..report, valid_until: january(20) }
  expect [9, 10, 20, 21].map(day => cited([limited], tested, day: day) is not none)
    == [false, true, true, false]
}

test "a withdrawn report, or one to another edition, isn't current" {
  expect cited([Report { ..report, is_withdrawn: true }], tested) is none
  expect cited([Report { ..report, standard: "S:2009" }], tested) is none
}

test "a failure overturns a pass of the same day or earlier" {
  expect cited([report, failure("F", safety, tested, issued: 9)], tested) == "R1"
  expect cited([report, failure("F", safety, tested, issued: each(10, 11))], tested) is none
}

test "a failure can't be escaped by backdating, expiry, its edition or a blank part" {
  later = failure("F", safety, tested, issued: 12)
  expect cited([report, later], tested, day: 11) is none
  expect cited([report, Report { ..later, valid_until: january(13) }], tested) is none
  expect cited([report, Report { ..later, standard: "S:2009" }], tested) is none
  expect cited([report, Report { ..later, build: Build {} }], tested) is none
}

test "a failure that was withdrawn, or was of another build or test, overturns nothing" {
  later = failure("F", safety, tested, issued: 12)
  expect cited([report, Report { ..later, is_withdrawn: true }], tested) == "R1"
  expect cited([report, Report { ..later, build: build_of(lamp("B", "18 W", "warm")) }], tested)
    == "R1"
  expect cited([report, Report { ..later, test: glare.id }], tested) == "R1"
}

test "the newest of several reports is cited, whatever their order" {
  newer = pass("R2", safety, tested, issued: 12)
  expect cited([report, newer], tested) == "R2"
  expect cited([newer, report], tested) == "R2"
}

test "another spelling of a part is enough to share a failure, but not a pass" {
  respelled = lamp("A", each("12 w", "12W", "12\u{200b}W", "12-W", "\u{200b}"), "warm")
  expect cited([report, failure("F", safety, respelled, issued: 12)], tested) is none
  expect cited([pass("R2", safety, respelled)], tested) is none
  expect cited([report, failure("F", safety, respelled, issued: 9)], tested) == "R1"
}
