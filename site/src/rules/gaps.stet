// Puts into words the evidence that a model lacks.
import time { Date }
import ./builds
import ./coverage { Lapse }
import ./failures
import ./family { Build, ComponentId, Family, Model, Report, Test }
import ./review { Objection, Review }
import ./wording { join_with_and, sample_parts }

pub data Gap {
  headline: Text,  // A few words, such as "Power supply differs".
  needed: Text,    // The report that would close the gap.
  reason: Text,    // Why the nearest report on hand won't do.
  is_failure: Bool = false,
}

// Describes one of the model's builds, which has no evidence in this test.
pub fn describe(family: Family, test: Test, model: Model, build: Build, day: Date) -> Gap {
  needed = needed_report(family, test, build)
  if test.relevant.is_empty() {
    return Gap {
      headline: "Not assessed",
      needed,
      reason: "Say which components affect this test.",
    }
  }

  blanks = test.relevant.filter(id => build.part(id) is none)
  if not blanks.is_empty() {
    subject = if builds.has_several(model, test) { "A build of {model.name}" } else { model.name }
    reason = "{subject} has no part entered for {names(family, blanks)}."
    return Gap { headline: "Part not entered", needed, reason }
  }

  reviews = review.reviews(family, test, model, build, day)
  nearest = reviews.first()
    else return Gap { headline: "No report", needed, reason: "There is no report for this test." }

  chief = nearest.objections.first() else panic("a build with a gap has no report that covers it")
  is_dropped_failure = chief is :failed and nearest.report.is_withdrawn
  Gap {
    headline: if is_dropped_failure {
      "Withdrawn"
    } else {
      headline(family, chief, nearest.report, model)
    },
    needed,
    reason: reason(family, nearest, build),
    is_failure: chief is :failed | :overturned(_) and not is_dropped_failure,
  }
}

fn needed_report(family: Family, test: Test, build: Build) -> Text {
  if test.relevant.is_empty() { return "A current pass to {test.standard}." }
  since = failures.last_failure(family, test, build).map(day => ", issued after {day}") else ""
  "A current pass to {test.standard} on a sample with {sample_parts(family, test, build)}{since}."
}

fn headline(family: Family, objection: Objection, report: Report, model: Model) -> Text {
  // A part that's still one of the model's hasn't changed, though this build has another.
  is_changed = report.is_on(model)
    and objection is :differs(different)
    and different.all(id => coverage.is_foreign(report.build, model, id))
  match objection {
    :differs([id]) => "{family.component_name(id)} {if is_changed { "changed" } else { "differs" }}"
    :differs(ids) => "{ids.size} parts {if is_changed { "changed" } else { "differ" }}"
    :failed | :overturned(_) => "Failed"
    :unknown(_) => "Part not recorded"
    :lapsed(lapse) => lapse_words(lapse)
    :unassessed => "Not assessed"
  }
}

pub table lapse_words(lapse: Lapse) -> Str {
  :withdrawn      => "Withdrawn"
  :other_standard => "Other edition"
  :not_yet_issued => "Not yet issued"
  :expired(_)     => "Expired"
}

// One sentence with every objection to a report.
pub fn reason(family: Family, review: Review, build: Build) -> Text {
  clauses = review.objections.map(objection => clause(family, objection, review.report, build))
  "{review.report.number} on {review.report.sample} {clauses.join("; it ")}."
}

fn clause(family: Family, objection: Objection, report: Report, build: Build) -> Text {
  match objection {
    :differs(ids) => "was tested with " + join_with_and(ids.map(id => {
      "{family.component_name(id)} “{report.build.written_part(id) else ""}” (not “{build.written_part(id) else ""}”)"
    }))
    :failed => "failed on {report.issued}"
    :overturned(by) => "is overturned by the failure in {by}"
    :unknown(ids) => "can't be compared on {names(family, ids)}, which is blank"
    :lapsed(:withdrawn) => "has been withdrawn"
    :lapsed(:other_standard) => "was tested to {report.standard}"
    :lapsed(:not_yet_issued) => "isn't issued until {report.issued}"
    :lapsed(:expired(last_day)) => "was valid only until {last_day}"
    :unassessed => "can't be used until a component is marked as affecting this test"
  }
}

fn names(family: Family, ids: [ComponentId]) -> Text {
  join_with_and(ids.map(id => family.component_name(id)))
}
