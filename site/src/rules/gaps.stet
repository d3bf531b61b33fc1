// Puts into words the evidence that a model lacks.
import time { Date }
import ./coverage { Lapse }
import ./family { Build, ComponentId, Family, Model, Report, Test }
import ./policy
import ./review { Objection, Review }

pub data Gap {
  headline: Text,  // A few words, such as "Power supply differs".
  needed: Text,    // The report that would close the gap.
  reason: Text,    // Why the nearest report on hand won't do.
  is_failure: Bool = false,
}

// Describes a test that the model has no evidence for.
pub fn describe(family: Family, test: Test, model: Model, day: Date) -> Gap {
  needed = needed_report(family, test, model)
  if test.relevant.is_empty() {
    return Gap {
      headline: "Not assessed",
      needed,
      reason: "Say which components affect this test.",
    }
  }

  blanks = test.relevant.filter(id => model.sole_parts().part(id) is none)
  if not blanks.is_empty() {
    reason = "{model.name} has no part entered for {names(family, blanks)}."
    return Gap { headline: "Part not entered", needed, reason }
  }

  reviews = review.reviews(family, test, model, day)
  nearest = reviews.first()
    else return Gap { headline: "No report", needed, reason: "There is no report for this test." }

  chief = nearest.objections.first() else panic("a model with a gap has no report that covers it")
  is_dropped_failure = chief is :failed and nearest.report.is_withdrawn
  Gap {
    headline: if is_dropped_failure {
      "Withdrawn"
    } else {
      headline(family, chief, nearest.report, model)
    },
    needed,
    reason: reason(family, nearest, model),
    is_failure: chief is :failed | :overturned(_) and not is_dropped_failure,
  }
}

fn needed_report(family: Family, test: Test, model: Model) -> Text {
  if test.relevant.is_empty() { return "A current pass to {test.standard}." }
  since = last_failure(family, test, model).map(day => ", issued after {day}") else ""
  "A current pass to {test.standard} on a sample with {sample_parts(family, test, model)}{since}."
}

// A pass counts only if it's issued after this day.
pub fn last_failure(family: Family, test: Test, model: Model) -> Date? {
  claim every report in family.reports {
    if policy.is_failure_of(report, test, model.sole_parts()) {
      result is some(last) and report.issued <= last
    }
  }

  claim if result is some(last) {
    any report in family.reports {
      policy.is_failure_of(report, test, model.sole_parts()) and report.issued == last
    }
  }

  family.reports
    .filter(report => coverage.counts_against(report, test, model.sole_parts()))
    .map(report => report.issued)
    .max()
}

// The model's parts that matter to the test, as in "Power supply PS-18 and Housing ABS".
pub fn sample_parts(family: Family, test: Test, model: Model) -> Text {
  parts_for(family, test.relevant, model.sole_parts())
}

// The parts that tell one of the model's builds from its others, or "" if it has no other.
pub fn telling_parts(family: Family, test: Test, model: Model, build: Build) -> Text {
  parts_for(family, test.relevant.filter(id => model.sources(id).size > 1), build)
}

fn parts_for(family: Family, ids: [ComponentId], build: Build) -> Text {
  join_with_and(ids.map(id => {
    "{family.component_name(id)} {build.written_part(id).map(part => "“{part}”") else "(not entered)"}"
  }))
}

fn headline(family: Family, objection: Objection, report: Report, model: Model) -> Text {
  is_own = report.is_on(model)
  match objection {
    :differs([id]) => "{family.component_name(id)} {if is_own { "changed" } else { "differs" }}"
    :differs(ids) => "{ids.size} parts {if is_own { "changed" } else { "differ" }}"
    :failed | :overturned(_) => "Failed"
    :unknown(_) => "Part not recorded"
    :lapsed(lapse) => lapse_words(lapse)
    :unassessed => "Not assessed"
  }
}

pub table lapse_words(lapse: Lapse) -> Str {
  :withdrawn      => "Withdrawn"
  :other_standard => "Other edition"
  :not_yet_issued => "Not yet issued"
  :expired(_)     => "Expired"
}

// One sentence with every objection to a report.
pub fn reason(family: Family, review: Review, model: Model) -> Text {
  clauses = review.objections.map(objection => clause(family, objection, review.report, model))
  "{review.report.number} on {review.report.sample} {clauses.join("; it ")}."
}

fn clause(family: Family, objection: Objection, report: Report, model: Model) -> Text {
  match objection {
    :differs(ids) => "was tested with " + join_with_and(ids.map(id => {
      "{family.component_name(id)} “{report.build.written_part(id) else ""}” (not “{model.sole_parts().written_part(id) else ""}”)"
    }))
    :failed => "failed on {report.issued}"
    :overturned(by) => "is overturned by the failure in {by}"
    :unknown(ids) => "can't be compared on {names(family, ids)}, which is blank"
    :lapsed(:withdrawn) => "has been withdrawn"
    :lapsed(:other_standard) => "was tested to {report.standard}"
    :lapsed(:not_yet_issued) => "isn't issued until {report.issued}"
    :lapsed(:expired(last_day)) => "was valid only until {last_day}"
    :unassessed => "can't be used until a component is marked as affecting this test"
  }
}

fn names(family: Family, ids: [ComponentId]) -> Text {
  join_with_and(ids.map(id => family.component_name(id)))
}

pub fn join_with_and(items: [Text]) -> Text {
  if items.size < 2 { return items.join("") }
  "{items[..items.size - 1].join(", ")} and {items[items.size - 1]}"
}
