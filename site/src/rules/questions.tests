import ./fixtures { family_of, lamp, pass, safety }
import ./report_draft { draft_of }

const model = lamp("A", "12 W", "warm")

fn is_asked(change: Change, family: Family) -> Bool {
  about(change, family, changes.applied(family, change)) is not none
}

test "a new report is asked about only if both have a relevant part, and it isn't identical" {
  for (model_part, reported, asks) in [
    ("12 W", "12 w", true),
    ("12 W", "12\u{a0}W", false),
    ("12 W", "", false),
    ("TBD", "9 W", false),
  ] {
    change = Change.save_report(draft_of(pass("R", safety, lamp("a", reported, "cool"))))
    expect is_asked(change, family_of([lamp("A", model_part, "warm")], [])) == asks
  }
}

test "the spaces that a form trims from a file's report are no edit of it" {
  filed = pass("R", safety, lamp(" A", "9 W ", ""))
  tidied = Report { ..filed, sample: "A", build: filed.build.trimmed(), lab: "Other" }
  expect not is_asked(:save_report(draft_of(tidied)), family_of([model], [filed]))
}
