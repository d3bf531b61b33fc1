import ./fixtures { family_of, lamp, lamp_with, pass, safety }
import ./report_draft { draft_of }

const model = lamp("A", "12 W", "warm")

fn is_asked(change: Change, family: Family) -> Bool {
  about(change, family, changes.applied(family, change)) is not none
}

test "a new report is asked about only if both have a relevant part, and it isn't identical" {
  for (model_part, reported, asks) in [
    ("12 W", "12 w", true),
    ("12 W", "12\u{a0}W", false),
    ("12 W", "", false),
    ("TBD", "9 W", false),
  ] {
    change = Change.save_report(draft_of(pass("R", safety, lamp("a", reported, "cool"))))
    expect is_asked(change, family_of([lamp("A", model_part, "warm")], [])) == asks
  }
}

test "a report is asked about only if its part is none of the model's" {
  family = family_of([lamp_with("A", ["12 W", "18 W", "TBD"], ["warm"])], [])
  details = ["12 W", "18\u{a0}W", "", "9 W"].map(part => {
    change = Change.save_report(draft_of(pass("R", safety, lamp("A", part, "warm"))))
    Text((about(change, family, changes.applied(family, change))?.detail else "").cut('.').0)
  })

  expect details
    == ["", "", "", "Power supply is “9 W” in the report, but “12 W” or “18 W” or “TBD” in A"]
}

test "the spaces that a form trims from a file's report are no edit of it" {
  filed = pass("R", safety, lamp(" A", "9 W ", ""))
  tidied = Report { ..filed, sample: "A", build: filed.build.trimmed(), lab: "Other" }
  expect not is_asked(:save_report(draft_of(tidied)), family_of([model], [filed]))
}

table Heading | text: Str       | is_new: Bool {
  supply      | "power  SUPPLY" | false
  led         | "LED"           | false
  description | "Description"   | false
  short       | "PSU"           | true
  mistyped    | "Power suply"   | true
  part        | "PS-15"         | true
}

test "a paste asks about just the components that it would add, unless they're the first" (
  drawn: Set<Heading>,
  is_empty: Bool,
) {
  headings = Heading.all.filter(it => drawn.has(it))
  cells = "Model{headings.map(it => "\t{it.text}").join("")}\nA{"\tx".repeat(headings.size)}"
  change = Change.paste_models(cells, "new")
  family = if is_empty { Family.empty() } else { family_of([model], []) }
  question = about(change, family, changes.applied(family, change))
  named = Heading.all.filter(it => (question?.detail else "").contains("“{it.text}”"))
  expect named == headings.filter(it => it.is_new and not is_empty)
  expect (question is none) == named.is_empty()
}

test "a paste asks about just the parts that it would drop from among several" {
  family = family_of([lamp_with("A", ["12 W", "18 W", "TBD"], ["warm"])], [])
  for (cells, expected) in [
    ("Model,Power supply\nA,12 W", "A would lose Power supply “18 W” and “TBD”"),
    ("Model,Power supply\nA,", "A would lose Power supply “12 W”, “18 W” and “TBD”"),
    ("Model,Power supply,Power supply,Power supply\nA,TBD,18\u{a0}W,12 W", ""),
    ("Model,LED\nA,cool", ""),
    ("Model,Power supply\nB,12 W", ""),
  ] {
    change = Change.paste_models(cells, "new")
    expect (about(change, family, changes.applied(family, change))?.detail else "").cut('.').0
      == expected
  }
}

test "a paste that both drops a part and adds a component asks about both" {
  family = family_of([lamp_with("A", ["12 W", "18 W"], ["warm"])], [])
  change = Change.paste_models("Model,Power supply,Power supply 2\nA,12 W,18 W", "new")
  detail = about(change, family, changes.applied(family, change))?.detail else ""
  expect detail.contains("lose Power supply “18 W”")
    and detail.contains("have “Power supply 2” yet")
}
