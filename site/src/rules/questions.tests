import ./fixtures { failure, family_of, glare, lamp, lamp_with, pass, safety, supply }
import ./report_draft { draft_of }

const model = lamp("A", "12 W", "warm")

fn is_asked(change: Change, family: Family) -> Bool {
  about(change, family, changes.applied(family, change)) is not none
}

test "a new report is asked about only if both have a relevant part, and it isn't identical" {
  for (model_part, reported, asks) in [
    ("12 W", "12 w", true),
    ("12 W", "12\u{a0}W", false),
    ("12 W", "", false),
    ("TBD", "9 W", false),
  ] {
    change = Change.save_report(draft_of(pass("R", safety, lamp("a", reported, "cool"))))
    expect is_asked(change, family_of([lamp("A", model_part, "warm")], [])) == asks
  }
}

test "a report is asked about only if its part is none of the model's" {
  family = family_of([lamp_with("A", ["12 W", "18 W", "TBD"], ["warm"])], [])
  details = ["12 W", "18\u{a0}W", "", "9 W"].map(part => {
    change = Change.save_report(draft_of(pass("R", safety, lamp("A", part, "warm"))))
    Text((about(change, family, changes.applied(family, change))?.detail else "").cut('.').0)
  })

  expect details
    == ["", "", "", "Power supply is “9 W” in the report, but “12 W” or “18 W” or “TBD” in A"]
}

test "the spaces that a form trims from a file's report are no edit of it" {
  filed = pass("R", safety, lamp(" A", "9 W ", ""))
  tidied = Report { ..filed, sample: "A", build: filed.build.trimmed(), lab: "Other" }
  expect not is_asked(:save_report(draft_of(tidied)), family_of([model], [filed]))
}

table Heading | text: Str       | is_new: Bool {
  supply      | "power  SUPPLY" | false
  led         | "LED"           | false
  description | "Description"   | false
  short       | "PSU"           | true
  mistyped    | "Power suply"   | true
  part        | "PS-15"         | true
}

test "a paste asks about just the components that it would add, unless they're the first" (
  drawn: Set<Heading>,
  is_empty: Bool,
) {
  headings = Heading.all.filter(it => drawn.has(it))
  cells = "Model{headings.map(it => "\t{it.text}").join("")}\nA{"\tx".repeat(headings.size)}"
  change = Change.paste_models(cells, "new")
  family = if is_empty { Family.empty() } else { family_of([model], []) }
  question = about(change, family, changes.applied(family, change))
  named = Heading.all.filter(it => (question?.detail else "").contains("“{it.text}”"))
  expect named == headings.filter(it => it.is_new and not is_empty)
  expect (question is none) == named.is_empty()
}

test "a paste asks about just the parts that it would drop from among several" {
  family = family_of([lamp_with("A", ["12 W", "18 W", "TBD"], ["warm"])], [])
  for (cells, expected) in [
    ("Model,Power supply\nA,12 W", "A would lose Power supply “18 W” and “TBD”"),
    ("Model,Power supply\nA,", "A would lose Power supply “12 W”, “18 W” and “TBD”"),
    ("Model,Power supply,Power supply,Power supply\nA,TBD,18\u{a0}W,12 W", ""),
    ("Model,LED\nA,cool", ""),
    ("Model,Power supply\nB,12 W", ""),
  ] {
    change = Change.paste_models(cells, "new")
    expect (about(change, family, changes.applied(family, change))?.detail else "").cut('.').0
      == expected
  }
}

test "a paste that both drops a part and adds a component asks about both" {
  family = family_of([lamp_with("A", ["12 W", "18 W"], ["warm"])], [])
  change = Change.paste_models("Model,Power supply,Power supply 2\nA,12 W,18 W", "new")
  detail = about(change, family, changes.applied(family, change))?.detail else ""
  expect detail.contains("lose Power supply “18 W”")
    and detail.contains("have “Power supply 2” yet")
}

fn about_rename(family: Family, part: Str, new_name: Str) -> Question? {
  change = Change.rename_part(Rename { component: supply, part, new_name })
  about(change, family, changes.applied(family, change))
}

test "a rename asks if another part of the component has the new name, in a model or a report" {
  other = lamp_with("B", ["9 W", "18 W"], ["warm"])
  family = family_of([model, other], [pass("R", safety, lamp("A", "6 W", "warm"))])
  for (new_name, expected) in [
    ("18 W", "“18 W” is already in 1 model and 0 reports"),
    ("6\u{a0}W", "“6\u{a0}W” is already in 0 models and 1 report"),
    ("18 w", ""),
    ("12\u{a0}W", ""),
    ("warm", ""),
  ] {
    expect (about_rename(family, "12 W", new_name)?.detail else "").cut('.').0 == expected
  }
}

test "a rename asks if a failure on a near spelling would stop counting, whichever is renamed" {
  failed = failure("F", safety, lamp("A", "12w", "warm"))
  family =
    family_of([model, lamp("B", "9 W", "warm"), lamp_with("C", ["9 W", "12 W"], [])], [failed])
  expect about_rename(family, each("12 W", "12w"), "New") == Question {
    title: "Should a failure stop counting?",
    detail: "F failed with “12w”, and would stop counting against A and C. If it's one part in two spellings, first give them the same one.",
  }

  expect about_rename(family, "12 W", "12-W") is none
  expect about_rename(family, "12 W", "9 W")?.title
    == "Are “12 W” and “9 W” the same part? Should a failure stop counting?"
}

test "a rename doesn't ask about a failure that would count just as it does" {
  near = lamp("A", "12w", "warm")
  failed = each(
    failure("F", safety, model),
    failure("F", safety, lamp("A", "TBD", "warm")),
    failure("F", glare, near),
    Report { ..failure("F", safety, near), is_withdrawn: true },
  )
  expect about_rename(family_of([model], [failed]), "12 W", "New") is none
}
