import ./changes
import ./declaration
import ./family { ReportId }
import ./fixtures {
  ReportSketch, Sources, failure, family_of, glare, january, lamp, lamp_with, led, pass, refusal,
  safety, sketched, supply,
}

fn renamed(family: Family, part: Str, new_name: Str) -> Family {
  changes.applied(family, :rename_part(Rename { component: supply, part, new_name }))
}

fn why_not(family: Family, part: Str, new_name: Str) -> Text {
  refusal(family, :rename_part(Rename { component: supply, part, new_name })) else ""
}

// `one` and `other` are the supply in two spellings. The LED has the same name.
fn family_with(one: Str, other: Str) -> Family {
  (a, b) = (lamp("A", one, "12 W"), lamp("B", other, "12 W"))
  family_of(
    [a, lamp_with("B", ["18 W", other, "TBD", ""], ["12 W"]), lamp("C", "12 w", "")],
    [
      pass("R1", safety, a),
      failure("R2", glare, b),
      Report { ..pass("R3", safety, b), is_withdrawn: true },
      Report { ..pass("R4", safety, a), valid_until: january(11), standard: "Old" },
      Report { ..pass("R5", safety, a), build: Build {} },
      pass("R6", safety, lamp("C", "12W", "12 W")),
    ],
  )
}

test "a rename reaches each identical spelling in every model and report, and nothing else" {
  expect renamed(family_with("12 W", " 12\u{a0}W\u{200b}"), "12 W", "New")
    == family_with("New", "New")
}

test "a new name that's blank, or that says nobody knows, is refused" {
  expect why_not(
    family_with("12 W", "12 W"),
    "12 W",
    each("", " \u{200b}", "tbd", "? ?", "Unknown"),
  ) == "Give the part's new name. A blank, “TBD” or the like isn't one."
}

const own = lamp("A", "12 W", "warm")
const failed = failure("F", safety, lamp("B", "18 W", "warm"), issued: 12)

test "a rename is refused if a failure would then take a model off, even on a day that's past" {
  (part, new_name) = each(("12 W", "18 w"), ("12 W", "18w"), ("18 W", "12-W"), ("18 W", "-"))
  var family = family_of([own], [pass("S", safety, own), pass("G", glare, own), failed])
  if each(false, true) { family.reports.push(pass("Later", safety, own, issued: 14)) }
  expect why_not(family, part, new_name)
    == "That name can't be told from another part's, so a failure would take A off the declaration, today or on another day. Choose another name, or use Replace a part."
}

test "a failure on a name like the new one is no reason to refuse, if no model is ever lost" {
  reports = match each("passed since", "never declared") {
    "passed since" => [pass("S", safety, own, issued: 13), pass("G", glare, own), failed]
    else => [pass("S", safety, own), failure("G", glare, own), failed]
  }

  expect why_not(family_of([own], reports), "12 W", "18 w") == ""
}

const advice = "To mend a slip, correct the part in that model's or report's own form."

test "a rename is refused if another part of the component has the new name, wherever that is" {
  other = lamp_with("B", ["9 W", "18 W"], ["warm"])
  withdrawn = Report { ..pass("R", safety, lamp("A", "6 W", "warm")), is_withdrawn: true }
  family = family_of([own, other], [withdrawn])
  for (new_name, expected) in [
    ("18 W", "Another part is already named “18 W”, in 1 model and 0 reports"),
    ("6\u{a0}W", "Another part is already named “6\u{a0}W”, in 0 models and 1 report"),
    ("18 w", ""),
    ("12\u{a0}W", ""),
    ("warm", ""),
  ] {
    expect why_not(family, "12 W", new_name).cut('.').0 == expected
  }
}

test "two entries of one number stay apart, since only another part's name would make them alike" {
  twin = Report { ..pass("N1", safety, lamp("A", "18 W", "warm")), id: ReportId("twin") }
  family = family_of([own], [pass("N1", safety, own), twin])
  for new_name in ["9 W", "18 w"] {
    expect renamed(family, "12 W", new_name).reports.map(report => report.build.parts[supply])
      == [new_name, "18 W"]
  }

  expect why_not(family, "12 W", "18 W")
    == "Another part is already named “18 W”, in 0 models and 1 report. {advice}"
}

const near_failure = failure("F", safety, lamp("A", "12w", "warm"))

test "a rename is refused if a failure on a near spelling would stop counting, whichever is renamed" {
  models = [own, lamp("B", "9 W", "warm"), lamp_with("C", ["9 W", "12 W"], [])]
  family = family_of(models, [near_failure])
  escape = "F failed with “12w”, and would stop counting against the parts of A and C. {advice}"
  expect why_not(family, each("12 W", "12w"), "New") == escape
  expect why_not(family, "12 W", "12-W") == ""
  expect why_not(family, "12 W", "9 W")
    == "Another part is already named “9 W”, in 2 models and 0 reports. {escape}"
}

test "the same goes for the parts of any pass of its test, though no model has them" {
  passed = pass("P", safety, own, issued: each(9, 10, 11))
  report =
    each(passed, Report { ..passed, is_withdrawn: true }, Report { ..passed, standard: "Old" })
  expect why_not(family_of([], [report, near_failure]), each("12 W", "12w"), "New")
    == "F failed with “12w”, and would stop counting against the parts of P. {advice}"
}

test "a pass of another test, or another failure, is nothing for a failure to count against" {
  report = each(pass("P", glare, own), failure("F2", safety, own))
  expect why_not(family_of([], [report, near_failure]), "12 W", "New") == ""
}

test "a failure that would count just as it does is no reason to refuse" {
  report = each(
    failure("F", safety, own),
    failure("F", safety, lamp("A", "TBD", "warm")),
    Report { ..near_failure, test: glare.id },
    Report { ..near_failure, is_withdrawn: true },
  )
  expect why_not(family_of([own], [pass("P", safety, own), report]), "12 W", "New") == ""
}

fn declared(family: Family, day: Int) -> List<Text> {
  declaration.draft(family, january(day)).declared.map(entry => entry.model.name)
}

test "a name that's like no other part's is accepted, and leaves the declaration as it was" (
  models: List<Sources>,
  sketches: List<ReportSketch>,
  is_coupled: Bool,
  is_of_led: Bool,
  is_respelling: Bool,
) {
  family = sketched(models, sketches, is_coupled)
  after = changes.applied(family, :rename_part(Rename {
    component: if is_of_led { led } else { supply },
    part: "P2",
    new_name: if is_respelling { "p 2" } else { "Q" },
  }))

  for day in 13..=17 { expect declared(after, day) == declared(family, day) }
}
