import ./changes { applied }
import ./family { Component, ComponentId, Model, ModelId, ReportId, TestId }
import ./family_file
import ./fixtures { family_of, glare, january, lamp, pass, refusal, safety }
import ./report_draft { draft_of }

const a = lamp("A", "12 W", "warm")
const b = lamp("B", "18 W", "warm")
const report = pass("R1", safety, a)
const lamps = family_of([a, b], [report, pass("R2", glare, a)])

test "a mistake is refused with its reason" {
  expect refusal(lamps, :save_model(lamp("a", "", ""))) == "There is already a model named a."
  expect refusal(lamps, :save_model(lamp(" ", "", ""))) == "Give the model a name."
  expect refusal(lamps, :save_test(Test { ..safety, standard: "" }))
    == "Give the standard for Safety."
  expect refusal(lamps, :set_relevance(safety.id, ComponentId("gone"), true))
    == "Safety depends on a component that no longer exists."
  expect refusal(lamps, :save_report(draft_of(Report { ..report, sample: " " })))
    == "Say which model was tested."
  expect refusal(lamps, :save_report(draft_of(Report { ..report, standard: " " })))
    == "Give the standard that it was tested to."
  expect refusal(lamps, :save_report(draft_of(Report { ..report, valid_until: january(9) })))
    == "R1 can't expire before it's issued."
  expect refusal(lamps, :save_report(draft_of(Report { ..report, test: TestId("gone") })))
    == "R1 is for a test that no longer exists."
}

test "nothing but spaces and invisible characters is no standard" {
  blank = each("\u{200b}", "\u{ad} \u{2060}")
  expect refusal(lamps, :save_test(Test { ..safety, standard: blank }))
    == "Give the standard for Safety."
  expect refusal(lamps, :save_report(draft_of(Report { ..report, standard: blank })))
    == "Give the standard that it was tested to."
}

const plain_name = "A-1 EU"

// Each choice gives a name that's drawn just as `plain_name` is.
fn look_alike() -> Text {
  hyphen = each("-", "\u{2010}", "\u{2011}", "-\u{ad}")
  space = each(" ", "  ", "\u{a0}", "\n", " \u{200b} ")
  "A{hyphen}1{space}EU{each("", " \u{200b}")}"
}

fn with_entry(kind: Str, id: Str, name: Str) -> Change {
  match kind {
    "component" => :save_component(Component { id: ComponentId(id), name })
    "model" => :save_model(Model { id: ModelId(id), name })
    else => :save_test(Test { ..safety, id: TestId(id), name })
  }
}

test "no form gives two entries names that look the same" {
  kind = each("component", "model", "test")
  family = applied(lamps, with_entry(kind, "one", plain_name))
  expect applied(family, with_entry(kind, "other", look_alike())) fails Problem { .. }
  for name in ["A1 EU", "A-1EU", "A-1-EU"] {
    expect applied(family, with_entry(kind, "other", name)) != family
  }
}

test "a pasted or typed name means the entry that it looks like" {
  var family = applied(lamps, with_entry("component", "one", plain_name))
  family = applied(family, with_entry("model", "one", plain_name))
  name = look_alike()
  pasted = applied(family, :paste_models("Model\t\"{name}\"\n\"{name}\"\tnew", "id"))
  expect pasted.components == family.components and pasted.models.size == 3
  expect pasted.models[2].sources(ComponentId("one")) == ["new"]
  expect family.model_named(name)?.id == ModelId("one")
}

test "saved work that already has two such names still opens, and can be mended" {
  twin = lamp("A\u{a0}1", "18 W", "warm")
  family = family_file.read(family_file.write(family_of([lamp("A 1", "12 W", "warm"), twin], [])))
  expect family.model_named(twin.name) == twin
  expect applied(family, :paste_models("Model,LED\n{twin.name},cool", "id")).models[0]
    == family.models[0]
  expect applied(family, :save_report(draft_of(report))).reports == [report]
  expect applied(family, :remove_model(twin.id)).models.size == 1
}

test "an edit is as lenient as saved work about an invisible name, number or sample" {
  change = each(
    Change.save_model(lamp("\u{200b}", "", "")),
    Change.save_report(draft_of(Report { ..report, number: "\u{200b}" })),
    Change.save_report(draft_of(Report { ..report, sample: "\u{200b}" })),
  )
  expect refusal(lamps, change) is none
}

test "an older invisible standard, or an older pair of names, holds up just its own form" {
  (older_test, twin) = (Test { ..safety, standard: "\u{200b}" }, lamp("A\u{200b}", "", ""))
  family = Family { ..family_of([a, twin], []), tests: [older_test, glare] }
  expect family_file.read(family_file.write(family)) == family
  expect refusal(family, each(Change.save_model(b), Change.save_test(glare))) is none
  expect refusal(family, :save_test(older_test)) == "Give the standard for Safety."
  expect refusal(family, :save_model(a)) == "There is already a model named A."
}

test "of two mistakes, a name that's taken is given first, and an invisible standard last" {
  gone = Test { ..safety, standard: "\u{200b}", relevant: [ComponentId("gone")] }
  expect refusal(lamps, :save_test(Test { ..gone, name: "Gla\u{ad}re" }))
    == "There is already a test named Gla\u{ad}re."
  expect refusal(lamps, :save_test(gone)) == "Safety depends on a component that no longer exists."

  again = Report { ..report, id: ReportId("again"), standard: "\u{200b}" }
  expect refusal(lamps, :save_report(draft_of(again)))
    == "R1 is already entered for this test and sample."
}
