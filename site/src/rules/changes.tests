import ./family { Report }
import ./fixtures {
  Part, ReportSketch, Sources, family_of, glare, january, lamp, lamp_with, led, numbered, pass,
  refusal, safety, sketched, supply,
}
import ./preview { impact }
import ./report_draft { draft_of }

const a = lamp("A", "12 W", "warm")
const b = lamp("B", "18 W", "warm")
const report = pass("R1", safety, a)
const lamps = family_of([a, b], [report, pass("R2", glare, a)])

test "saving replaces an entry in its place, and saving twice adds just one" {
  renamed = applied(lamps, :save_model(Model { ..a, name: "Z" }))
  expect renamed.models.map(model => model.name) == ["Z", "B"]

  add = Change.save_model(lamp("C", "12 W", "cool"))
  expect applied(applied(lamps, add), add).models.size == 3
}

test "replacing a part changes just the models that have it" {
  after = applied(lamps, :replace_part(supply, "12 W", "15 W"))
  expect after.models == [lamp("A", "15 W", "warm"), b]
}

test "a replacement leaves a model's other parts, and a second source leaves them all" {
  family = family_of([a, b, lamp_with("C", ["12\u{a0}W", "TBD", "18 W"], ["warm"])], [])
  (change, supplies) = each(
    (Change.replace_part(supply, "12 W", "9 W"), "9 W; 18 W; 9 W/TBD/18 W"),
    (Change.replace_part(supply, "12 W", "18 W"), "18 W; 18 W; 18 W/TBD"),
    (Change.add_source(supply, "18 W", "9 W"), "12 W; 18 W/9 W; 12\u{a0}W/TBD/18 W/9 W"),
    (Change.add_source(supply, "18 W", "12 W"), "12 W; 18 W/12 W; 12\u{a0}W/TBD/18 W"),
  )
  expect applied(family, change).models.map(it => it.parts[supply].join("/")).join("; ") == supplies
}

test "a replacement has to be named" {
  part = each("\u{a0}", "TBD", "\u{200b}", "\u{ad} \u{2060}")
  expect refusal(lamps, :replace_part(supply, "12 W", part)) == "Name the new part."
}

test "a second source has to be named, and to stay within the limit" {
  expect refusal(lamps, :add_source(supply, "12 W", each("", "TBD"))) == "Name the new part."
  full = family_of([lamp_with("C", numbered(32), ["warm"])], [])
  expect applied(full, :add_source(supply, "N0", "9 W")) fails Problem {
    message: "C would have more than 32 builds for Safety, which is the limit.",
  }
}

test "a second source that's entered in a model's form never declares it" (
  sources: Sources,
  added: Part,
  sketches: List<ReportSketch>,
  is_coupled: Bool,
) {
  family = sketched([sources], sketches, is_coupled)
  var model = copy family.models[0]
  if model.sources(supply).is_empty() { return }
  model.parts[supply].insert(0, added.text)
  expect impact(family, applied(family, :save_model(model.tidied())), january(15)).gained.is_empty()
}

test "removing a test takes its reports, and removing a component leaves no trace of it" {
  expect applied(lamps, :remove_test(glare.id)).reports == [report]

  expect refusal(lamps, :remove_component(led))
    == "LED can't be removed while it affects a test. On Tests, first untick it for Glare."
  after = applied(applied(lamps, :set_relevance(glare.id, led, false)), :remove_component(led))
  expect after.tests == [safety, Test { ..glare, relevant: [] }]
  expect after.models[0].parts.size == 1 and after.reports[0].build.parts.size == 1
}

test "a component is relevant to a test once, however often it's marked" {
  expect applied(lamps, :set_relevance(safety.id, supply, true)) == lamps
  expect applied(lamps, :set_relevance(safety.id, led, true)).tests
    == [Test { ..safety, relevant: [supply, led] }, glare]
}

test "a new edition, a tick or a component is accepted, and leaves the reports as they were" {
  change = each(
    Change.save_test(Test { ..safety, standard: "S:2027" }),
    Change.set_relevance(safety.id, led, true),
    Change.set_relevance(safety.id, supply, false),
    Change.save_component(Component { id: supply, name: "Driver" }),
    Change.save_component(Component { id: ComponentId("cord"), name: "Cord" }),
    Change.save_details(Details { product: "Lamp" }),
  )
  after = applied(lamps, change)
  expect after != lamps and after.reports == lamps.reports
}

test "saving or removing a report leaves another with the same number" {
  twin = Report { ..report, id: ReportId("twin"), test: glare.id }
  family = family_of([a], [twin, report])
  withdrawn = Report { ..report, is_withdrawn: true }
  expect applied(family, :save_report(draft_of(withdrawn))).reports == [twin, withdrawn]
  expect applied(family, :remove_report(report.id)).reports == [twin]
}
