import ./declaration
import ./family { Component, Model, Report, Test }
import ./fixtures {
  Part, ReportSketch, Sources, failure, family_of, glare, january, lamp, lamp_with, numbered, pass,
  safety, sketched,
}

// Whether a lamp with this supply is declared, once its family has been through a file.
fn is_declared(supply_part: Str, reports: [Report]) -> Bool {
  model = lamp("A", supply_part, "warm")
  family = read(write(family_of([model], reports + [pass("G", glare, model)])))
  not declaration.draft(family, january(15)).declared.is_empty()
}

// A plain space, a tab, a no-break space, a wide space and a byte order mark.
const spaces = [" ", "\t", "\u{a0}", "\u{3000}", "\u{feff}"]

test "in a file, a part of nothing but spaces is a blank" {
  space = spaces[each(0..spaces.size)]
  (blank, named) = (lamp("A", space, "warm"), lamp("A", "p", "warm"))
  expect not is_declared(space, [pass("R", safety, blank)])
  expect not is_declared("p", [pass("R", safety, named), failure("F", safety, blank, issued: 12)])
}

test "in a file, spaces around a part hide neither a failure nor a pass" {
  space = spaces[each(0..spaces.size)]
  part = each("p{space}", "{space}p")
  (plain, spaced) = (lamp("A", "p", "warm"), lamp("A", part, "warm"))
  expect not is_declared("p", [pass("R", safety, plain), failure("F", safety, spaced, issued: 12)])
  expect not is_declared(part, [pass("R", safety, spaced), failure("F", safety, plain, issued: 12)])
  expect is_declared("p", [pass("R", safety, spaced)])
  expect is_declared(part, [pass("R", safety, plain)])
}

test "a space inside a part counts, and so does its case, but not its kind or its length" {
  reports = [pass("R", safety, lamp("A", "12 W", "warm"))]
  expect is_declared(each("12 W", "12  W", "12\u{a0}W"), reports)
  expect not is_declared(each("12W", "12 w"), reports)
}

test "a file in which two entries share an id is refused" {
  model = lamp("A", "p", "warm")
  var family = family_of([model], [pass("R", safety, model)])
  match each("component", "model", "test", "report") {
    "component" => family.components.push(Component { ..family.components[0], name: "Other" })
    "model" => family.models.push(Model { ..model, name: "Other" })
    "test" => family.tests.push(Test { ..safety, name: "Other" })
    else => family.reports.push(Report { ..family.reports[0], number: "Other" })
  }

  expect read(write(family)) fails Problem { message: "Two entries have the same id." }
}

test "a family reads back as it was written" (models: List<Sources>, sketches: List<ReportSketch>) {
  family = sketched(models, sketches)
  expect read(write(family)) == family
}

test "in a file, spaces around a standard don't make it another edition" {
  space = spaces[each(0..spaces.size)]
  report = pass("R", safety, lamp("A", "p", "warm"))
  expect is_declared("p", [Report { ..report, standard: each("S:2020{space}", "{space}S:2020") }])
  expect not is_declared("p", [Report { ..report, standard: "S:2020{space}A1" }])
}

test "a file whose standard is invisible still opens, but that's a blank and matches nothing" {
  model = lamp("A", "p", "warm")
  test = Test { ..safety, standard: "\u{200b}" }
  family = Family { ..family_of([model], [pass("R", test, model)]), tests: [test] }
  expect read(write(family)) == family
  expect declaration.draft(family, january(15)).declared.is_empty()
}

test "in a file, a part that nobody knows yet is a blank" {
  part = each("?", "???", "? ?", "？", "TBD", "tbc", "Tba", "UNKNOWN", " T\u{200b}BD\u{a0}")
  (unknown, named) = (lamp("A", part, "warm"), lamp("A", "p", "warm"))
  expect not is_declared(part, [pass("R", safety, unknown)])
  expect not is_declared("p", [pass("R", safety, named), failure("F", safety, unknown, issued: 12)])
}

test "all else is a part" {
  part = each("None", "N/A", "PS-18?", "TBD 2", "T.B.D.", "TBD?", "Unknown brand")
  (model, other) = (lamp("A", part, "warm"), lamp("A", "p", "warm"))
  expect is_declared(part, [pass("R", safety, model)])
  expect is_declared("p", [pass("R", safety, other), failure("F", safety, model, issued: 12)])
}

// The page wrote this before a model could have second sources.
const earlier_work = [
  `{"details":{"product":"","number":"","manufacturer":"","address":"","legislation":"",`,
  `"signatory":"","place":""},"components":[{"id":"supply","name":"Power supply"},`,
  `{"id":"led","name":"LED"}],"models":[{"id":"A","name":"A","description":"Tall",`,
  `"build":{"parts":{"supply":"PS-12 or PS-15","led":"warm"}}}],"tests":[{"id":"safety",`,
  `"name":"Safety","standard":"S:2020","relevant":["supply"]},{"id":"glare","name":"Glare",`,
  `"standard":"G:2020","relevant":["led"]}],"reports":[{"id":"R1","number":"R1","lab":"",`,
  `"test":"safety","standard":"S:2020","sample":"A","build":{"parts":{"supply":"PS-12 or PS-15",`,
  `"led":"warm"}},"outcome":"passed","issued":"2027-01-10","is_withdrawn":false}]}`,
].join("")

test "work from before second sources opens, and “PS-12 or PS-15” is one part" {
  model = Model { ..lamp("A", "PS-12 or PS-15", "warm"), description: "Tall" }
  expect read(earlier_work) == family_of([model], [pass("R1", safety, model)])
}

test "second sources read back as they were written" (supplies: List<Part>) {
  family = family_of([lamp_with("A", supplies.map(part => Text(part.text)), ["warm", "cool"])], [])
  expect read(write(family)) == family
}

test "a file that gives a model more than 32 builds is refused" {
  expect read(write(family_of([lamp_with("A", ["p"], numbered(33))], []))) fails Problem {
    message: "A would have more than 32 builds for Glare, which is the limit.",
  }
}
