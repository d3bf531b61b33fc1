// Small families for the rules' tests.
import time { Date }
import ./changes { Change }
import ./family {
  Build, Component, ComponentId, Family, Model, ModelId, Report, ReportId, Test, TestId,
}

pub const supply = ComponentId("supply")
pub const led = ComponentId("led")

pub const safety = Test {
  id: TestId("safety"),
  name: "Safety",
  standard: "S:2020",
  relevant: [supply],
}

pub const glare = Test { id: TestId("glare"), name: "Glare", standard: "G:2020", relevant: [led] }

// A day in January 2027.
pub fn january(day: Int) -> Date { Date.of(2027, 1, day) else panic("January has 31 days") }

pub fn lamp(name: Str, supply_part: Str, led_part: Str) -> Model {
  lamp_with(name, [supply_part], [led_part])
}

pub fn lamp_with(name: Str, supply_parts: [Text], led_parts: [Text]) -> Model {
  var model = Model { id: ModelId(name), name }
  model.parts[supply] = supply_parts
  model.parts[led] = led_parts
  model
}

// The model's first part for each component, exactly as it's written.
pub fn build_of(model: Model) -> Build {
  var build = Build {}
  for component, parts in model.parts {
    if parts.first() is some(part) { build.parts[component] = part }
  }

  build
}

pub fn pass(number: Str, test: Test, model: Model, issued: Int = 10) -> Report {
  Report {
    id: ReportId(number),
    number,
    test: test.id,
    standard: test.standard,
    sample: model.name,
    build: build_of(model),
    outcome: :passed,
    issued: january(issued),
  }
}

pub fn failure(number: Str, test: Test, model: Model, issued: Int = 10) -> Report {
  Report { ..pass(number, test, model, issued), outcome: :failed }
}

pub fn family_of(models: [Model], reports: [Report]) -> Family {
  Family {
    components: [
      Component { id: supply, name: "Power supply" },
      Component { id: led, name: "LED" },
    ],
    models,
    tests: [safety, glare],
    reports,
  }
}

// Generated families draw on few parts and days, so that builds match and dates tie.
pub table Part | text: Str {
  first        | "P1"
  second       | "P2"
  blank        | ""
  padded       | "P1 "
  spaces       | " "
  undecided    | "TBD"
  invisible    | "\u{200b}"
  disguised    | "P\u{ad}2"
}

pub type Day = Int where 13 <= it <= 16
pub type Kind = good | failed | withdrawn | expiring | superseded
pub data ReportSketch { is_safety: Bool, parts: (Part, Part), issued: Day, kind: Kind }

pub type Parts = List<Part> where it.size <= 3
pub type Sources = (Parts, Parts)

// Each model has up to three supplies and three LEDs. If `is_coupled`, Glare depends on both.
pub fn sketched(models: [Sources], sketches: [ReportSketch], is_coupled: Bool = false) -> Family {
  var family = family_of([], [])
  for i, (supplies, leds) in models {
    family.models.push(
      lamp_with("M{i}", supplies.map(it => Text(it.text)), leds.map(it => Text(it.text)))
    )
  }

  for i, sketch in sketches {
    sample = lamp("M0", sketch.parts.0.text, sketch.parts.1.text)
    report = pass("R{i}", if sketch.is_safety { safety } else { glare }, sample, sketch.issued)
    family.reports.push(match sketch.kind {
      :good => report
      :failed => Report { ..report, outcome: :failed }
      :withdrawn => Report { ..report, is_withdrawn: true }
      :expiring => Report { ..report, valid_until: report.issued }
      :superseded => Report { ..report, standard: "Old" }
    })
  }

  if is_coupled { family.tests[1].relevant.push(supply) }
  family
}

// Different parts, as many as are asked for.
pub fn numbered(count: Int) -> List<Text> { List.filled_by(count, i => "N{i}") }

// Why the edit isn't saved, if it isn't.
pub fn refusal(family: Family, change: Change) -> Text? {
  _ = changes.applied(family, change) catch problem { return problem.message }
  none
}
