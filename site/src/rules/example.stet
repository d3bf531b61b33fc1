// An invented family of twelve desk lamps. Its dates count from today, so that it never goes stale.
import time { Date }
import ./family {
  Build, Component, ComponentId, Details, Family, Model, ModelId, Report, ReportId, Test, TestId,
}

const supply = Component { id: ComponentId("supply"), name: "Power supply" }
const led = Component { id: ComponentId("led"), name: "LED module" }
const control = Component { id: ComponentId("control"), name: "Control board" }
const diffuser = Component { id: ComponentId("diffuser"), name: "Diffuser" }
const housing = Component { id: ComponentId("housing"), name: "Housing" }
const finish = Component { id: ComponentId("finish"), name: "Finish" }
const components: List<Component> = [supply, led, control, diffuser, housing, finish]

const safety = required("Electrical safety", "EN 60598-2-4:2018", [supply, control, housing])
const emissions = required("Radio emissions", "EN IEC 55015:2019", [supply, control])
const immunity = required("Immunity", "EN IEC 61547:2023", [supply, control])
const eye_safety = required("Eye safety", "EN 62471:2008", [led, diffuser])
const flicker = required("Flicker", "IEC TR 61547-1:2020", [led, control])

const models: List<Model> = [
  lamp("A-100", "Basic, warm, white", ["PS-12", "3000 K", "Switch S1", "Opal", "ABS", "White"]),
  lamp("A-101", "Basic, warm, black", ["PS-12", "3000 K", "Switch S1", "Opal", "ABS", "Black"]),
  lamp("A-110", "Basic, cool, white", ["PS-12", "5000 K", "Switch S1", "Opal", "ABS", "White"]),
  lamp("A-111", "Basic, cool, black", ["PS-12", "5000 K", "Switch S1", "Opal", "ABS", "Black"]),
  lamp("A-200", "Dimmable, warm, silver", [
    "PS-18", "3000 K", "Dimmer D2", "Opal", "Steel", "Silver",
  ]),
  lamp("A-201", "Dimmable, warm, black", [
    "PS-18", "3000 K", "Dimmer D2", "Opal", "Steel", "Black",
  ]),
  lamp("A-210", "Dimmable, cool, silver", [
    "PS-18", "5000 K", "Dimmer D2", "Opal", "Steel", "Silver",
  ]),
  lamp("A-220", "Studio, clear lens", ["PS-18", "5000 K", "Dimmer D2", "Clear", "Steel", "Black"]),
  lamp("A-300", "USB-C, warm, silver", [
    "PS-30 rev B", "3000 K", "Dimmer D2", "Opal", "Steel", "Silver",
  ]),
  lamp("A-301", "USB-C, warm, black", [
    "PS-30 rev B", "3000 K", "Dimmer D2", "Opal", "Steel", "Black",
  ]),
  lamp("A-310", "USB-C, cool, silver", [
    "PS-30 rev B", "5000 K", "Dimmer D2", "Opal", "Steel", "Silver",
  ]),
  lamp("A-400", "Motion sensor, warm", ["PS-12", "3000 K", "Sensor M1", "Opal", "ABS", "White"]),
]

const details = Details {
  product: "Arc LED desk lamp",
  number: "DoC-ARC-004",
  manufacturer: "Example Lighting AB",
  address: "Exempelgatan 12, Malmö, Sweden",
  legislation: "Low Voltage Directive 2014/35/EU\nEMC Directive 2014/30/EU",
  signatory: "Ingrid Holm, Compliance Engineer",
  place: "Malmö",
}

pub fn desk_lamps(today: Date) -> Family {
  tests: List<Test> = [safety, emissions, immunity, eye_safety, flicker]
  Family {
    details,
    components,
    models,
    tests,
    reports: sound_reports(today) + troubled_reports(today),
  }
}

fn sound_reports(today: Date) -> List<Report> {
  [
    pass("SAF-101", safety, "A-100", shifted(today, -700)),
    pass("SAF-102", safety, "A-200", shifted(today, -520)),
    pass("SAF-104", safety, "A-400", shifted(today, -810)),
    pass("EMI-201", emissions, "A-100", shifted(today, -694)),
    Report {
      ..pass("EMI-202", emissions, "A-200", shifted(today, -515)),
      valid_until: shifted(today, 45),
    },
    pass("EMI-204", emissions, "A-400", shifted(today, -805)),
    pass("IMM-301", immunity, "A-100", shifted(today, -693)),
    pass("IMM-302", immunity, "A-200", shifted(today, -514)),
    pass("EYE-401", eye_safety, "A-100", shifted(today, -680)),
    pass("EYE-402", eye_safety, "A-110", shifted(today, -610)),
    pass("FLK-501", flicker, "A-100", shifted(today, -679)),
    pass("FLK-502", flicker, "A-110", shifted(today, -609)),
    pass("FLK-503", flicker, "A-200", shifted(today, -500)),
    Report {
      ..pass("FLK-504", flicker, "A-210", shifted(today, -330)),
      valid_until: shifted(today, 400),
    },
  ]
}

// One supply has been revised since its tests, one standard has a new edition, one lens failed, and
// one report has expired.
fn troubled_reports(today: Date) -> List<Report> {
  [
    with_old_supply(pass("SAF-103", safety, "A-300", shifted(today, -300))),
    with_old_supply(pass("EMI-203", emissions, "A-300", shifted(today, -295))),
    with_old_supply(pass("IMM-303", immunity, "A-300", shifted(today, -294))),
    Report {
      ..pass("IMM-304", immunity, "A-400", shifted(today, -804)),
      standard: "EN 61547:2009",
    },
    Report { ..pass("EYE-403", eye_safety, "A-220", shifted(today, -21)), outcome: :failed },
    Report {
      ..pass("FLK-505", flicker, "A-400", shifted(today, -790)),
      valid_until: shifted(today, -60),
    },
  ]
}

fn required(name: Str, standard: Str, relevant: [Component]) -> Test {
  Test { id: TestId(name), name, standard, relevant: relevant.map(component => component.id) }
}

fn lamp(name: Str, description: Str, parts: [Str]) -> Model {
  var model = Model { id: ModelId(name), name, description }
  for i, component in components { model.parts[component.id] = [parts[i]] }
  model
}

fn pass(number: Str, test: Test, sample: Str, issued: Date) -> Report {
  model = models.first_where(it => it.name == sample) else panic("the example has this model")
  Report {
    id: ReportId(number),
    number,
    lab: if test.relevant.has(led.id) { "Lumetric Optics" } else { "Sund Test House" },
    test: test.id,
    standard: test.standard,
    sample,
    build: Build { parts: Map.of(components, it => (it.id, model.parts[it.id][0])) },
    outcome: :passed,
    issued,
  }
}

fn with_old_supply(take report: Report) -> Report {
  report.build.parts[supply.id] = "PS-30 rev A"
  report
}

fn shifted(today: Date, days: Int) -> Date {
  today.plus_days(days) else panic("today is far from the ends of the calendar")
}
