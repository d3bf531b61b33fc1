// What the engineer enters: a product family, the tests that it needs, and the reports on hand.
import json { Json }
import time { Date }
import unicode
import ./policy
import ./spelling

pub type ComponentId = distinct Text
pub type ModelId = distinct Text
pub type TestId = distinct Text
pub type ReportId = distinct Text

// A place in the product, such as "Power supply", which each model fills with a part.
pub data Component { key id: ComponentId, name: Text }

// One lamp, with the one part that fills each component, such as "PS-18 rev A".
pub data Build { parts: Map<ComponentId, Text> = Map() }

// The factory may fit any of a component's parts. The rules read them through `Model.sources`.
pub data Model {
  key id: ModelId,
  name: Text,
  description: Text = "",
  parts: Map<ComponentId, List<Text>> = Map(),
}

pub Model is Json {
  version = 2
  fn upgrade(take old: ModelV1) -> Model {
    var parts = Map<ComponentId, List<Text>>()
    for component, part in old.build.parts { parts[component] = [part] }
    Model { id: old.id, name: old.name, description: old.description, parts }
  }
}

// A model as it was saved before it could have second sources.
data ModelV1 { key id: ModelId, name: Text, description: Text = "", build: Build = Build {} }
pub ModelV1 is Json

// A test that every model needs. `standard` includes the edition.
pub data Test { key id: TestId, name: Text, standard: Text, relevant: List<ComponentId> = [] }

pub type Outcome = passed | failed

// A report keeps its own record of the sample, since the model may have changed or gone since.
pub data Report {
  key id: ReportId,
  number: Text,
  lab: Text = "",
  test: TestId,
  standard: Text,
  sample: Text,
  build: Build,
  outcome: Outcome,
  issued: Date,
  valid_until: Date? = none,
  is_withdrawn: Bool = false,
}

// The declaration's own wording.
pub data Details {
  product: Text = "",
  number: Text = "",
  manufacturer: Text = "",
  address: Text = "",
  legislation: Text = "",
  signatory: Text = "",
  place: Text = "",
}

pub data Family {
  details: Details = Details {},
  components: List<Component>,
  models: List<Model>,
  tests: List<Test>,
  reports: List<Report>,
}

pub Family is Json { is_saved = true }

pub fn Family.empty() -> Family {
  Family { components: [], models: [], tests: [], reports: [] }
}

// The part as every rule compares it, whether it came from a form, a file or the browser's storage.
// Returns none if nobody has said which part this is.
pub fn Build.part(self, component: ComponentId) -> Text? {
  spec entered = spelling.plain(@parts.get(component) else "")
  claim (result is none) == (entered == "" or spelling.is_placeholder(entered))
  claim if result is some(part) { part == entered }

  spelling.known_part(@parts.get(component) else "")
}

// The same part with its own dashes and spaces, to be shown and never compared.
pub fn Build.written_part(self, component: ComponentId) -> Text? {
  _ = try @part(component)
  Text(unicode.trim(try @parts.get(component)))
}

// The parts that the model may have for a component, as they were typed, wherever they came from.
// Empty ones are dropped and identical ones come once, but "TBD" is among them.
pub fn Model.sources(self, component: ComponentId) -> List<Text> {
  spelling.distinct(@parts.get(component) else [])
}

pub fn Model.has_several(self, component: ComponentId) -> Bool { @sources(component).size > 1 }

// The sources that somebody knows, as the rules compare them.
pub fn Model.known_parts(self, component: ComponentId) -> List<Text> {
  @sources(component).filter_map(source => spelling.known_part(source))
}

pub fn Model.has_part(self, component: ComponentId, part: Str) -> Bool {
  claim result == policy.allows(self, component, some(spelling.plain(part)))

  wanted = spelling.plain(part)
  (@parts.get(component) else []).any(it => spelling.known_part(it) == wanted)
}

// The model as a form or a paste saves it: just its sources, without the spaces around them.
pub fn Model.tidied(self) -> Model {
  var parts = Map<ComponentId, List<Text>>()
  for component, _ in @parts {
    sources = @sources(component).map(source => Text(unicode.trim(source)))
    if not sources.is_empty() { parts[component] = sources }
  }

  Model { ..self, parts }
}

pub fn Family.component(self, id: ComponentId) -> Component? {
  @components.first_where(component => component.id == id)
}

pub fn Family.component_name(self, id: ComponentId) -> Text {
  @component(id)?.name else "Unknown component"
}

pub fn Family.model(self, id: ModelId) -> Model? { @models.first_where(model => model.id == id) }
pub fn Family.test(self, id: TestId) -> Test? { @tests.first_where(test => test.id == id) }
pub fn Family.report(self, id: ReportId) -> Report? { @reports.first_where(it => it.id == id) }

// The name may be in another case, or differ in ways that can't be seen.
pub fn Family.model_named(self, name: Str) -> Model? {
  claim if result is some(model) {
    @models.has(model) and is_named(model, name)
  } else {
    every other in @models { not is_named(other, name) }
  }

  claim if any other in @models { unicode.name_key(other.name) == unicode.name_key(name) } {
    result is some(model) and unicode.name_key(model.name) == unicode.name_key(name)
  }

  @models[try spelling.find_name(@models.map(model => model.name), name)]
}

spec fn is_named(model: Model, name: Str) -> Bool {
  unicode.name_key(model.name) == unicode.name_key(name)
    or spelling.name_key(model.name) == spelling.name_key(name)
}

// Whether the sample had this model's name, whatever parts it had.
pub fn Report.is_on(self, model: Model) -> Bool {
  spelling.name_key(@sample) == spelling.name_key(model.name)
}

// The different parts that the models have for a component, in the order that they first come.
pub fn Family.parts_in_use(self, component: ComponentId) -> List<Text> {
  each_once(@models.flat_map(model => model.known_parts(component)))
}

// The same, followed by those that are only in reports.
pub fn Family.known_parts(self, component: ComponentId) -> List<Text> {
  each_once(@parts_in_use(component) + @reports.filter_map(report => report.build.part(component)))
}

fn each_once(parts: [Text]) -> List<Text> {
  var kept = List<Text>()
  for part in Set.of(parts) { kept.push(part) }
  kept
}

// A report's form saves each part as it was typed, without the spaces around it. So "TBD" is kept.
pub fn Build.trimmed(self) -> Build {
  claim every id: ComponentId {
    (result.parts.get(id) else "") == unicode.trim(@parts.get(id) else "")
      and result.parts.get(id) != ""
  }

  var build = Build {}
  for component, part in @parts {
    if unicode.trim(part) != "" { build.parts[component] = unicode.trim(part) }
  }

  build
}
