// Phrases that several screens and refusals share.
import ./family { Build, ComponentId, Family, Model, Test }

pub fn join_with_and(items: [Text]) -> Text {
  if items.size < 2 { return items.join("") }
  "{items[..items.size - 1].join(", ")} and {items[items.size - 1]}"
}

// The build's parts that matter to the test, as in "Power supply PS-18 and Housing ABS".
pub fn sample_parts(family: Family, test: Test, build: Build) -> Text {
  parts_for(family, test.relevant, build)
}

// The parts that tell one of the model's builds from its others, or "" if it has no other.
pub fn telling_parts(family: Family, test: Test, model: Model, build: Build) -> Text {
  parts_for(family, test.relevant.filter(id => model.has_several(id)), build)
}

fn parts_for(family: Family, ids: [ComponentId], build: Build) -> Text {
  join_with_and(ids.map(id => {
    "{family.component_name(id)} {build.written_part(id).map(part => "“{part}”") else "(not entered)"}"
  }))
}
