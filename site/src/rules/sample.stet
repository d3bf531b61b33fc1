// The sample in a report's form. The page fills in its parts from the model that's named, and those
// have to follow the name, or one model's result would be saved with another model's parts.
import ./family { Build, ComponentId, Family, Model }
import ./spelling

// The parts that the page fills in for a model. It never picks among several, but keeps a part
// that's `chosen` already, if that's one of them.
pub fn filled_in(model: Model, chosen: Build) -> Build {
  claim every id: ComponentId { result.parts.get(id) == part_to_fill_in(model, chosen, id) }

  var build = Build {}
  for id, _ in model.parts {
    sources = model.sources(id)
    if sources is [only] {
      build.parts[id] = only
    } else if chosen.parts.get(id) is some(part)
        and sources.any(source => spelling.plain(source) == spelling.plain(part)) {
      build.parts[id] = part
    }
  }

  build
}

pub spec fn part_to_fill_in(model: Model, chosen: Build, id: ComponentId) -> Text? {
  sources = model.sources(id)
  if sources.size == 1 { return sources[0] }
  part = try chosen.parts.get(id)
  if any source in sources { spelling.plain(source) == spelling.plain(part) } { part } else { none }
}

pub type Sample {
  pub readonly name: Text,
  pub readonly build: Build,
  // The engineer vouches for every part of a saved report, and for each part that she has typed.
  is_saved: Bool,
  typed: Map<ComponentId, Text> = Map(),
}
  claim every id, part in @typed { @build.parts.get(id) == part }

pub fn Sample.new(name: Str, build: Build, is_saved: Bool) -> Sample {
  claim result.name == name and result.build == build
  claim every id: ComponentId { result.is_vouched_for(id) == is_saved }

  Sample { name, build, is_saved }
}

pub spec fn Sample.is_vouched_for(self, component: ComponentId) -> Bool {
  @is_saved or @typed.has(component)
}

pub fn Sample.type_part(edit self, component: ComponentId, part: Str) {
  claim @name == old @name and @build.parts.get(component) == part and @is_vouched_for(component)
  claim every id: ComponentId {
    if id != component {
      @build.parts.get(id) == (old self).build.parts.get(id)
        and @is_vouched_for(id) == (old self).is_vouched_for(id)
    }
  }

  @build.parts[component] = part
  @typed[component] = part
}

pub fn Sample.set_model_tested(edit self, name: Str, family: Family) {
  claim @name == name
  claim every id: ComponentId { @is_vouched_for(id) == (old self).is_vouched_for(id) }

  // Her own parts stay. Each of the others is the named model's, or blank if there's no such model.
  // A choice among several parts lasts only while the name means the same model.
  spec is_same_model = family.model_named(name)?.id == family.model_named(old @name)?.id
  claim every id: ComponentId {
    @build.parts.get(id)
      == if @is_vouched_for(id) {
        (old self).build.parts.get(id)
      } else if family.model_named(name) is some(model) {
        part_to_fill_in(model, if is_same_model { (old self).build } else { Build {} }, id)
      } else {
        none
      }
  }

  named = family.model_named(name)
  chosen = if named?.id == family.model_named(@name)?.id { @build } else { Build {} }
  @name = name
  if @is_saved { return }
  var build = named.map(model => filled_in(model, chosen)) else Build {}
  for id, part in @typed { build.parts[id] = part }
  @build = build
}
