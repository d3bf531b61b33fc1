// The sample in a report's form. The page fills in its parts from the model that's named, and those
// have to follow the name, or one model's result would be saved with another model's parts.
import ./family { Build, ComponentId, Family }

pub type Sample {
  pub readonly name: Text,
  pub readonly build: Build,
  // The engineer vouches for every part of a saved report, and for each part that she has typed.
  is_saved: Bool,
  typed: Map<ComponentId, Text> = Map(),
}
  claim every id, part in @typed { @build.parts.get(id) == part }

pub fn Sample.new(name: Str, build: Build, is_saved: Bool) -> Sample {
  claim result.name == name and result.build == build
  claim every id: ComponentId { result.is_vouched_for(id) == is_saved }

  Sample { name, build, is_saved }
}

pub spec fn Sample.is_vouched_for(self, component: ComponentId) -> Bool {
  @is_saved or @typed.has(component)
}

pub fn Sample.type_part(edit self, component: ComponentId, part: Str) {
  claim @name == old @name and @build.parts.get(component) == part and @is_vouched_for(component)
  claim every id: ComponentId {
    if id != component {
      @build.parts.get(id) == (old self).build.parts.get(id)
        and @is_vouched_for(id) == (old self).is_vouched_for(id)
    }
  }

  @build.parts[component] = part
  @typed[component] = part
}

pub fn Sample.rename(edit self, name: Str, family: Family) {
  claim @name == name
  claim every id: ComponentId { @is_vouched_for(id) == (old self).is_vouched_for(id) }

  // Her own parts stay. Each of the others is the named model's, or blank if there's no such model.
  claim every id: ComponentId {
    @build.parts.get(id)
      == if @is_vouched_for(id) {
        (old self).build.parts.get(id)
      } else if family.model_named(name) is some(model) {
        model.sole_parts().parts.get(id)
      } else {
        none
      }
  }

  @name = name
  if @is_saved { return }
  var build = family.model_named(name)?.sole_parts() else Build {}
  for id, part in @typed { build.parts[id] = part }
  @build = build
}
