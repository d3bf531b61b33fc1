// What an edit does to the declaration, which a form shows beforehand and a notice afterward.
import time { Date }
import ./declaration
import ./family { Family, Model, ModelId }
import ./policy
import ./validity

// The names of the models that a change takes off the declaration, and of those that it adds.
// A model that the change removes from the family is in neither list.
pub data Impact { lost: List<Text>, gained: List<Text> }

spec fn is_declared(family: Family, id: ModelId, day: Date) -> Bool {
  any model in family.models { model.id == id and policy.is_supported(family, model, day) }
}

// The names of those of `models` that one family declares and the other doesn't.
spec fn declared_only_by(one: Family, other: Family, models: [Model], day: Date) -> [Text] {
  models
    .filter(model => is_declared(one, model.id, day) and not is_declared(other, model.id, day))
    .map(model => model.name)
}

pub fn impact(before: Family, after: Family, day: Date) -> Impact {
  claim if validity.is_unambiguous(before) and validity.is_unambiguous(after) {
    result.lost == declared_only_by(before, after, after.models, day)
      and result.gained == declared_only_by(after, before, after.models, day)
  }

  var found = Impact { lost: [], gained: [] }
  for model in after.models {
    was_supported =
      before.model(model.id) is some(earlier) and declaration.is_supported(before, earlier, day)
    is_supported = declaration.is_supported(after, model, day)
    if was_supported and not is_supported { found.lost.push(model.name) }
    if is_supported and not was_supported { found.gained.push(model.name) }
  }

  found
}
