// Edits that are allowed, but that may be a slip which leaves a model wrongly declared.
import unicode
import ./changes { Change }
import ./family { ComponentId, Family, Model, Report }
import ./policy
import ./spelling
import ./standing
import ./wording

// What the engineer has to accept before an edit is saved.
pub data Question { title: Text, detail: Text }

// `after` is what the change makes of `before`.
pub fn about(change: Change, before: Family, after: Family) -> Question? {
  claim if change is :save_report(draft) and after.report(draft.id) is some(report) {
    (result is not none)
      == (is_new_or_resampled(report, before) and disagrees_with_its_model(report, after))
  }

  claim if change is :paste_models(_, _) {
    (result is not none) == (adds_a_component(before, after) or drops_a_source(before, after))
  }

  match change {
    :save_report(draft) => {
      report = try after.report(draft.id)
      if is_new_or_resampled(report, before) { about_parts(report, after) } else { none }
    }
    :paste_models(_, _) => both(about_sources(before, after), about_components(before, after))
    else => none
  }
}

fn both(one: Question?, other: Question?) -> Question? {
  first = one else return other
  second = other else return first
  Question { title: "{first.title} {second.title}", detail: "{first.detail} {second.detail}" }
}

// A form trims what it saves, and that's no edit of a report which came from a file.
fn is_new_or_resampled(report: Report, before: Family) -> Bool {
  claim if before.report(report.id) is none { result }

  saved = before.report(report.id) else return true
  saved.test != report.test
    or unicode.trim(saved.sample) != unicode.trim(report.sample)
    or saved.build.trimmed() != report.build.trimmed()
}

spec fn disagrees_with_its_model(report: Report, family: Family) -> Bool {
  family.model_named(report.sample) is some(model)
    and family.test(report.test) is some(test)
    and any component in family.components {
      test.relevant.has(component.id) and policy.is_foreign_part(report.build, model, component.id)
    }
}

fn about_parts(report: Report, family: Family) -> Question? {
  model = try family.model_named(report.sample)
  differences = standing.changed_since(family, report).map(component => {
    reported = report.build.written_part(component.id) else ""
    built = model.sources(component.id).map(part => "“{unicode.trim(part)}”").join(" or ")
    "{component.name} is “{reported}” in the report, but {built} in {model.name}."
  })

  if differences.is_empty() { return none }
  Question {
    title: "Was {model.name} tested with other parts than it has now?",
    detail: "{differences.join(" ")} If that's a slip, the result may count for the wrong models.",
  }
}

spec fn adds_a_component(before: Family, after: Family) -> Bool {
  before.components.size > 0 and any it in after.components { before.component(it.id) is none }
}

spec fn drops_a_source(before: Family, after: Family) -> Bool {
  any model in before.models {
    after.model(model.id) is some(pasted)
      and any component in before.components { loses_a_source(model, pasted, component.id) }
  }
}

spec fn loses_a_source(model: Model, pasted: Model, component: ComponentId) -> Bool {
  opaque
  model.sources(component).size > 1 and any part in model.sources(component) {
    every kept in pasted.sources(component) { spelling.plain(kept) != spelling.plain(part) }
  }
}

// A spreadsheet with one column for a component would take away its second sources, and so declare
// models that the factory may still build with them.
fn about_sources(before: Family, after: Family) -> Question? {
  claim (result is not none) == drops_a_source(before, after)

  var losses = List<Text>()
  for model in before.models {
    pasted = after.model(model.id) else continue
    for component in before.components {
      parts = dropped_sources(model, pasted, component.id).map(part => "“{unicode.trim(part)}”")
      if parts.is_empty() { continue }
      losses.push("{model.name} would lose {component.name} {wording.join_with_and(parts)}.")
    }
  }

  if losses.is_empty() { return none }
  Question {
    title: "Drop parts from a model that has several?",
    detail: "{losses.join(" ")} To keep a part, give it a column of its own, under the same heading.",
  }
}

fn dropped_sources(model: Model, pasted: Model, component: ComponentId) -> List<Text> {
  claim result.is_empty() == not loses_a_source(model, pasted, component)

  if not model.has_several(component) { return [] }
  kept = pasted.sources(component)
  model.sources(component)
    .filter(part => kept.all(it => spelling.plain(it) != spelling.plain(part)))
}

// A heading that's meant for a component which is already here would leave its old parts in place.
fn about_components(before: Family, after: Family) -> Question? {
  added = after.components.filter(it => before.component(it.id) is none)
  if before.components.is_empty() or added.is_empty() { return none }
  names = wording.join_with_and(added.map(it => "“{it.name}”"))
  Question {
    title: "Add {added.size.with_noun("new component", "new components")}?",
    detail: "The family doesn't have {names} yet. If a column is for a component that it does have, give it that heading, or the models will keep their old parts.",
  }
}
