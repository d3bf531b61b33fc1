// Every way in which a family can be edited. change_policy.stet says what each has to do.
import ./change_policy {
  is_refitted, is_reticked, is_second_sourced, keeps_the_record, updates_the_models,
  updates_the_tests,
}
import ./change_proofs
import ./family { Component, ComponentId, Details, Family, Model, ModelId, ReportId, Test, TestId }
import ./policy
import ./problem { Problem }
import ./rename_policy
import ./renaming { Rename }
import ./report_draft { ReportDraft }
import ./spelling
import ./spreadsheet
import ./validity
import ./wording

pub type Change =
  | save_details(Details)
  | save_component(Component)
  | save_model(Model)
  | save_test(Test)
  | save_report(ReportDraft)
  | remove_component(ComponentId)
  | remove_model(ModelId)
  | remove_test(TestId)
  | remove_report(ReportId)
  | set_relevance(test: TestId, component: ComponentId, is_relevant: Bool)
  | replace_part(component: ComponentId, before: Text, after: Text)
  | add_source(component: ComponentId, beside: Text, added: Text)
  | rename_part(Rename)
  | paste_models(cells: Text, id_prefix: Text)

pub fn applied(take family: Family, change: Change) -> Family {
  claim if succeeds { keeps_the_record(change, old family.reports, result.reports) }
  claim if succeeds { updates_the_models(change, old family.models, result.models) }
  claim if succeeds { updates_the_tests(change, old family.tests, result.tests) }
  claim if succeeds {
    validity.is_unambiguous(result) and validity.is_within_limit(result)
  }

  claim if succeeds { validity.has_no_new_repeat(result, old family) }

  // Forgetting what was in the lamps is no evidence for any of them, and nor is allowing them
  // another part, or giving one a new name.
  claim if succeeds and change is :remove_component(_) | :add_source(_, _, _) | :rename_part(_) {
    policy.declares_no_more(old family, result)
  }

  claim if succeeds and change is :rename_part(rename) {
    rename_policy.is_renamed(rename, old family, result)
      and policy.takes_none_off(old family, result)
      and rename_policy.revives_no_pass(old family, result)
  }

  older = copy family
  match change {
    :save_details(details) => family.details = details
    :save_component(component) =>
      save(edit family.components, component, it => it.id == component.id)
    :save_model(model) => save(edit family.models, model, it => it.id == model.id)
    :save_test(test) => save(edit family.tests, test, it => it.id == test.id)
    :save_report(draft) => save(edit family.reports, draft.finished(), it => it.id == draft.id)
    :remove_component(id) => remove_component(edit family, id)
    :remove_model(id) => family.models.retain(model => model.id != id)
    :remove_test(id) => remove_test(edit family, id)
    :remove_report(id) => family.reports.retain(report => report.id != id)
    :set_relevance(test, component, is_relevant) =>
      set_relevance(edit family.tests, test, component, is_relevant)
    :replace_part(component, before, after) =>
      replace_part(edit family.models, component, before, after)
    :add_source(component, beside, added) =>
      add_source(edit family.models, component, beside, added)
    :rename_part(rename) => family = rename.applied_to(family)
    :paste_models(cells, id_prefix) => spreadsheet.merge(edit family, cells, id_prefix)
  }

  validity.validate_edit(change, older, family)
  proof {
    match change {
      :remove_component(id) => change_proofs.removal_declares_no_more(id, old family, family)
      :add_source(id, beside, added) =>
        change_proofs.sourcing_declares_no_more(id, beside, added, old family, family)
      :rename_part(rename) => {
        change_proofs.renaming_declares_no_more(rename, old family, family)
        rename_policy.passes_stay_overturned(rename, old family, family)
      }
      else => {}
    }
  }

  family
}

// Replaces the item's earlier version, or adds it if it's new.
fn save<T: Copy + Owned>(edit items: List<T>, item: T, is_it: fn(T) -> Bool) {
  if items.find_where(is_it) is some(at) { items[at] = copy item } else { items.push(copy item) }
}

fn remove_component(edit family: Family, id: ComponentId) {
  claim succeeds == every test in old family.tests { not test.relevant.has(id) }

  ticked = family.tests.filter(test => test.relevant.has(id)).map(test => test.name)
  if not ticked.is_empty() {
    fail Problem {
      message: "{family.component_name(id)} can't be removed while it affects a test. On Tests, first untick it for {wording.join_with_and(ticked)}.",
    }
  }

  family.components.retain(component => component.id != id)
  for edit model in family.models { model.parts.retain((other, _) => other != id) }
  for edit report in family.reports { report.build.parts.retain((other, _) => other != id) }
}

fn remove_test(edit family: Family, id: TestId) {
  family.tests.retain(test => test.id != id)
  family.reports.retain(report => report.test != id)
}

fn set_relevance(edit tests: List<Test>, id: TestId, component: ComponentId, is_relevant: Bool) {
  claim tests.size == old tests.size
  claim every i, test in tests {
    is_reticked(id, component, is_relevant, (old tests)[i], test)
  }

  for edit test in tests {
    if test.id != id { continue }
    test.relevant.retain(other => other != component)
    if is_relevant { test.relevant.push(component) }
  }
}

fn replace_part(edit models: List<Model>, component: ComponentId, before: Str, after: Str) {
  claim models.size == old models.size
  claim if succeeds {
    every i, model in models {
      is_refitted(component, before, after, (old models)[i], model)
    }
  }

  refuse_unknown(after)
  models = models.map(model => refitted(model, component, before, after))
}

fn refitted(take model: Model, component: ComponentId, before: Str, after: Str) -> Model {
  claim if spelling.plain(after) != "" { is_refitted(component, before, after, old model, result) }

  if not model.has_part(component, before) { return model }
  replaced = model.sources(component).map(part => {
    if spelling.plain(part) == spelling.plain(before) { Text(after) } else { part }
  })

  // The new part may have been one of its others.
  model.parts[component] = spelling.distinct(replaced)
  model
}

fn add_source(edit models: List<Model>, component: ComponentId, beside: Str, added: Str) {
  claim models.size == old models.size
  claim if succeeds {
    every i, model in models {
      is_second_sourced(component, beside, added, (old models)[i], model)
    }
  }

  refuse_unknown(added)
  models = models.map(model => second_sourced(model, component, beside, added))
}

fn second_sourced(take model: Model, component: ComponentId, beside: Str, added: Str) -> Model {
  claim is_second_sourced(component, beside, added, old model, result)

  if model.has_part(component, beside) and not model.has_part(component, added) {
    model.parts.get_or_insert(component, []).push(added)
  }

  model
}

fn refuse_unknown(part: Str) {
  if spelling.known_part(part) is none { fail Problem { message: "Name the new part." } }
}
