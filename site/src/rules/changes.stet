// Every way in which a family can be edited.
import time { Date }
import ./declaration
import ./family {
  Build, Component, ComponentId, Details, Family, Model, ModelId, Report, ReportId, Test, TestId,
}
import ./gaps
import ./policy
import ./rename_policy
import ./renaming { Rename }
import ./report_draft { ReportDraft }
import ./spelling
import ./spreadsheet
import ./validity { Problem }

pub type Change =
  | save_details(Details)
  | save_component(Component)
  | save_model(Model)
  | save_test(Test)
  | save_report(ReportDraft)
  | remove_component(ComponentId)
  | remove_model(ModelId)
  | remove_test(TestId)
  | remove_report(ReportId)
  | set_relevance(test: TestId, component: ComponentId, is_relevant: Bool)
  | replace_part(component: ComponentId, before: Text, after: Text)
  | add_source(component: ComponentId, beside: Text, added: Text)
  | rename_part(Rename)
  | paste_models(cells: Text, id_prefix: Text)

pub fn applied(take family: Family, change: Change) -> Family {
  claim if succeeds { keeps_the_record(change, old family.reports, result.reports) }
  claim if succeeds { updates_the_models(change, old family.models, result.models) }
  claim if succeeds { updates_the_tests(change, old family.tests, result.tests) }
  claim if succeeds {
    validity.is_unambiguous(result) and validity.is_within_limit(result)
  }

  claim if succeeds { validity.has_no_new_repeat(result, old family) }
  claim if succeeds and change is :remove_component(_) { declares_no_more(old family, result) }
  claim if succeeds and change is :add_source(_, _, _) { declares_no_more(old family, result) }
  claim if succeeds and change is :rename_part(rename) {
    rename_policy.is_renamed(rename, old family, result)
      and rename_policy.takes_none_off(old family, result)
  }

  claim if succeeds and change is :rename_part(_) { declares_no_more(old family, result) }
  claim if succeeds and change is :rename_part(_) {
    rename_policy.revives_no_pass(old family, result)
  }

  refuse_twin_name(family, change)
  older = copy family
  match change {
    :save_details(details) => family.details = details
    :save_component(component) =>
      save(edit family.components, component, it => it.id == component.id)
    :save_model(model) => save(edit family.models, model, it => it.id == model.id)
    :save_test(test) => save(edit family.tests, test, it => it.id == test.id)
    :save_report(draft) => save(edit family.reports, draft.finished(), it => it.id == draft.id)
    :remove_component(id) => remove_component(edit family, id)
    :remove_model(id) => family.models.retain(model => model.id != id)
    :remove_test(id) => remove_test(edit family, id)
    :remove_report(id) => family.reports.retain(report => report.id != id)
    :set_relevance(test, component, is_relevant) =>
      set_relevance(edit family.tests, test, component, is_relevant)
    :replace_part(component, before, after) =>
      replace_part(edit family.models, component, before, after)
    :add_source(component, beside, added) =>
      add_source(edit family.models, component, beside, added)
    :rename_part(rename) => family = rename.applied_to(family)
    :paste_models(cells, id_prefix) => spreadsheet.merge(edit family, cells, id_prefix)
  }

  if change is :remove_component(_) { refuse_merged_entries(family, older) }
  validity.validate(family, older)
  refuse_invisible_standard(change)
  proof if change is :remove_component(id) { removal_declares_no_more(id, old family, family) }
  proof if change is :add_source(id, beside, added) {
    sourcing_declares_no_more(id, beside, added, old family, family)
  }

  proof if change is :rename_part(rename) {
    renaming_declares_no_more(rename, old family, family)
    rename_policy.passes_stay_overturned(rename, old family, family)
  }

  family
}

// If a report followed its model or its test, a new part or edition would pass for one that had
// been tested. So an edit changes no report, except as listed here, and that goes for any new kind
// too.
spec fn keeps_the_record(change: Change, before: [Report], after: [Report]) -> Bool {
  match change {
    :save_report(saved) => is_saved_alone(saved, before, after)
    :remove_report(id) => identical(after, before.filter(report => report.id != id))
    :remove_test(id) => identical(after, before.filter(report => report.test != id))
    :remove_component(id) => after.size == before.size
      and every i, report in after { lost_just(id, before[i], report) }
    :rename_part(rename) => rename_policy.renames_the_reports(rename, before, after)
    else => identical(after, before)
  }
}

// The report takes the place of its earlier version, or else is added at the end.
spec fn is_saved_alone(saved: ReportDraft, before: [Report], after: [Report]) -> Bool {
  at = before.find_where(report => report.id == saved.id) else before.size
  after.size == max(before.size, at + 1) and every i, report in after {
    if i == at { saved.is_exactly(report) } else { identical(report, before[i]) }
  }
}

spec fn lost_just(component: ComponentId, before: Report, after: Report) -> Bool {
  identical(after, Report { ..before, build: after.build }) and every id: ComponentId {
    after.build.parts.get(id) == if id == component { none } else { before.build.parts.get(id) }
  }
}

// A model that kept its old part would stay declared, on reports that no longer stand for it.
spec fn updates_the_models(change: Change, before: [Model], after: [Model]) -> Bool {
  match change {
    :save_model(saved) => after.has(saved)
      and (every model in before { model.id == saved.id or after.has(model) })
      and every model in after { model == saved or before.has(model) }
    :remove_model(id) => identical(after, before.filter(model => model.id != id))
    :remove_component(id) => after.size == before.size
      and every i, model in after { has_lost(id, before[i], model) }
    :replace_part(id, old_part, new_part) => after.size == before.size
      and every i, model in after { is_refitted(id, old_part, new_part, before[i], model) }
    :add_source(id, old_part, new_part) => after.size == before.size
      and every i, model in after { is_second_sourced(id, old_part, new_part, before[i], model) }
    :rename_part(rename) => rename_policy.renames_the_models(rename, before, after)
    :paste_models(_, _) => true  // What a spreadsheet's cells mean is only tested.
    else => identical(after, before)
  }
}

spec fn is_refitted(
  id: ComponentId,
  old_part: Str,
  new_part: Str,
  before: Model,
  after: Model,
) -> Bool {
  opaque
  if not lists(before, id, old_part) { return identical(after, before) }
  differs_just_in(id, before, after)
    and is_listed(new_part, entered(after, id))
    and (every part in entered(before, id) {
      spelling.plain(part) == ""
        or spelling.plain(part) == spelling.plain(old_part)
        or is_listed(part, entered(after, id))
    })
    and every part in entered(after, id) {
      part == new_part
        or (entered(before, id).has(part) and spelling.plain(part) != spelling.plain(old_part))
    }
}

spec fn is_second_sourced(
  id: ComponentId,
  old_part: Str,
  new_part: Str,
  before: Model,
  after: Model,
) -> Bool {
  opaque
  if not lists(before, id, old_part) or lists(before, id, new_part) {
    return identical(after, before)
  }

  differs_just_in(id, before, after) and entered(after, id) == entered(before, id) + [new_part]
}

spec fn entered(model: Model, component: ComponentId) -> [Text] {
  model.parts.get(component) else []
}

spec fn lists(model: Model, component: ComponentId, part: Str) -> Bool {
  policy.allows(model, component, some(spelling.plain(part)))
}

spec fn is_listed(part: Str, parts: [Text]) -> Bool {
  any listed in parts { spelling.plain(listed) == spelling.plain(part) }
}

spec fn has_lost(component: ComponentId, before: Model, after: Model) -> Bool {
  differs_just_in(component, before, after) and after.parts.get(component) is none
}

spec fn differs_just_in(component: ComponentId, before: Model, after: Model) -> Bool {
  identical(after, Model { ..before, parts: after.parts }) and every id: ComponentId {
    id == component or after.parts.get(id) == before.parts.get(id)
  }
}

// A test that lost a tick or a new edition would let reports carry over where they shouldn't.
spec fn updates_the_tests(change: Change, before: [Test], after: [Test]) -> Bool {
  match change {
    :save_test(saved) => after.has(saved)
      and (every test in before { test.id == saved.id or after.has(test) })
      and every test in after { test == saved or before.has(test) }
    :remove_test(id) => identical(after, before.filter(test => test.id != id))
    :remove_component(id) => identical(after, before)
      and every test in before { not test.relevant.has(id) }
    :set_relevance(id, component, is_relevant) => after.size == before.size
      and every i, test in after { is_reticked(id, component, is_relevant, before[i], test) }
    else => identical(after, before)
  }
}

spec fn is_reticked(
  id: TestId,
  component: ComponentId,
  is_ticked: Bool,
  before: Test,
  after: Test,
) -> Bool {
  if before.id != id { return identical(after, before) }
  has_new_tick(component, is_ticked, before, after)
}

spec fn has_new_tick(component: ComponentId, is_ticked: Bool, before: Test, after: Test) -> Bool {
  identical(after, Test { ..before, relevant: after.relevant }) and every id: ComponentId {
    after.relevant.has(id) == if id == component { is_ticked } else { before.relevant.has(id) }
  }
}

// Forgetting what was in the lamps is no evidence for any of them, on any day, and nor is allowing
// them another part, or giving one a new name.
spec fn declares_no_more(before: Family, after: Family) -> Bool {
  after.models.size == before.models.size and every day: Date {
    every i, model in after.models {
      if policy.is_supported(after, model, day) {
        policy.is_supported(before, before.models[i], day)
      }
    }
  }
}

proof fn removal_declares_no_more(id: ComponentId, before: Family, after: Family) {
  require keeps_the_record(:remove_component(id), before.reports, after.reports)
  require updates_the_models(:remove_component(id), before.models, after.models)
  require updates_the_tests(:remove_component(id), before.tests, after.tests)
  claim declares_no_more(before, after)

  prove every day: Date {
    every i, model in after.models {
      every test in after.tests {
        if policy.is_model_covered(after, test, model, day) {
          policy.is_model_covered(before, test, before.models[i], day)
        }
      }
    }
  } by {
    prove every build: Build {
      if policy.is_covered(after, test, build, day) { policy.is_covered(before, test, build, day) }
    } by {
      was_covered_before(id, before, after, build, test, day)
    }
  }
}

// The test never looked at the component, so each report says for it just what it said before.
proof fn was_covered_before(
  id: ComponentId,
  before: Family,
  after: Family,
  build: Build,
  test: Test,
  day: Date,
) {
  require keeps_the_record(:remove_component(id), before.reports, after.reports)
  require not test.relevant.has(id)
  claim if policy.is_covered(after, test, build, day) {
    policy.is_covered(before, test, build, day)
  }

  prove every i, report in after.reports {
    policy.stands_for(test, report.build, build)
      == policy.stands_for(test, before.reports[i].build, build)
  }

  prove every i, report in after.reports {
    policy.is_failure_of(report, test, build)
      == policy.is_failure_of(before.reports[i], test, build)
  }
}

// The model may still be built with each part that it had, and perhaps with more. A component that
// had no part still has none, since that would be a first source.
spec fn keeps_its_parts(earlier: Model, model: Model) -> Bool {
  every id: ComponentId {
    every part: Text? {
      if policy.allows(earlier, id, part) { policy.allows(model, id, part) }
    }
  }
}

// This goes for any way of giving a model second sources, including its form and a paste.
pub proof fn second_sources_declare_no_more(
  before: Family,
  after: Family,
  earlier: Model,
  model: Model,
  day: Date,
) {
  require identical(after.tests, before.tests) and identical(after.reports, before.reports)
  require keeps_its_parts(earlier, model)
  claim if policy.is_supported(after, model, day) { policy.is_supported(before, earlier, day) }
}

proof fn sourcing_declares_no_more(
  id: ComponentId,
  beside: Text,
  added: Text,
  before: Family,
  after: Family,
) {
  require identical(after.tests, before.tests) and identical(after.reports, before.reports)
  require updates_the_models(:add_source(id, beside, added), before.models, after.models)
  claim declares_no_more(before, after)

  prove every day: Date {
    every i, model in after.models {
      if policy.is_supported(after, model, day) {
        policy.is_supported(before, before.models[i], day)
      }
    }
  } by {
    // A second source takes none of the model's parts away.
    sourcing_keeps_its_parts(id, beside, added, before.models[i], model)

    // So each build that the model had still needs its report.
    second_sources_declare_no_more(before, after, before.models[i], model, day)
  }
}

proof fn sourcing_keeps_its_parts(
  id: ComponentId,
  beside: Text,
  added: Text,
  earlier: Model,
  model: Model,
) {
  require is_second_sourced(id, beside, added, earlier, model)
  claim keeps_its_parts(earlier, model)
}

proof fn renaming_declares_no_more(rename: Rename, before: Family, after: Family) {
  require rename_policy.is_renamed(rename, before, after)
  require not rename_policy.is_doubtful(rename, before)
  claim declares_no_more(before, after)

  prove every day: Date {
    every i, model in after.models {
      if policy.is_supported(after, model, day) {
        policy.is_supported(before, before.models[i], day)
      }
    }
  } by {
    rename_policy.adds_no_model(rename, before, after, i, day)
  }
}

fn refuse_twin_name(family: Family, change: Change) {
  match change {
    :save_component(saved) => {
      others = family.components.filter(it => it.id != saved.id)
      validity.refuse_twin(saved.name, others.map(it => it.name), "component")
    }
    :save_model(saved) => {
      others = family.models.filter(it => it.id != saved.id)
      validity.refuse_twin(saved.name, others.map(it => it.name), "model")
    }
    :save_test(saved) => {
      others = family.tests.filter(it => it.id != saved.id)
      validity.refuse_twin(saved.name, others.map(it => it.name), "test")
    }
    else => {}
  }
}

// This is asked only of edits, so that saved work which already has such a standard still opens.
fn refuse_invisible_standard(change: Change) {
  match change {
    :save_test(test) if spelling.plain(test.standard) == "" => fail validity.no_standard_for(test)
    :save_report(draft) if spelling.plain(draft.standard) == "" => fail validity.no_standard_tested
    else => {}
  }
}

// `validate` would refuse this too, but in words that are meant for a report's form.
fn refuse_merged_entries(family: Family, older: Family) {
  report = validity.first_repeat(family, older) else return
  fail Problem {
    message: "{report.number} is entered more than once for one test on {report.sample}, and this would leave no part that tells those entries apart.",
  }
}

// Replaces the item's earlier version, or adds it if it's new.
fn save<T: Copy + Owned>(edit items: List<T>, item: T, is_it: fn(T) -> Bool) {
  if items.find_where(is_it) is some(at) { items[at] = copy item } else { items.push(copy item) }
}

fn remove_component(edit family: Family, id: ComponentId) {
  claim succeeds == every test in old family.tests { not test.relevant.has(id) }

  ticked = family.tests.filter(test => test.relevant.has(id)).map(test => test.name)
  if not ticked.is_empty() {
    fail Problem {
      message: "{family.component_name(id)} can't be removed while it affects a test. On Tests, first untick it for {gaps.join_with_and(ticked)}.",
    }
  }

  family.components.retain(component => component.id != id)
  for edit model in family.models { model.parts.retain((other, _) => other != id) }
  for edit report in family.reports { report.build.parts.retain((other, _) => other != id) }
}

fn remove_test(edit family: Family, id: TestId) {
  family.tests.retain(test => test.id != id)
  family.reports.retain(report => report.test != id)
}

fn set_relevance(edit tests: List<Test>, id: TestId, component: ComponentId, is_relevant: Bool) {
  claim tests.size == old tests.size
  claim every i, test in tests {
    is_reticked(id, component, is_relevant, (old tests)[i], test)
  }

  for edit test in tests {
    if test.id != id { continue }
    test.relevant.retain(other => other != component)
    if is_relevant { test.relevant.push(component) }
  }
}

fn replace_part(edit models: List<Model>, component: ComponentId, before: Str, after: Str) {
  claim models.size == old models.size
  claim if succeeds {
    every i, model in models {
      is_refitted(component, before, after, (old models)[i], model)
    }
  }

  refuse_unknown(after)
  models = models.map(model => refitted(model, component, before, after))
}

fn refitted(take model: Model, component: ComponentId, before: Str, after: Str) -> Model {
  claim if spelling.plain(after) != "" { is_refitted(component, before, after, old model, result) }

  if not model.has_part(component, before) { return model }
  replaced = model.sources(component).map(part => {
    if spelling.plain(part) == spelling.plain(before) { Text(after) } else { part }
  })

  // The new part may have been one of its others.
  model.parts[component] = spelling.distinct(replaced)
  model
}

fn add_source(edit models: List<Model>, component: ComponentId, beside: Str, added: Str) {
  claim models.size == old models.size
  claim if succeeds {
    every i, model in models {
      is_second_sourced(component, beside, added, (old models)[i], model)
    }
  }

  refuse_unknown(added)
  models = models.map(model => second_sourced(model, component, beside, added))
}

fn second_sourced(take model: Model, component: ComponentId, beside: Str, added: Str) -> Model {
  claim is_second_sourced(component, beside, added, old model, result)

  if model.has_part(component, beside) and not model.has_part(component, added) {
    model.parts.get_or_insert(component, []).push(added)
  }

  model
}

fn refuse_unknown(part: Str) {
  if spelling.known_part(part) is none { fail Problem { message: "Name the new part." } }
}
