// What each edit has to do to the reports, the models and the tests. None of this runs, and it's
// kept apart from changes.stet, so that one slip can't change both.
import ./changes { Change }
import ./family { ComponentId, Model, Report, Test, TestId }
import ./policy
import ./rename_policy
import ./report_draft { ReportDraft }
import ./spelling

// If a report followed its model or its test, a new part or edition would pass for one that had
// been tested. So an edit changes no report, except as listed here, and that goes for any new kind
// too.
pub spec fn keeps_the_record(change: Change, before: [Report], after: [Report]) -> Bool {
  match change {
    :save_report(saved) => is_saved_alone(saved, before, after)
    :remove_report(id) => identical(after, before.filter(report => report.id != id))
    :remove_test(id) => identical(after, before.filter(report => report.test != id))
    :remove_component(id) => after.size == before.size
      and every i, report in after { lost_just(id, before[i], report) }
    :rename_part(rename) => rename_policy.renames_the_reports(rename, before, after)
    else => identical(after, before)
  }
}

// The report takes the place of its earlier version, or else is added at the end.
spec fn is_saved_alone(saved: ReportDraft, before: [Report], after: [Report]) -> Bool {
  at = before.find_where(report => report.id == saved.id) else before.size
  after.size == max(before.size, at + 1) and every i, report in after {
    if i == at { saved.is_exactly(report) } else { identical(report, before[i]) }
  }
}

spec fn lost_just(component: ComponentId, before: Report, after: Report) -> Bool {
  identical(after, Report { ..before, build: after.build }) and every id: ComponentId {
    after.build.parts.get(id) == if id == component { none } else { before.build.parts.get(id) }
  }
}

// A model that kept its old part would stay declared, on reports that no longer stand for it.
pub spec fn updates_the_models(change: Change, before: [Model], after: [Model]) -> Bool {
  match change {
    :save_model(saved) => after.has(saved)
      and (every model in before { model.id == saved.id or after.has(model) })
      and every model in after { model == saved or before.has(model) }
    :remove_model(id) => identical(after, before.filter(model => model.id != id))
    :remove_component(id) => after.size == before.size
      and every i, model in after { has_lost(id, before[i], model) }
    :replace_part(id, old_part, new_part) => after.size == before.size
      and every i, model in after { is_refitted(id, old_part, new_part, before[i], model) }
    :add_source(id, old_part, new_part) => after.size == before.size
      and every i, model in after { is_second_sourced(id, old_part, new_part, before[i], model) }
    :rename_part(rename) => rename_policy.renames_the_models(rename, before, after)
    :paste_models(_, _) => true  // What a spreadsheet's cells mean is only tested.
    else => identical(after, before)
  }
}

pub spec fn is_refitted(
  id: ComponentId,
  old_part: Str,
  new_part: Str,
  before: Model,
  after: Model,
) -> Bool {
  opaque
  if not lists(before, id, old_part) { return identical(after, before) }
  differs_just_in(id, before, after)
    and is_listed(new_part, entered(after, id))
    and (every part in entered(before, id) {
      spelling.plain(part) == ""
        or spelling.plain(part) == spelling.plain(old_part)
        or is_listed(part, entered(after, id))
    })
    and every part in entered(after, id) {
      part == new_part
        or (entered(before, id).has(part) and spelling.plain(part) != spelling.plain(old_part))
    }
}

pub spec fn is_second_sourced(
  id: ComponentId,
  old_part: Str,
  new_part: Str,
  before: Model,
  after: Model,
) -> Bool {
  opaque
  if not lists(before, id, old_part) or lists(before, id, new_part) {
    return identical(after, before)
  }

  differs_just_in(id, before, after) and entered(after, id) == entered(before, id) + [new_part]
}

spec fn entered(model: Model, component: ComponentId) -> [Text] {
  model.parts.get(component) else []
}

spec fn lists(model: Model, component: ComponentId, part: Str) -> Bool {
  policy.allows(model, component, some(spelling.plain(part)))
}

spec fn is_listed(part: Str, parts: [Text]) -> Bool {
  any listed in parts { spelling.plain(listed) == spelling.plain(part) }
}

spec fn has_lost(component: ComponentId, before: Model, after: Model) -> Bool {
  differs_just_in(component, before, after) and after.parts.get(component) is none
}

spec fn differs_just_in(component: ComponentId, before: Model, after: Model) -> Bool {
  identical(after, Model { ..before, parts: after.parts }) and every id: ComponentId {
    id == component or after.parts.get(id) == before.parts.get(id)
  }
}

// A test that lost a tick or a new edition would let reports carry over where they shouldn't.
pub spec fn updates_the_tests(change: Change, before: [Test], after: [Test]) -> Bool {
  match change {
    :save_test(saved) => after.has(saved)
      and (every test in before { test.id == saved.id or after.has(test) })
      and every test in after { test == saved or before.has(test) }
    :remove_test(id) => identical(after, before.filter(test => test.id != id))
    :remove_component(id) => identical(after, before)
      and every test in before { not test.relevant.has(id) }
    :set_relevance(id, component, is_relevant) => after.size == before.size
      and every i, test in after { is_reticked(id, component, is_relevant, before[i], test) }
    else => identical(after, before)
  }
}

pub spec fn is_reticked(
  id: TestId,
  component: ComponentId,
  is_ticked: Bool,
  before: Test,
  after: Test,
) -> Bool {
  if before.id != id { return identical(after, before) }
  has_new_tick(component, is_ticked, before, after)
}

spec fn has_new_tick(component: ComponentId, is_ticked: Bool, before: Test, after: Test) -> Bool {
  identical(after, Test { ..before, relevant: after.relevant }) and every id: ComponentId {
    after.relevant.has(id) == if id == component { is_ticked } else { before.relevant.has(id) }
  }
}
