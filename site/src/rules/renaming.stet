// Gives a part a new name, in the models and in the reports at once.
import time { Date }
import ./any_day
import ./builds
import ./coverage
import ./family { Build, ComponentId, Family, Model, Report }
import ./gaps
import ./policy
import ./spelling
import ./validity { Problem }

pub data Rename { component: ComponentId, part: Text, new_name: Text }

pub spec fn renames_the_models(rename: Rename, before: [Model], after: [Model]) -> Bool {
  after.size == before.size
    and every i, model in after { is_renamed_model(rename, before[i], model) }
}

pub spec fn renames_the_reports(rename: Rename, before: [Report], after: [Report]) -> Bool {
  after.size == before.size and every i, report in after {
    identical(report, Report { ..before[i], build: report.build })
      and is_renamed_build(rename, before[i].build, report.build)
  }
}

spec fn is_renamed_model(rename: Rename, before: Model, after: Model) -> Bool {
  opaque
  identical(after, Model { ..before, parts: after.parts }) and every id: ComponentId {
    if before.parts.get(id) is some(parts) {
      after.parts.get(id) is some(renamed)
        and renamed.size == parts.size
        and every i, part in parts { renamed[i] == written_after(rename, id, part) }
    } else {
      not after.parts.has(id)
    }
  }
}

spec fn is_renamed_build(rename: Rename, before: Build, after: Build) -> Bool {
  opaque
  every id: ComponentId {
    if before.parts.get(id) is some(part) {
      after.parts.get(id) == written_after(rename, id, part)
    } else {
      not after.parts.has(id)
    }
  }
}

// Each identical spelling of the part has the new name, and all else stays letter for letter.
spec fn written_after(rename: Rename, component: ComponentId, written: Text) -> Text {
  is_the_part =
    component == rename.component and policy.part_meant(written) == spelling.plain(rename.part)
  if is_the_part { rename.new_name } else { written }
}

pub spec fn takes_none_off(before: Family, after: Family) -> Bool {
  after.models.size == before.models.size and every day: Date {
    every i, model in after.models {
      if policy.is_supported(before, before.models[i], day) {
        policy.is_supported(after, model, day)
      }
    }
  }
}

pub fn Rename.applied_to(self, family: Family) -> Family {
  claim if succeeds {
    identical(result, Family { ..family, models: result.models, reports: result.reports })
      and renames_the_models(self, family.models, result.models)
      and renames_the_reports(self, family.reports, result.reports)
  }

  claim if succeeds {
    spelling.known_part(@new_name) is not none and takes_none_off(family, result)
  }

  if spelling.known_part(@new_name) is none {
    fail Problem { message: "Give the part's new name. A blank, “TBD” or the like isn't one." }
  }

  renamed = Family {
    ..copy family,
    models: family.models.map(model => @in_model(model)),
    reports: family.reports.map(report => @in_report(report)),
  }

  refuse_loss(family, renamed)
  renamed
}

// How many models and how many reports have the part.
pub data Reach { models: Size, reports: Size }

pub fn reach_of(family: Family, component: ComponentId, part: Str) -> Reach {
  spec wanted = some(spelling.plain(part))
  claim result.models == family.models.count(model => policy.allows(model, component, wanted))
  claim result.reports == family.reports.count(it => policy.part_in(it.build, component) == wanted)

  Reach {
    models: family.models.count(model => model.has_part(component, part)),
    reports: family.reports.count(report => report.build.part(component) == spelling.plain(part)),
  }
}

pub fn Reach.in_words(self) -> Text {
  "{@models.with_noun("model", "models")} and {@reports.with_noun("report", "reports")}"
}

// Where another part already has the new name, if one has.
pub fn Rename.namesake(self, family: Family) -> Reach? {
  if spelling.plain(@new_name) == spelling.plain(@part) { return none }
  found = reach_of(family, @component, @new_name)
  if found.models == 0 and found.reports == 0 { none } else { found }
}

// The models with a build that the report counts against now, but wouldn't after the rename.
pub fn Rename.freed_from(self, report: Report, family: Family) -> List<Model> {
  if report.outcome != :failed { return [] }
  test = family.test(report.test) else panic("a valid family has each report's test")
  renamed = @in_report(report)
  family.models.filter(model => builds.of(model, test).any(build => {
    coverage.counts_against(report, test, build)
      and not coverage.counts_against(renamed, test, @in_build(build))
  }))
}

fn Rename.is_part(self, written: Str) -> Bool {
  spelling.known_part(written) == spelling.plain(@part)
}

fn Rename.in_model(self, take model: Model) -> Model {
  claim is_renamed_model(self, old model, result)

  parts = model.parts.get(@component) else return model
  model.parts[@component] = parts.map(part => if @is_part(part) { @new_name } else { part })
  model
}

fn Rename.in_report(self, report: Report) -> Report {
  Report { ..report, build: @in_build(report.build) }
}

fn Rename.in_build(self, take build: Build) -> Build {
  claim is_renamed_build(self, old build, result)

  if @is_part(build.parts.get(@component) else "") { build.parts[@component] = @new_name }
  build
}

// Each pass still has the parts that it had, so only a failure can take a model off.
fn refuse_loss(before: Family, after: Family) {
  require after.models.size == before.models.size
  claim succeeds == takes_none_off(before, after)

  var lost = List<Text>()
  for i, model in after.models {
    if any_day.is_ever_lost(before, before.models[i], after, model) { lost.push(model.name) }
  }

  if lost.is_empty() { return }
  fail Problem {
    message: "That name can't be told from another part's, so a failure would take {gaps.join_with_and(lost)} off the declaration, today or on another day. Choose another name, or use Replace a part.",
  }
}
