// Gives a part a new name, in the models and in the reports at once.
import ./any_day
import ./builds
import ./coverage
import ./family { Build, ComponentId, Family, Model, Report, Test }
import ./policy
import ./problem { Problem }
import ./rename_policy
import ./spelling
import ./wording

pub data Rename { component: ComponentId, part: Text, new_name: Text }

pub fn Rename.applied_to(self, family: Family) -> Family {
  claim if succeeds {
    identical(result, Family { ..family, models: result.models, reports: result.reports })
      and rename_policy.renames_the_models(self, family.models, result.models)
      and rename_policy.renames_the_reports(self, family.reports, result.reports)
  }

  claim if succeeds {
    spelling.known_part(@new_name) is not none and policy.takes_none_off(family, result)
  }

  claim if succeeds { not rename_policy.joins_or_frees(self, family) }

  if spelling.known_part(@new_name) is none {
    fail Problem { message: "Give the part's new name. A blank, “TBD” or the like isn't one." }
  }

  @refuse_joining_or_freeing(family)
  renamed = Family {
    ..copy family,
    models: family.models.map(model => @in_model(model)),
    reports: family.reports.map(report => @in_report(report)),
  }

  refuse_loss(family, renamed)
  renamed
}

// How many models and how many reports have the part.
pub data Reach { models: Size, reports: Size }

pub fn reach_of(family: Family, component: ComponentId, part: Str) -> Reach {
  spec wanted = some(spelling.plain(part))
  claim result.models == family.models.count(model => policy.allows(model, component, wanted))
  claim result.reports == family.reports.count(it => policy.part_in(it.build, component) == wanted)

  Reach {
    models: family.models.count(model => model.has_part(component, part)),
    reports: family.reports.count(report => report.build.part(component) == spelling.plain(part)),
  }
}

pub fn Reach.is_empty(self) -> Bool { @models == 0 and @reports == 0 }

pub fn Reach.in_words(self) -> Text {
  "{@models.with_noun("model", "models")} and {@reports.with_noun("report", "reports")}"
}

// The page can't know whether two parts are really one, so a rename may neither join two nor part a
// failure from what it counts against.
fn Rename.refuse_joining_or_freeing(self, family: Family) {
  claim fails == rename_policy.joins_or_frees(self, family)

  var reasons = List<Text>()
  if @namesake(family) is some(reach) {
    reasons.push("Another part is already named “{@new_name}”, in {reach.in_words()}.")
  }

  for failure in family.reports {
    if failure.outcome != :failed { continue }
    freed = @freed_from(failure, family)
    if freed.is_empty() { continue }
    part = failure.build.written_part(@component) else ""
    reasons.push(
      "{failure.number} failed with “{part}”, and would stop counting against the parts of {wording.join_with_and(freed)}."
    )
  }

  if reasons.is_empty() { return }
  fail Problem {
    message: "{reasons.join(" ")} To mend a slip, correct the part in that model's or report's own form.",
  }
}

// Where another part already has the new name, if one has.
fn Rename.namesake(self, family: Family) -> Reach? {
  claim (result is not none) == rename_policy.joins_two_parts(self, family)

  if spelling.plain(@new_name) == spelling.plain(@part) { return none }
  found = reach_of(family, @component, @new_name)
  if found.is_empty() { none } else { found }
}

// Names the models and the passes whose parts the failure counts against now, but wouldn't after
// the rename. It counts against a part that's spelled nearly like its own, but isn't renamed with
// it.
fn Rename.freed_from(self, failure: Report, family: Family) -> List<Text> {
  claim result.is_empty()
    == not (rename_policy.frees_a_model(self, failure, family)
      or rename_policy.frees_a_pass(self, failure, family))

  models = family.models.filter(model => family.tests.any(test => @frees(model, failure, test)))
  passes = family.reports.filter(pass => family.tests.any(test => @frees_pass(pass, failure, test)))
  models.map(model => model.name) + passes.map(pass => pass.number)
}

fn Rename.frees_pass(self, pass: Report, failure: Report, test: Test) -> Bool {
  pass.test == test.id and pass.outcome == :passed and @frees_build(pass.build, failure, test)
}

fn Rename.frees(self, model: Model, failure: Report, test: Test) -> Bool {
  claim result == rename_policy.frees(self, model, failure, test)

  if test.id != failure.test { return false }
  listed = builds.of(model, test)
  proof rename_policy.listed_builds_decide(listed, self, model, failure, test)
  listed.any(build => @frees_build(build, failure, test))
}

fn Rename.frees_build(self, build: Build, failure: Report, test: Test) -> Bool {
  claim result == rename_policy.frees_build(self, build, failure, test)

  if not coverage.counts_against(failure, test, build) { return false }
  (new_failure, new_build) = (@in_report(failure), @in_build(build))
  proof rename_policy.renamed_builds_decide(self, failure, test, build, new_failure, new_build)
  not coverage.counts_against(new_failure, test, new_build)
}

fn Rename.is_part(self, written: Str) -> Bool {
  spelling.known_part(written) == spelling.plain(@part)
}

fn Rename.in_model(self, take model: Model) -> Model {
  claim rename_policy.is_renamed_model(self, old model, result)

  parts = model.parts.get(@component) else return model
  model.parts[@component] = parts.map(part => if @is_part(part) { @new_name } else { part })
  model
}

fn Rename.in_report(self, report: Report) -> Report {
  Report { ..report, build: @in_build(report.build) }
}

fn Rename.in_build(self, take build: Build) -> Build {
  claim rename_policy.is_renamed_build(self, old build, result)

  if @is_part(build.parts.get(@component) else "") { build.parts[@component] = @new_name }
  build
}

// Each pass still has the parts that it had, so only a failure can take a model off.
fn refuse_loss(before: Family, after: Family) {
  require after.models.size == before.models.size
  claim succeeds == policy.takes_none_off(before, after)

  var lost = List<Text>()
  for i, model in after.models {
    if any_day.is_ever_lost(before, before.models[i], after, model) { lost.push(model.name) }
  }

  if lost.is_empty() { return }
  fail Problem {
    message: "That name can't be told from another part's, so a failure would take {wording.join_with_and(lost)} off the declaration, today or on another day. Choose another name, or use Replace a part.",
  }
}
