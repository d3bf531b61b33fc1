// The declaration's annex, which lists each report once, with the models that rest on it.
import time { Date }
import ./declaration { Assessment, Finding }
import ./family { Build, Family, Model, Report, Test }
import ./policy
import ./validity
import ./wording

pub data Citation { test: Test, report: Report, models: List<Text> }

// These claims are about the annex as it's signed, so they know a model by its printed name alone.
pub fn of(family: Family, declared: [Assessment], day: Date) -> List<Citation> {
  spec is_ready = is_from_draft(declared, family, day)
  claim if is_ready {
    every row in result { is_true(row, family, day) }
  }

  claim if is_ready {
    every test in family.tests { has_each_model(result, test, family, day) }
  }

  claim if is_ready { cites_nothing_twice(result) }

  var rows = List<Citation>()
  for position in 0..family.tests.size {
    // The tests that are done cite every declared model.
    invariant if is_ready {
      every done in 0..position { has_each_model(rows, family.tests[done], family, day) }
    }

    // The tests still to come have no rows yet, so theirs can't cite anything twice.
    invariant every row in rows {
      every later in position..family.tests.size {
        row.test.id != family.tests[later].id or not is_ready
      }
    }

    rows += rows_for(family, position, declared, day)
  }

  rows
}

// validity.stet claims the first half, and `declaration.draft` the second.
spec fn is_from_draft(declared: [Assessment], family: Family, day: Date) -> Bool {
  validity.is_unambiguous(family) and declaration.are_the_supported(declared, family, day)
}

// The row names only declared models, once each, and its report is evidence for a build of each.
spec fn is_true(row: Citation, family: Family, day: Date) -> Bool {
  family.tests.has(row.test)
    and policy.is_on_file(family, row.report)
    and row.report.test == row.test.id
    and row.models.size > 0
    and row.models.all_distinct(name => name)
    and every name in row.models { is_rightly_named(name, row.report, row.test, family, day) }
}

spec fn is_rightly_named(
  name: Text,
  report: Report,
  test: Test,
  family: Family,
  day: Date,
) -> Bool {
  any model in family.models {
    model.name == name
      and policy.is_supported(family, model, day)
      and policy.is_build_of(report.build, model, test)
      and policy.is_evidence(family, report, test, report.build, day)
  }
}

spec fn has_each_model(rows: [Citation], test: Test, family: Family, day: Date) -> Bool {
  every model in family.models {
    if policy.is_supported(family, model, day) { has_each_build(rows, test, model, family, day) }
  }
}

spec fn has_each_build(
  rows: [Citation],
  test: Test,
  model: Model,
  family: Family,
  day: Date,
) -> Bool {
  every build: Build {
    if policy.is_build_of(build, model, test) {
      any row in rows {
        row.test == test
          and row.models.has(model.name)
          and policy.is_evidence(family, row.report, test, build, day)
      }
    }
  }
}

// No report has two rows, and no model is in two rows for one build of one test.
spec fn cites_nothing_twice(rows: [Citation]) -> Bool {
  every later in 0..rows.size {
    every earlier in 0..later { are_apart(rows[earlier], rows[later]) }
  }
}

spec fn are_apart(a: Citation, b: Citation) -> Bool {
  a.report.id != b.report.id
    and (a.test.id != b.test.id
      or not policy.stands_for(a.test, a.report.build, b.report.build)
      or every name in a.models { not b.models.has(name) })
}

fn rows_for(family: Family, position: Int, declared: [Assessment], day: Date) -> List<Citation> {
  require 0 <= position < family.tests.size
  spec is_ready = is_from_draft(declared, family, day)
  claim every row in result { row.test == family.tests[position] }
  claim if is_ready {
    every row in result { is_true(row, family, day) }
  }

  claim if is_ready { has_each_model(result, family.tests[position], family, day) }
  claim if is_ready { cites_nothing_twice(result) }

  test = family.tests[position]
  var mentions = List<Mention>()
  for at, entry in declared {
    invariant if is_ready { are_sound(mentions, test, family, day) }
    invariant if is_ready {
      every done in 0..at {
        mention_each_build(mentions, test, declared[done].model, family, day)
      }
    }

    // The models still to come aren't named yet, so none is named twice for one build.
    invariant if is_ready {
      every later in at..declared.size {
        every mention in mentions { mention.name != declared[later].model.name }
      }
    }

    added = mentions_of(entry.model, entry.findings[position])
    proof if is_ready {
      unfold declaration.has_evidence(entry, family, day)
      evidence_is_mentioned(added, entry.findings[position], entry.model, family, day)
    }

    mentions += added
  }

  rows = gathered(mentions, test)
  proof if is_ready { gathering_keeps_the_truth(rows, mentions, test, family, day) }

  rows
}

// A declared model, with the report for one of its builds.
data Mention { name: Text, report: Report }

fn mentions_of(model: Model, finding: Finding) -> List<Mention> {
  claim are_from(result, finding, model)

  finding.covers.map(cover => {
    Mention {
      name: model.name,
      report: cover.report else panic("a declared model has a report for every build"),
    }
  })
}

spec fn are_from(mentions: [Mention], finding: Finding, model: Model) -> Bool {
  mentions.size == finding.covers.size and every i, mention in mentions {
    mention.name == model.name and identical(finding.covers[i].report, some(mention.report))
  }
}

spec fn are_sound(mentions: [Mention], test: Test, family: Family, day: Date) -> Bool {
  (every mention in mentions {
    policy.is_on_file(family, mention.report)
      and is_rightly_named(mention.name, mention.report, test, family, day)
  })
    and every later in 0..mentions.size {
      every earlier in 0..later {
        not are_for_one_build(mentions[earlier], mentions[later], test)
      }
    }
}

spec fn are_for_one_build(a: Mention, b: Mention, test: Test) -> Bool {
  a.name == b.name and policy.agree_on(test.relevant, a.report.build, b.report.build)
}

spec fn mention_each_build(
  mentions: [Mention],
  test: Test,
  model: Model,
  family: Family,
  day: Date,
) -> Bool {
  every build: Build {
    if policy.is_build_of(build, model, test) {
      any mention in mentions {
        mention.name == model.name and policy.is_evidence(family, mention.report, test, build, day)
      }
    }
  }
}

proof fn evidence_is_mentioned(
  mentions: [Mention],
  finding: Finding,
  model: Model,
  family: Family,
  day: Date,
) {
  require are_from(mentions, finding, model)
    and declaration.is_accurate(finding, family, model, day)
  require any one in family.models {
    identical(one, model) and policy.is_supported(family, one, day)
  }

  claim are_sound(mentions, finding.test, family, day)
  claim mention_each_build(mentions, finding.test, model, family, day)

  test = finding.test

  prove every i, mention in mentions {
    policy.agree_on(test.relevant, mention.report.build, finding.covers[i].build)
      and policy.is_testable(test, mention.report.build)
      and policy.is_evidence(family, mention.report, test, mention.report.build, day)
  } by {
    policy.evidence_is_for_its_own_build(family, mention.report, test, finding.covers[i].build, day)
  }

  prove every mention in mentions { policy.is_build_of(mention.report.build, model, test) }
  prove every i, mention in mentions {
    every build: Build {
      if policy.agree_on(test.relevant, finding.covers[i].build, build) {
        policy.is_evidence(family, mention.report, test, build, day)
      }
    }
  }
}

// Makes a row for each report, in the order that they first come.
fn gathered(mentions: [Mention], test: Test) -> List<Citation> {
  claim are_gathered(result, mentions, test)

  var rows = List<Citation>()
  for at, mention in mentions {
    invariant are_gathered(rows, mentions[..at], test)

    if rows.find_where(row => row.report.id == mention.report.id) is some(found) {
      if not rows[found].models.has(mention.name) { rows[found].models.push(mention.name) }
    } else {
      rows.push(Citation { test, report: mention.report, models: [mention.name] })
    }
  }

  rows
}

spec fn are_gathered(rows: [Citation], mentions: [Mention], test: Test) -> Bool {
  rows.all_distinct(row => row.report.id)
    and (every row in rows {
      identical(row.test, test)
        and row.models.size > 0
        and row.models.all_distinct(name => name)
        and (any mention in mentions { identical(mention.report, row.report) })
        and every name in row.models {
          any mention in mentions { mention.name == name and mention.report.id == row.report.id }
        }
    })
    and every mention in mentions {
      any row in rows {
        row.report.id == mention.report.id and row.models.has(mention.name)
      }
    }
}

proof fn gathering_keeps_the_truth(
  rows: [Citation],
  mentions: [Mention],
  test: Test,
  family: Family,
  day: Date,
) {
  require are_gathered(rows, mentions, test) and are_sound(mentions, test, family, day)
  require validity.is_unambiguous(family) and family.tests.has(test)
  claim every row in rows { is_true(row, family, day) }
  claim cites_nothing_twice(rows)
  claim every model in family.models {
    if mention_each_build(mentions, test, model, family, day) {
      has_each_build(rows, test, model, family, day)
    }
  }

  prove every row in rows { policy.is_on_file(family, row.report) }

  prove every a in mentions {
    every b in mentions {
      if a.name == b.name and policy.stands_for(test, a.report.build, b.report.build) {
        a.report.id == b.report.id
      }
    }
  } by {
    policy.alike_builds_agree(test, a.report.build, b.report.build)
  }
}

// The row's models, under the parts that tell this build from their others. Those that have no
// other build come under "".
pub fn Citation.models_by_build(self, family: Family) -> Map<Text, List<Model>> {
  family.models
    .filter(model => @models.has(model.name))
    .group_by(model => wording.telling_parts(family, @test, model, @report.build))
}
