// What makes a family fit to keep. Every change is held to this, and so is every file that's read.
import unicode
import ./builds
import ./coverage
import ./family { Build, Family, Report, Test }
import ./spelling

// A sentence for the person who made the mistake.
pub data Problem { message: Text }

// What the other proofs rely on: an id means one entry, and a name on the paper means one model.
pub spec fn is_unambiguous(family: Family) -> Bool {
  family.models.all_distinct(model => model.name)
    and family.models.all_distinct(model => model.id)
    and family.tests.all_distinct(test => test.id)
    and family.reports.all_distinct(report => report.id)
}

pub spec fn is_within_limit(family: Family) -> Bool {
  every test in family.tests {
    every model in family.models { builds.combinations(model, test.relevant) <= 32 }
  }
}

pub fn validate(family: Family) {
  claim if succeeds { is_unambiguous(family) and is_within_limit(family) }

  validate_names(family.components.map(it => it.name), "component")
  validate_names(family.models.map(it => it.name), "model")
  validate_names(family.tests.map(it => it.name), "test")
  validate_ids(family)

  for test in family.tests {
    if is_blank(test.standard) { fail no_standard_for(test) }
    if not test.relevant.all(id => family.components.any(it => it.id == id)) {
      fail Problem { message: "{test.name} depends on a component that no longer exists." }
    }
  }

  validate_builds(family)

  for report in family.reports { validate_report(family, report) }
  if first_repeat(family) is some(report) {
    fail Problem { message: "{report.number} is already entered for this test and sample." }
  }
}

// One lab report often has results for several tests, samples or builds, so a number may come
// again. Returns the first entry that nothing tells from an earlier one.
pub fn first_repeat(family: Family) -> Report? {
  var entered = Map<(Text, Text, Text), List<Build>>()
  for report in family.reports {
    result_key =
      (unicode.name_key(report.number), Text(report.test), unicode.name_key(report.sample))
    edit earlier = entered.get_or_insert(result_key, [])
    if earlier.any(build => not are_told_apart(build, report.build, family)) { return report }
    earlier.push(report.build)
  }

  none
}

fn are_told_apart(a: Build, b: Build, family: Family) -> Bool {
  family.components.any(component => coverage.link(a, b, component.id) == :different)
}

fn validate_builds(family: Family) {
  claim succeeds == is_within_limit(family)

  for test in family.tests {
    if family.models.first_where(model => not builds.is_within_limit(model, test)) is some(model) {
      fail Problem {
        message: "{model.name} would have more than {builds.limit} builds for {test.name}, which is the limit.",
      }
    }
  }
}

fn validate_names(names: [Text], kind: Str) {
  claim if succeeds { names.all_distinct(name => name) }

  var seen = Set<Text>()
  for name in names {
    if is_blank(name) { fail Problem { message: "Give the {kind} a name." } }
    if not seen.add(unicode.name_key(name)) { fail name_taken(name, kind) }
  }
}

// This is asked only of edits, so that saved work which already has such twins still opens.
pub fn refuse_twin(name: Str, others: [Text], kind: Str) {
  if spelling.find_name(others, name) is not none { fail name_taken(name, kind) }
}

fn name_taken(name: Str, kind: Str) -> Problem {
  Problem { message: "There is already a {kind} named {name}." }
}

pub fn no_standard_for(test: Test) -> Problem {
  Problem { message: "Give the standard for {test.name}." }
}

pub const no_standard_tested = Problem { message: "Give the standard that it was tested to." }

fn validate_ids(family: Family) {
  lists = [
    family.components.map(it => Text(it.id)),
    family.models.map(it => Text(it.id)),
    family.tests.map(it => Text(it.id)),
    family.reports.map(it => Text(it.id)),
  ]
  if lists.any(ids => Set.of(ids).size < ids.size) {
    fail Problem { message: "Two entries have the same id." }
  }
}

fn validate_report(family: Family, report: Report) {
  if is_blank(report.number) { fail Problem { message: "Give the report's number." } }
  if is_blank(report.sample) { fail Problem { message: "Say which model was tested." } }
  if is_blank(report.standard) { fail no_standard_tested }
  if family.test(report.test) is none {
    fail Problem { message: "{report.number} is for a test that no longer exists." }
  }

  if report.valid_until is some(last_day) and last_day < report.issued {
    fail Problem { message: "{report.number} can't expire before it's issued." }
  }
}

fn is_blank(text: Str) -> Bool { unicode.trim(text).is_empty() }
