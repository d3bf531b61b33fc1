// What makes a family fit to keep. Every change is held to this, and so is every file that's read.
import unicode
import ./builds
import ./coverage
import ./family { Family, Report, Test, TestId }
import ./policy
import ./spelling

// A sentence for the person who made the mistake.
pub data Problem { message: Text }

// What the other proofs rely on: an id means one entry, and a name on the paper means one model.
pub spec fn is_unambiguous(family: Family) -> Bool {
  family.models.all_distinct(model => model.name)
    and family.models.all_distinct(model => model.id)
    and family.tests.all_distinct(test => test.id)
    and family.reports.all_distinct(report => report.id)
}

pub spec fn is_within_limit(family: Family) -> Bool {
  every test in family.tests {
    every model in family.models { builds.combinations(model, test.relevant) <= 32 }
  }
}

// Two entries of one number, test and sample, however those are spelled, with no part that's known
// in both and differs.
spec fn is_repeat(a: Report, b: Report, family: Family) -> Bool {
  spelling.name_key(a.number) == spelling.name_key(b.number)
    and a.test == b.test
    and spelling.name_key(a.sample) == spelling.name_key(b.sample)
    and every it in family.components { not policy.is_other_part(a.build, b.build, it.id) }
}

// An older page saved a repeat that differed in a dash, a space or an invisible character. Such a
// pair may stay, if `older` has it already, so that the work opens and can be mended.
spec fn is_inherited(a: Report, b: Report, older: Family) -> Bool {
  opaque
  (unicode.name_key(a.number) != unicode.name_key(b.number)
      or unicode.name_key(a.sample) != unicode.name_key(b.sample))
    and older.report(a.id) is some(old_a)
    and older.report(b.id) is some(old_b)
    and is_repeat(old_a, old_b, older)
}

spec fn is_new_repeat(a: Report, b: Report, family: Family, older: Family) -> Bool {
  is_repeat(a, b, family) and not is_inherited(a, b, older)
}

pub spec fn has_no_new_repeat(family: Family, older: Family) -> Bool {
  every later in 0..family.reports.size {
    every earlier in 0..later {
      not is_new_repeat(family.reports[earlier], family.reports[later], family, older)
    }
  }
}

// `older` is the family before an edit, or the same one if it has just been read.
pub fn validate(family: Family, older: Family) {
  claim if succeeds { is_unambiguous(family) and is_within_limit(family) }
  claim if succeeds { has_no_new_repeat(family, older) }

  validate_names(family.components.map(it => it.name), "component")
  validate_names(family.models.map(it => it.name), "model")
  validate_names(family.tests.map(it => it.name), "test")
  validate_ids(family)

  for test in family.tests {
    if is_blank(test.standard) { fail no_standard_for(test) }
    if not test.relevant.all(id => family.components.any(it => it.id == id)) {
      fail Problem { message: "{test.name} depends on a component that no longer exists." }
    }
  }

  validate_builds(family)

  for report in family.reports { validate_report(family, report) }
  if first_repeat(family, older) is some(report) {
    fail Problem { message: "{report.number} is already entered for this test and sample." }
  }
}

// One lab report often has results for several tests, samples or builds, so a number may come
// again. Returns the first entry that nothing tells from an earlier one, apart from pairs that an
// older page let in.
pub fn first_repeat(family: Family, older: Family) -> Report? {
  claim (result is none) == has_no_new_repeat(family, older)

  reports = family.reports
  headings = reports.map(report => heading_of(report))
  var entered = Map<Heading, List<Size>>()
  for at, report in reports {
    // The map lists the reports that are done, each under its heading.
    invariant every done in 0..at {
      entered.get(headings[done]) is some(positions) and positions.has(done)
    }

    invariant every heading, positions in entered {
      every done in positions { done < at and headings[done] == heading }
    }

    invariant every later in 0..at {
      every done in 0..later {
        not is_new_repeat(reports[done], reports[later], family, older)
      }
    }

    edit earlier = entered.get_or_insert(headings[at], [])
    is_allowed = earlier.all(done => {
      are_told_apart(reports[done], report, family) or were_let_in(reports[done], report, older)
    })

    if not is_allowed { return report }
    earlier.push(at)
  }

  none
}

data Heading { number: Text, test: TestId, sample: Text }

fn heading_of(report: Report) -> Heading {
  Heading {
    number: spelling.name_key(report.number),
    test: report.test,
    sample: spelling.name_key(report.sample),
  }
}

fn are_told_apart(a: Report, b: Report, family: Family) -> Bool {
  family.components.any(component => coverage.link(a.build, b.build, component.id) == :different)
}

fn were_let_in(a: Report, b: Report, older: Family) -> Bool {
  claim result == is_inherited(a, b, older)

  if unicode.name_key(a.number) == unicode.name_key(b.number)
      and unicode.name_key(a.sample) == unicode.name_key(b.sample) {
    return false
  }

  old_a = older.report(a.id) else return false
  old_b = older.report(b.id) else return false
  heading_of(old_a) == heading_of(old_b) and not are_told_apart(old_a, old_b, older)
}

fn validate_builds(family: Family) {
  claim succeeds == is_within_limit(family)

  for test in family.tests {
    if family.models.first_where(model => not builds.is_within_limit(model, test)) is some(model) {
      fail Problem {
        message: "{model.name} would have more than {builds.limit} builds for {test.name}, which is the limit.",
      }
    }
  }
}

fn validate_names(names: [Text], kind: Str) {
  claim if succeeds { names.all_distinct(name => name) }

  var seen = Set<Text>()
  for name in names {
    if is_blank(name) { fail Problem { message: "Give the {kind} a name." } }
    if not seen.add(unicode.name_key(name)) { fail name_taken(name, kind) }
  }
}

// This is asked only of edits, so that saved work which already has such twins still opens.
pub fn refuse_twin(name: Str, others: [Text], kind: Str) {
  if spelling.find_name(others, name) is not none { fail name_taken(name, kind) }
}

fn name_taken(name: Str, kind: Str) -> Problem {
  Problem { message: "There is already a {kind} named {name}." }
}

pub fn no_standard_for(test: Test) -> Problem {
  Problem { message: "Give the standard for {test.name}." }
}

pub const no_standard_tested = Problem { message: "Give the standard that it was tested to." }

fn validate_ids(family: Family) {
  lists = [
    family.components.map(it => Text(it.id)),
    family.models.map(it => Text(it.id)),
    family.tests.map(it => Text(it.id)),
    family.reports.map(it => Text(it.id)),
  ]
  if lists.any(ids => Set.of(ids).size < ids.size) {
    fail Problem { message: "Two entries have the same id." }
  }
}

fn validate_report(family: Family, report: Report) {
  if is_blank(report.number) { fail Problem { message: "Give the report's number." } }
  if is_blank(report.sample) { fail Problem { message: "Say which model was tested." } }
  if is_blank(report.standard) { fail no_standard_tested }
  if family.test(report.test) is none {
    fail Problem { message: "{report.number} is for a test that no longer exists." }
  }

  if report.valid_until is some(last_day) and last_day < report.issued {
    fail Problem { message: "{report.number} can't expire before it's issued." }
  }
}

fn is_blank(text: Str) -> Bool { unicode.trim(text).is_empty() }
