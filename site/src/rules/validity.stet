// What makes a family fit to keep. There are two levels, since the rules have grown stricter, and
// work that an older page saved must still open so that it can be mended.
//
// - *Saved work*, from a file or the browser's storage, has to pass `validate_saved_work`. There,
//   names are one if they differ only in case and the spaces around them. A blank is all spaces.
// - A *new edit* has to pass `validate_edit`. That holds the whole family to the first level, and
//   also goes by how a text looks, whatever its kind of dash or space, or any invisible characters.
//   So it refuses three things more: a name that looks like another, an invisible standard, and a
//   repeat in another spelling. It looks for the first two only in the entry that's being saved,
//   and lets such a repeat stay if the family had it already.
import unicode
import ./builds
import ./changes { Change }
import ./family { Family, Report, Test }
import ./problem { Problem }
import ./repeats { is_repeat }
import ./spelling

type Level = saved_work | new_edit

// Two names, or two report numbers, are one if they have the same key.
fn Level.key(self, name: Str) -> Text {
  match self {
    :saved_work => unicode.name_key(name)
    :new_edit => spelling.name_key(name)
  }
}

fn Level.is_blank(self, text: Str) -> Bool {
  match self {
    :saved_work => unicode.trim(text).is_empty()
    :new_edit => spelling.plain(text) == ""
  }
}

pub fn validate_saved_work(family: Family) {
  claim if succeeds { is_unambiguous(family) and is_within_limit(family) }
  claim if succeeds { has_no_exact_repeat(family) }

  validate_entries(family)
  if first_exact_repeat(family) is some(report) { fail already_entered(report) }
}

// `after` is what the change makes of `before`.
pub fn validate_edit(change: Change, before: Family, after: Family) {
  claim if succeeds { is_unambiguous(after) and is_within_limit(after) }
  claim if succeeds { has_no_new_repeat(after, before) }

  refuse_twin_name(change, before)
  validate_entries(after)
  if first_new_repeat(after, before) is some(report) {
    fail if change is :remove_component(_) { left_alike(report) } else { already_entered(report) }
  }

  refuse_invisible_standard(change)
}

// What the other proofs rely on: an id means one entry, and a name on the paper means one model.
pub spec fn is_unambiguous(family: Family) -> Bool {
  family.models.all_distinct(model => model.name)
    and family.models.all_distinct(model => model.id)
    and family.tests.all_distinct(test => test.id)
    and family.reports.all_distinct(report => report.id)
}

pub spec fn is_within_limit(family: Family) -> Bool {
  every test in family.tests {
    every model in family.models { builds.combinations(model, test.relevant) <= 32 }
  }
}

// An older page took these for two results, if only for a dash, a space or an invisible character.
spec fn is_respelled(a: Report, b: Report) -> Bool {
  unicode.name_key(a.number) != unicode.name_key(b.number)
    or unicode.name_key(a.sample) != unicode.name_key(b.sample)
}

pub spec fn has_no_exact_repeat(family: Family) -> Bool {
  every later in 0..family.reports.size {
    every earlier in 0..later {
      not is_exact_repeat(family.reports[earlier], family.reports[later], family)
    }
  }
}

spec fn is_exact_repeat(a: Report, b: Report, family: Family) -> Bool {
  is_repeat(a, b, family) and not is_respelled(a, b)
}

pub spec fn has_no_new_repeat(family: Family, older: Family) -> Bool {
  every later in 0..family.reports.size {
    every earlier in 0..later {
      not is_new_repeat(family.reports[earlier], family.reports[later], family, older)
    }
  }
}

spec fn is_new_repeat(a: Report, b: Report, family: Family, older: Family) -> Bool {
  is_repeat(a, b, family) and not is_inherited(a, b, older)
}

spec fn is_inherited(a: Report, b: Report, older: Family) -> Bool {
  opaque
  is_respelled(a, b)
    and older.report(a.id) is some(old_a)
    and older.report(b.id) is some(old_b)
    and is_repeat(old_a, old_b, older)
}

fn first_exact_repeat(family: Family) -> Report? {
  claim (result is none) == has_no_exact_repeat(family)

  found = try repeats.first_repeat(family, (a, b) => are_spelled_apart(a, b))
  family.reports[found.later]
}

fn first_new_repeat(after: Family, before: Family) -> Report? {
  claim (result is none) == has_no_new_repeat(after, before)

  found = try repeats.first_repeat(after, (a, b) => were_let_in(a, b, before))
  after.reports[found.later]
}

// Whether saved work may have both entries, though they're a repeat.
fn are_spelled_apart(a: Report, b: Report) -> Bool {
  claim result == is_respelled(a, b)

  Level.saved_work.key(a.number) != Level.saved_work.key(b.number)
    or Level.saved_work.key(a.sample) != Level.saved_work.key(b.sample)
}

// Whether an edit may leave both, since they came in that way.
fn were_let_in(a: Report, b: Report, before: Family) -> Bool {
  claim result == is_inherited(a, b, before)

  are_spelled_apart(a, b)
    and before.report(a.id) is some(old_a)
    and before.report(b.id) is some(old_b)
    and repeats.are_repeats(old_a, old_b, before)
}

// All that both levels ask of the whole family, apart from its repeats.
fn validate_entries(family: Family) {
  claim if succeeds { is_unambiguous(family) and is_within_limit(family) }

  validate_names(family.components.map(it => it.name), "component")
  validate_names(family.models.map(it => it.name), "model")
  validate_names(family.tests.map(it => it.name), "test")
  validate_ids(family)

  for test in family.tests {
    if Level.saved_work.is_blank(test.standard) { fail no_standard_for(test) }
    if not test.relevant.all(id => family.components.any(it => it.id == id)) {
      fail Problem { message: "{test.name} depends on a component that no longer exists." }
    }
  }

  validate_builds(family)

  for report in family.reports { validate_report(family, report) }
}

fn validate_names(names: [Text], kind: Str) {
  claim if succeeds { names.all_distinct(name => name) }

  var seen = Set<Text>()
  for name in names {
    if Level.saved_work.is_blank(name) { fail Problem { message: "Give the {kind} a name." } }
    if not seen.add(Level.saved_work.key(name)) { fail name_taken(name, kind) }
  }
}

fn validate_ids(family: Family) {
  lists = [
    family.components.map(it => Text(it.id)),
    family.models.map(it => Text(it.id)),
    family.tests.map(it => Text(it.id)),
    family.reports.map(it => Text(it.id)),
  ]
  if lists.any(ids => Set.of(ids).size < ids.size) {
    fail Problem { message: "Two entries have the same id." }
  }
}

fn validate_builds(family: Family) {
  claim succeeds == is_within_limit(family)

  for test in family.tests {
    if family.models.first_where(model => not builds.is_within_limit(model, test)) is some(model) {
      fail Problem {
        message: "{model.name} would have more than {builds.limit} builds for {test.name}, which is the limit.",
      }
    }
  }
}

fn validate_report(family: Family, report: Report) {
  level = Level.saved_work
  if level.is_blank(report.number) { fail Problem { message: "Give the report's number." } }
  if level.is_blank(report.sample) { fail Problem { message: "Say which model was tested." } }
  if level.is_blank(report.standard) { fail no_standard_tested }
  if family.test(report.test) is none {
    fail Problem { message: "{report.number} is for a test that no longer exists." }
  }

  if report.valid_until is some(last_day) and last_day < report.issued {
    fail Problem { message: "{report.number} can't expire before it's issued." }
  }
}

fn refuse_twin_name(change: Change, family: Family) {
  match change {
    :save_component(saved) => {
      others = family.components.filter(it => it.id != saved.id)
      refuse_twin(saved.name, others.map(it => it.name), "component")
    }
    :save_model(saved) => {
      others = family.models.filter(it => it.id != saved.id)
      refuse_twin(saved.name, others.map(it => it.name), "model")
    }
    :save_test(saved) => {
      others = family.tests.filter(it => it.id != saved.id)
      refuse_twin(saved.name, others.map(it => it.name), "test")
    }
    else => {}
  }
}

fn refuse_twin(name: Str, others: [Text], kind: Str) {
  wanted = Level.new_edit.key(name)
  if others.any(other => Level.new_edit.key(other) == wanted) { fail name_taken(name, kind) }
}

fn refuse_invisible_standard(change: Change) {
  match change {
    :save_test(test) if Level.new_edit.is_blank(test.standard) => fail no_standard_for(test)
    :save_report(draft) if Level.new_edit.is_blank(draft.standard) => fail no_standard_tested
    else => {}
  }
}

fn name_taken(name: Str, kind: Str) -> Problem {
  Problem { message: "There is already a {kind} named {name}." }
}

fn no_standard_for(test: Test) -> Problem {
  Problem { message: "Give the standard for {test.name}." }
}

const no_standard_tested = Problem { message: "Give the standard that it was tested to." }

fn already_entered(report: Report) -> Problem {
  Problem { message: "{report.number} is already entered for this test and sample." }
}

fn left_alike(report: Report) -> Problem {
  Problem {
    message: "{report.number} is entered more than once for one test on {report.sample}, and this would leave no part that tells those entries apart.",
  }
}
