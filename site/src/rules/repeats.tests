import ./changes { Change, applied }
import ./family { ReportId, Test }
import ./family_file
import ./fixtures { family_of, glare, lamp, led, pass, refusal, safety, supply }
import ./problem { Problem }
import ./renaming { Rename }
import ./report_draft { draft_of }

const a = lamp("A", "12 W", "warm")
const b = lamp("B", "18 W", "warm")
const report = pass("R1", safety, a)
const lamps = family_of([a, b], [report, pass("R2", glare, a)])

test "a report's number may be repeated on the same parts only for another test or sample" {
  again = Report { ..report, id: ReportId("again") }
  expect refusal(lamps, :save_report(draft_of(again)))
    == "R1 is already entered for this test and sample."
  expect refusal(lamps, :save_report(draft_of(Report { ..again, test: glare.id }))) is none
  expect refusal(lamps, :save_report(draft_of(Report { ..again, sample: "B" }))) is none
}

fn entry(id: Str, supply_part: Str, led_part: Str) -> Report {
  Report { ..pass("N1", safety, lamp("A", supply_part, led_part)), id: ReportId(id) }
}

test "a number may be repeated for one test and sample if a part is known in both, and differs" {
  family = family_of([a], [entry("first", "12 W", "warm"), entry("second", "18 W", "")])
  for (supply_part, led_part, is_saved) in [
    ("9 W", "", true),
    ("12 w", "warm", true),
    ("12 W", "cool", true),
    ("12\u{a0}W", "warm", false),
    ("18 W", "cool", false),
    ("", "cool", false),
    ("TBD", "warm", false),
  ] {
    change = Change.save_report(draft_of(entry("third", supply_part, led_part)))
    if is_saved {
      saved = applied(family, change)
      expect saved.reports.size == 3 and family_file.read(family_file.write(saved)) == saved
    } else {
      expect applied(family, change) fails Problem {
        message: "N1 is already entered for this test and sample.",
      }
    }
  }
}

test "a component can't be removed if it's all that tells two entries of a number apart" {
  reports = [entry("first", "12 W", "warm"), entry("second", "12 W", "cool")]
  family = Family { ..family_of([a], reports), tests: [safety] }
  expect applied(family, :remove_component(led)) fails Problem {
    message: "N1 is entered more than once for one test on A, and this would leave no part that tells those entries apart.",
  }
}

const original = entry("original", "12 W", "warm")
const older_copy = Report { ..original, id: ReportId("copy"), sample: "A\u{200b}" }

test "older work that has a repeat opens, and can be edited and opened again" {
  family = family_file.read(family_file.write(family_of([a], [original, older_copy])))
  either = each(original, older_copy)
  var after = applied(family, :set_relevance(glare.id, led, false))
  for change in [
    Change.save_report(draft_of(Report { ..either, is_withdrawn: true })),
    Change.save_model(b),
    Change.rename_part(Rename { component: supply, part: "12 W", new_name: "New" }),
    Change.remove_component(led),
    Change.remove_report(either.id),
  ] {
    after = applied(after, change)
    expect family_file.read(family_file.write(after)) == after
  }

  expect after.reports.size == 1
}

test "an older repeat lets no other in, and can't be made an exact one" {
  family = family_of(
    [a],
    [original, older_copy, Report { ..original, id: ReportId("other"), number: "N2" }],
  )
  repeat = each(
    Report { ..original, id: ReportId("third"), number: "N\u{ad}1" },
    Report { ..original, id: ReportId("other"), number: "N\u{ad}1" },
    Report { ..older_copy, sample: "a" },
  )
  expect applied(family, :save_report(draft_of(repeat))) fails Problem { .. }
}

test "a file with a repeat that no page would have saved is refused" {
  family = family_of([a], [original, Report { ..older_copy, number: "n1", sample: " a" }])
  expect family_file.read(family_file.write(family)) fails Problem {
    message: "n1 is already entered for this test and sample.",
  }
}

type Hyphen = Int where 0 <= it < 5
type Space = Int where 0 <= it < 4
type Invisible = Int where 0 <= it < 5

// One way to write "É-1 a", with the same invisible character in each of `hidden`'s places.
data Disguise {
  is_upper: Bool,
  is_composed: Bool,
  hyphen: Hyphen,
  space: Space,
  invisible: Invisible,
  hidden: Set<u8>,
}

fn Disguise.text(self) -> Text {
  (letter, accented) = if @is_upper { ("E", "É") } else { ("e", "é") }
  pieces: List<Str> = [
    "",
    if @is_composed { accented } else { letter },
    if @is_composed { "" } else { "\u{301}" },
    ["-", "\u{2010}", "\u{2011}", "\u{2013}", "\u{2212}"][@hyphen],
    "1",
    [" ", "  ", "\u{a0}", "\u{202f}"][@space],
    "a",
  ]
  invisible = ["\u{200b}", "\u{ad}", "\u{2060}", "\u{feff}", "\u{200e}"][@invisible]
  var text = ""
  for at, piece in pieces {
    text.add(piece)
    if @hidden.any(it => it % 7 == at) { text.add(invisible) }
  }

  text
}

test "a repeat is refused however its number and its sample are spelled, unless a part differs" (
  numbers: (Disguise, Disguise),
  samples: (Disguise, Disguise),
) {
  first = Report {
    ..entry("first", "12 W", ""),
    number: numbers.0.text(),
    sample: samples.0.text(),
  }

  again = Report {
    ..first,
    id: ReportId("again"),
    number: numbers.1.text(),
    sample: samples.1.text(),
  }

  other = Report { ..again, build: entry("again", "18 W", "").build }
  family = family_of([a], [first])
  expect applied(family, :save_report(draft_of(again))) fails Problem { .. }

  both = applied(family, :save_report(draft_of(other)))
  expect applied(both, :save_report(draft_of(again))) fails Problem { .. }
  expect applied(
    Family { ..both, tests: [Test { ..safety, relevant: [led] }] },
    :remove_component(supply),
  ) fails Problem { .. }
}
