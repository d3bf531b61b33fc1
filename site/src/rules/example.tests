import ./changes
import ./declaration
import ./fixtures { january }
import ./retests
import ./standing
import ./validity

// The example would pass even if all of it were new, so it has no repeat in any spelling.
expect validity.validate_edit(
  :save_details(details),
  Family.empty(),
  desk_lamps(january(8)),
) succeeds

test "the example tells the same story whenever it's opened" {
  today = shifted(january(8), each(0, 5000))
  drafted = declaration.draft(desk_lamps(today), today)
  expect drafted.declared.size == 7
  expect drafted.left_out.map(it => "{it.model.name} lacks {it.lacks.size}")
    == ["A-220 lacks 1", "A-300 lacks 3", "A-301 lacks 3", "A-310 lacks 3", "A-400 lacks 2"]
}

// The ways in which a spreadsheet or a PDF may write the same words.
table Style | space: Str    | dash: Str   | around: Str {
  plain     | " "           | "-"         | ""
  no_break  | "\u{a0}"      | "\u{2011}"  | ""
  doubled   | "  "          | "\u{2013}"  | " "
  wrapped   | "\r\n"        | "-\u{ad}"   | "\u{200b} "
  typeset   | "\u{202f}"    | "\u{2212}"  | "\u{feff}"
  hidden    | " \u{200b}\t" | "\u{2060}-" | "\u{200e}"
}

// Writes the text in the first of the styles, which then goes to the back of the line.
fn restyled(text: Str, edit styles: List<Style>) -> Text {
  if styles.is_empty() { return text }
  style = styles.remove(0)
  styles.push(style)
  "{style.around}{text.replace(" ", style.space).replace("-", style.dash)}{style.around}"
}

// All that the page concludes from the family's parts and standards.
fn conclusions(family: Family, day: Date) -> List<Text> {
  var lines = declaration.draft(family, day).declared.map(it => it.model.name)
  for retest in retests.propose(family, day) {
    lines.push("{retest.test.name}: {retest.covers.map(it => it.name).join(" ")}")
  }

  for report in family.reports {
    changed = standing.changed_since(family, report).map(it => it.name).join(" ")
    lines.push("{report.number}: {standing.of(family, report, day).status} {changed}")
  }

  lines + family.components.map(it => "{family.known_parts(it.id).size} of {it.name}")
}

test "how spaces and dashes are written changes no conclusion, and no replacement" (
  drawn: List<Style>,
) {
  (day, original) = (january(8), desk_lamps(january(8)))
  var family = copy original, styles = copy drawn
  for edit test in family.tests { test.standard = restyled(test.standard, edit styles) }
  for edit model in family.models {
    for it in components {
      model.parts[it.id] = [restyled(model.parts[it.id][0], edit styles)]
    }
  }

  for edit report in family.reports {
    report.standard = restyled(report.standard, edit styles)
    for it in components {
      report.build.parts[it.id] = restyled(report.build.part(it.id) else "", edit styles)
    }
  }

  expect conclusions(family, day) == conclusions(original, day)

  old_part = restyled("PS-30 rev B", edit styles)
  refitted = changes.applied(family, :replace_part(supply.id, old_part, "PS-30 rev A"))
  expect declaration.draft(refitted, day).declared.size == 10
}
