import ./fixtures { family_of, glare, january, lamp, lamp_with, pass, safety }

const model = lamp("A", "12 W", "warm")

fn expiring_in(days: Int) -> Family {
  expiring = Report { ..pass("R1", safety, model), valid_until: january(15).plus_days(days) }
  family_of([model], [expiring, pass("R2", glare, model)])
}

test "a deadline shows from 90 days before it through its last day" {
  expect [-1, 0, 90, 91].map(days => deadlines(expiring_in(days), january(15)).size) == [0, 1, 1, 0]
  expect deadlines(expiring_in(5), january(15))[0].reports.map(report => report.number) == ["R1"]
}

test "there's no deadline if another report takes over" {
  var family = expiring_in(5)
  family.reports.push(pass("R3", safety, model, issued: 2))
  expect deadlines(family, january(15)).is_empty()
}

test "the warnings agree with drafting the declaration on each coming day" {
  // Two passes of Safety overlap, meet or leave days between them, and the second may be void.
  var family = expiring_in(each(0..3))
  issued = each(15..20)
  family.reports.push(Report {
    ..pass("R3", safety, model, issued),
    valid_until: january(issued + each(0..2)),
    is_withdrawn: each(false, true),
  })

  var last_days = List<Date>()
  for day in 15..25 {
    is_declared = declaration.draft(family, january(day)).left_out.is_empty()
    if is_declared and declaration.draft(family, january(day + 1)).declared.is_empty() {
      last_days.push(january(day))
    }
  }

  expect deadlines(family, january(15)).map(it => it.last_day) == last_days
}

test "one deadline doesn't hide the next for the same model" {
  var family = expiring_in(5)
  family.reports[1].valid_until = january(19)
  expect deadlines(family, january(15)).map(it => it.reports[0].number) == ["R2", "R1"]
}

test "there's a deadline if any one build would be left uncovered" {
  var family = expiring_in(5)
  family.models = [lamp_with("A", each(["12 W", "18 W"], ["18 W", "12 W"]), ["warm"])]
  family.reports.push(pass("R3", safety, lamp("A", "18 W", "warm")))
  expect deadlines(family, january(15)).map(it => it.reports.map(report => report.number))
    == [["R1"]]
}
