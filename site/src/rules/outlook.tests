import ./fixtures { family_of, glare, january, lamp, pass, safety }

const model = lamp("A", "12 W", "warm")

fn expiring_in(days: Int) -> Family {
  expiring = Report { ..pass("R1", safety, model), valid_until: january(15).plus_days(days) }
  family_of([model], [expiring, pass("R2", glare, model)])
}

test "a deadline shows from 90 days before it through its last day" {
  expect [-1, 0, 90, 91].map(days => deadlines(expiring_in(days), january(15)).size) == [0, 1, 1, 0]
  expect deadlines(expiring_in(5), january(15))[0].reports.map(report => report.number) == ["R1"]
}

test "there's no deadline if another report takes over" {
  var family = expiring_in(5)
  family.reports.push(pass("R3", safety, model, issued: 2))
  expect deadlines(family, january(15)).is_empty()
}

test "one deadline doesn't hide the next for the same model" {
  var family = expiring_in(5)
  family.reports[1].valid_until = january(19)
  expect deadlines(family, january(15)).map(it => it.reports[0].number) == ["R2", "R1"]
}
