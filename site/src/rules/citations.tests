import ./fixtures { family_of, glare, january, lamp, lamp_with, pass, safety }

const a = lamp("A", "12 W", "warm")
const b = lamp("B", "18 W", "warm")

fn annex(family: Family) -> List<Text> {
  declared = declaration.draft(family, january(15)).declared
  of(family, declared, january(15)).map(row => {
    "{row.test.name}, {row.report.number} on {row.report.sample}: {row.models.join(" ")}"
  })
}

test "a report isn't cited for a model that it covers, if that model is left out" {
  (c, d) = (lamp("C", "12 W", "cool"), lamp("D", "30 W", "cool"))
  reports = [pass("G1", glare, a), pass("S1", safety, a), pass("S2", safety, d)]
  expect annex(family_of([c, a, b, d], reports)) == ["Safety, S1 on A: A", "Glare, G1 on A: A"]
}

test "results that share a lab's number keep their own rows" {
  results = [pass("1", glare, b), pass("2", safety, b), pass("3", safety, a)]
  reports = results.map(report => Report { ..report, number: "LAB" })
  expect annex(family_of([a, b, lamp("C", "12 W", "warm")], reports))
    == ["Safety, LAB on A: A C", "Safety, LAB on B: B", "Glare, LAB on B: A B C"]
}

expect annex(family_of([a], [])).is_empty()

test "each build of a model is cited once, with the newest of its reports" {
  reports = [pass("S1", safety, a), pass("S2", safety, b), pass("S3", safety, b, issued: 11)]
  models = [a, lamp_with("C", ["18 W", "12 W"], ["warm"])]
  expect annex(family_of(models, reports + [pass("G1", glare, a)]))
    == ["Safety, S1 on A: A C", "Safety, S3 on B: C", "Glare, G1 on A: A C"]
}
