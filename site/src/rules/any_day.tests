import ./declaration
import ./fixtures { ReportSketch, Sources, family_of, glare, january, lamp, pass, safety, sketched }

const a = lamp("A", "P1", "P1")

fn lasting(first: Int, last: Int) -> Report {
  Report { ..pass("S{first}", safety, a, first), valid_until: january(last) }
}

fn loses_a_day(before: [Report], after: [Report]) -> Bool {
  others: List<Report> = [pass("G", glare, a, 5)]
  is_ever_lost(family_of([a], others + before), a, family_of([a], others + after), a)
}

test "one day is a loss, at the start, in the middle or at the end" {
  whole: List<Report> = [lasting(10, 20)]
  expect loses_a_day(whole, [lasting(11, 20)])
  expect loses_a_day(whole, [lasting(10, 14), lasting(16, 20)])
  expect loses_a_day(whole, [lasting(10, 19)])
  expect not loses_a_day(whole, [lasting(10, 14), lasting(15, 20)])
}

test "a pass is no loss on days when the model wasn't declared anyway" {
  expect not loses_a_day([lasting(1, 4), lasting(10, 20)], [lasting(10, 20)])
  expect loses_a_day([lasting(1, 5), lasting(10, 20)], [lasting(10, 20)])
}

test "a pass with no end is lost to any that has one, but the calendar's last day" {
  endless = pass("S", safety, a)
  expect loses_a_day([endless], [Report { ..endless, valid_until: Date.of(9999, 12, 30) }])
  expect not loses_a_day([endless], [Report { ..endless, valid_until: Date.of(9999, 12, 31) }])
}

test "a loss is found just when trying each day finds one" (
  sources: Sources,
  shared: List<ReportSketch>,
  dropped: List<ReportSketch>,
  added: List<ReportSketch>,
) {
  before = sketched([sources], shared + dropped)
  after = sketched([sources], shared + added)
  model = before.models[0]
  expect is_ever_lost(before, model, after, model) == january(12).through(january(18)).any(day => {
    declaration.is_supported(before, model, day) and not declaration.is_supported(after, model, day)
  })
}
