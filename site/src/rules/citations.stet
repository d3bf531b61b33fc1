// The declaration's annex, which lists each report once, with the models that rest on it.
import ./declaration { Declaration }
import ./family { Report, ReportId, Test }

pub data Citation { test: Test, report: Report, models: List<Text> }

pub fn of(drafted: Declaration) -> List<Citation> {
  var by_report = Map<ReportId, (Int, Citation)>()
  for entry in drafted.declared {
    for test_position, finding in entry.findings {
      report = finding.report else panic("a declared model has a report for every test")
      blank = Citation { test: finding.test, report, models: [] }
      by_report.get_or_insert(report.id, (test_position, blank)).1.models.push(entry.model.name)
    }
  }

  by_report.values()
    .sorted_by(((test_position, _)) => test_position)
    .map(((_, citation)) => citation)
}
