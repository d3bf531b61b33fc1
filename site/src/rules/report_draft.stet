// A report while it's in its form. Its result and its date decide what it outweighs, so only the
// engineer gives them, and until she has there's no Report to count.
import time { Date }
import ./family { Build, Outcome, Report, ReportId, TestId }
import ./problem { Problem }

pub data ReportDraft {
  id: ReportId,
  number: Text = "",
  lab: Text = "",
  test: TestId,
  standard: Text,
  sample: Text,
  build: Build,
  outcome: Outcome? = none,
  issued: Date? = none,
  valid_until: Date? = none,
  is_withdrawn: Bool = false,
}

pub fn draft_of(report: Report) -> ReportDraft {
  ReportDraft {
    id: report.id,
    number: report.number,
    lab: report.lab,
    test: report.test,
    standard: report.standard,
    sample: report.sample,
    build: report.build,
    outcome: report.outcome,
    issued: report.issued,
    valid_until: report.valid_until,
    is_withdrawn: report.is_withdrawn,
  }
}

// The report says just what the draft does, and nothing is made up to fill it out.
pub spec fn ReportDraft.is_exactly(self, report: Report) -> Bool {
  identical(self, draft_of(report))
}

pub fn ReportDraft.finished(self) -> Report {
  claim succeeds == (@outcome is not none and @issued is not none)
  claim if succeeds { @is_exactly(result) }

  if @outcome is none and @issued is none {
    fail Problem { message: "Give the report's result and issue date." }
  }

  outcome = @outcome else fail Problem { message: "Give the report's result." }
  issued = @issued else fail Problem { message: "Give the report's issue date." }
  Report {
    id: @id,
    number: @number,
    lab: @lab,
    test: @test,
    standard: @standard,
    sample: @sample,
    build: @build,
    outcome,
    issued,
    valid_until: @valid_until,
    is_withdrawn: @is_withdrawn,
  }
}
