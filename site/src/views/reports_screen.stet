// The reports on hand, and how far each one reaches.
import fields
import icons { Icon }
import time { Date }
import extra/data_table { DataTable }
import ../rules/family { Report }
import ../rules/report_draft { draft_of }
import ../rules/standing
import ../workspace
import ./editors
import ./report_form { new_report }

data Line {
  id: Text,
  number: Text,
  test: Text,
  sample: Text,
  issued: Date,
  valid_until: Date?,
  status: Text,
  changed: Text,
  covers: Text,
}

Line is fields.Fields

fn line_for(report: Report) -> Line {
  family = workspace.family
  found = standing.of(family, report, workspace.day)
  Line {
    id: Text(report.id),
    number: report.number,
    test: family.test(report.test)?.name else "",
    sample: report.sample,
    issued: report.issued,
    valid_until: report.valid_until,
    status: found.status,
    changed: standing.changed_since(family, report).map(it => it.name).join(", "),
    covers: found.covers
      .map(model => if found.in_part.has(model) { "{model.name} (in part)" } else { model.name })
      .join(", "),
  }
}

pub view ReportsScreen() {
  <header class="screen-header">
    <hgroup>
      <h2>"Reports on hand"</h2>
      <p>"Enter failures too. A failure overturns an earlier pass on the same parts."</p>
    </hgroup>
    if workspace.family.tests.first() is some(test) {
      <button class="primary" on.click={editors.open(:report(new_report(test)))}>
        <Icon name={icons.plus}/>"Add report"
      </button>
    }
  </header>
  if workspace.family.tests.is_empty() {
    <p class="empty">"Add a required test first, and then the reports for it."</p>
  } else {
    <ReportsTable/>
  }
}

view ReportsTable() {
  live lines = workspace.family.reports.map(report => line_for(report))
  live columns = [
    data_table.column("number", "Report"),
    data_table.column("test", "Test", filter: true),
    data_table.column("sample", "Sample"),
    data_table.column("issued", "Issued"),
    data_table.column("valid_until", "Valid until"),
    data_table.column("status", "Status", filter: true),
    data_table.column("changed", "Changed since"),
    data_table.column("covers", "Covers", cell_class: "wrap"),
  ]
  live table = data_table.table(@lines, line => line.id, @columns, default_sort: "-issued")

  <DataTable table={@table} label="Reports" empty="No reports yet. Add each one that you have.">
    view cell(line, field) {
      report = workspace.family.reports.first_where(it => Text(it.id) == line.id) else return
      match field {
        "number" => <button
          class="link"
          aria-label="Edit {line.number}"
          on.click={editors.open(:report(draft_of(report)))}
        >
          {line.number}
        </button>
        "status" => <span class="badge {tone(report, line)}">{line.status}</span>
        "issued" => "{line.issued}"
        "valid_until" => if line.valid_until is some(last_day) { "{last_day}" }
        else => "{@table.cell_text(line, field)}"
      }
    }
  </DataTable>
}

fn tone(report: Report, line: Line) -> Literal {
  if report.outcome == :failed and not report.is_withdrawn { return "danger" }
  if line.covers == "" { "warning" } else { "success" }
}
