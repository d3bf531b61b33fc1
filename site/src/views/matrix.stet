// Every model against every required test.
import fields
import icons { Icon }
import extra/data_table
import ../rules/declaration { Finding }
import ../rules/family { Model }
import ../rules/gaps
import ../workspace

data Line { name: Text, position: Int }
Line is fields.Fields

pub view Matrix() {
  live assessments =
    workspace.family.models.map(model => declaration.assess(workspace.family, model, workspace.day))
  live lines =
    List.filled_by(@assessments.size, i => Line { name: @assessments[i].model.name, position: i })
  live columns = [data_table.column("name", "Model", sortable: false)] + workspace.family.tests.map(
    test => data_table.column("test-{Text(test.id)}", test.name, has_data: false)
  )
  live table = data_table.table(@lines, line => line.name, @columns, is_paged: false)

  <data_table.Table table={@table} label="Coverage" cards={false} class="matrix pin-first">
    view cell(line, field) {
      assessment = @assessments.get(line.position) else return
      if assessment.findings.first_where(it => field == "test-{Text(it.test.id)}")
          is some(finding) {
        <Cell model={assessment.model} finding={finding}/>
      } else {
        <strong>{assessment.model.name}</strong>
        <small>{assessment.model.description}</small>
      }
    }
  </data_table.Table>
}

view Cell(model: Model, finding: Finding) {
  if finding.report is some(report) {
    is_own = report.sample == model.name
    <span class="cell is-covered" class.own={is_own}>
      <Icon name={if is_own { icons.check } else { icons.link_2 }}/>
      if is_own { "Tested" } else { "via {report.sample}" }
    </span>
  } else {
    gap = gaps.describe(workspace.family, finding.test, model, workspace.day)
    <span class="cell" class.is-gap={not gap.is_failure} class.is-failed={gap.is_failure}>
      <Icon name={if gap.is_failure { icons.x } else { icons.unlink }}/>
      {gap.headline}
    </span>
  }
}
