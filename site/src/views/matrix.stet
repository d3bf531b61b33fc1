// Every model against every required test.
import fields
import icons { Icon }
import extra/data_table
import ../rules/declaration { Finding }
import ../rules/failures
import ../rules/family { Model, ModelId, Test, TestId }
import ../rules/gaps
import ../workspace

data Line { name: Text, position: Int }
Line is fields.Fields

pub data Spot { model: ModelId, test: TestId }

fn field_of(test: Test) -> Text { "test-{Text(test.id)}" }

pub view Matrix(chosen: Spot, on.choose: Spot) {
  live assessments =
    workspace.family.models.map(model => declaration.assess(workspace.family, model, workspace.day))
  live lines =
    List.filled_by(@assessments.size, i => Line { name: @assessments[i].model.name, position: i })
  live columns = [
    data_table.column("name", "Model", sortable: false, width: 144, cell_class: "wrap"),
  ]
    + workspace.family.tests.map(
      test => data_table.column(field_of(test), test.name, has_data: false)
    )
  live table = data_table.table(@lines, line => line.name, @columns, is_paged: false)

  <data_table.Table table={@table} label="Coverage" cards={false} class="matrix pin-first">
    view cell(line, field) {
      assessment = @assessments.get(line.position) else return
      if assessment.findings.first_where(it => field == field_of(it.test)) is some(finding) {
        spot = Spot { model: assessment.model.id, test: finding.test.id }
        <Cell
          model={assessment.model}
          finding={finding}
          aria-pressed={spot == chosen}
          on.click={on.choose(spot)}
        />
      } else {
        <strong>{assessment.model.name}</strong>
        <small>{assessment.model.description}</small>
      }
    }
  </data_table.Table>
}

view Cell(model: Model, finding: Finding, ...button) {
  live verdict = verdict_on(model, finding)

  <button
    class="plain cell {@verdict.look.class}"
    aria-label="{model.name}, {finding.test.name}: {@verdict.words}"
    ...
  >
    <LookIcon look={@verdict.look}/>
    {@verdict.words}
  </button>
}

table Look | class: Literal   | meaning: Str {
  tested   | "is-covered own" | "Tested on this model"
  carried  | "is-covered"     | "Carried over from another"
  lacking  | "is-gap"         | "Evidence lacking"
  failed   | "is-failed"      | "Failed"
}

data Verdict { look: Look, words: Text }

fn verdict_on(model: Model, finding: Finding) -> Verdict {
  [cover] = finding.covers[..] else return tally(model, finding)
  if cover.report is some(report) {
    if report.is_on(model) { return Verdict { look: :tested, words: "Tested" } }
    return Verdict { look: :carried, words: "via {report.sample}" }
  }

  gap = gaps.describe(workspace.family, finding.test, model, cover.build, workspace.day)
  Verdict { look: if gap.is_failure { :failed } else { :lacking }, words: gap.headline }
}

// The verdict on a model that has several builds.
fn tally(model: Model, finding: Finding) -> Verdict {
  reports = finding.covers.filter_map(cover => cover.report)
  words = "{reports.size} of {finding.covers.size} builds"
  blocked = finding.covers.count(cover => {
    cover.report is none and failures.is_blocked(workspace.family, finding.test, cover.build)
  })

  if blocked > 0 {
    return Verdict { look: :failed, words: "{words}, {blocked}\u{a0}failed" }
  }

  if reports.size < finding.covers.size { return Verdict { look: :lacking, words } }
  Verdict {
    look: if reports.all(report => report.is_on(model)) { :tested } else { :carried },
    words,
  }
}

view LookIcon(look: Look) {
  match look {
    :tested => <Icon name={icons.check}/>
    :carried => <Icon name={icons.link_2}/>
    :lacking => <Icon name={icons.unlink}/>
    :failed => <Icon name={icons.x}/>
  }
}

pub view Legend() {
  <ul class="legend row" aria-label="Legend">
    for look in Look.all {
      <li><span class="swatch {look.class}"><LookIcon look={look}/></span>{look.meaning}</li>
    }
  </ul>
}
