import page
import unicode
import ../rules/family { Build, Model, Report, ReportId, Test, TestId }
import ../workspace
import ./editor { Editor, Removal }
import ./part_fields { PartFields, SuggestingField }

pub fn new_report(test: Test, sample: read Model?) -> Report {
  Report {
    id: ReportId(page.uuid()),
    number: "",
    test: test.id,
    standard: test.standard,
    sample: sample?.name else "",
    build: sample?.build else Build {},
    outcome: :passed,
    issued: workspace.today,
  }
}

fn removal(id: ReportId) -> Removal? {
  report = try workspace.family.reports.first_where(it => it.id == id)
  Removal {
    change: :remove_report(id),
    name: report.number,
    consequence: "To keep it on file without counting it, mark it as withdrawn instead.",
  }
}

fn trimmed(report: Report) -> Report {
  Report {
    ..report,
    number: unicode.trim(report.number),
    lab: unicode.trim(report.lab),
    standard: unicode.trim(report.standard),
    sample: unicode.trim(report.sample),
    build: report.build.trimmed(),
  }
}

pub view ReportForm(start: Report) {
  var draft = start

  fn choose_test(id: Str) {
    test = workspace.family.test(TestId(id)) else return
    @draft.test = test.id
    @draft.standard = test.standard
  }

  <Editor
    title={if start.number == "" { "Add a report" } else { "Edit {start.number}" }}
    change={:save_report(trimmed(@draft))}
    removal={removal(start.id)}
  >
    <div class="fields">
      <label>"Report number" <input value={edit @draft.number}/></label>
      <label>"Laboratory" <input value={edit @draft.lab} placeholder="Optional"/></label>
      <label>
        "Result"
        <select value={edit @draft.outcome}>
          <option value="passed">"Passed"</option>
          <option value="failed">"Failed"</option>
        </select>
      </label>
    </div>
    <div class="fields">
      <label>
        "Required test"
        <select value={Text(@draft.test)} on.change={choose_test(value)}>
          for test in workspace.family.tests { <option value={Text(test.id)}>{test.name}</option> }
        </select>
      </label>
      <label>"Standard it was tested to" <input value={edit @draft.standard}/></label>
    </div>
    <div class="fields">
      <label>"Issued on" <input type="date" required value={edit @draft.issued}/></label>
      <label>"Valid until (optional)" <input type="date" value={edit @draft.valid_until}/></label>
    </div>
    <SampleFields
      sample={edit @draft.sample}
      build={edit @draft.build}
      is_new={start.number == ""}
    />
    <label>
      <input type="checkbox" checked={edit @draft.is_withdrawn}/>"This report has been withdrawn"
    </label>
  </Editor>
}

view SampleFields(edit sample: Text, edit build: Build, is_new: Bool) {
  var prefilled = @build
  live models = workspace.family.models
  live named = @models.first_where(model => model.name == unicode.trim(@sample))

  // Parts that were typed by hand or saved earlier are only ever replaced by the button.
  fn pick(name: Str) {
    @sample = name
    model = @models.first_where(it => it.name == name) else return
    if is_new and @build == @prefilled { (@build, @prefilled) = (model.build, model.build) }
  }

  <div class="sample stack">
    <div class="fields">
      <SuggestingField
        label="Model tested"
        text={@sample}
        known={@models.map(model => model.name)}
        on.input={@sample = value}
        on.pick={pick(value)}
      />
      <small class="muted">
        "Enter the parts as they were on the day of the test, which may not be what the model has now."
      </small>
    </div>
    <PartFields build={edit @build}/>
    if @named is some(model) and model.build != @build.trimmed() {
      <button type="button" class="link" on.click={@build = model.build}>
        "Use the parts that {model.name} has now"
      </button>
    }
  </div>
}
