import page
import unicode
import ../rules/family { Build, Model, ReportId, Test, TestId }
import ../rules/report_draft { ReportDraft }
import ../rules/sample { Sample, filled_in }
import ../workspace
import ./editor { Editor, Removal }
import ./part_fields { PartFields, SuggestingField }

pub fn new_report(test: Test) -> ReportDraft {
  ReportDraft {
    id: ReportId(page.uuid()),
    test: test.id,
    standard: test.standard,
    sample: "",
    build: Build {},
  }
}

pub fn new_report_on(test: Test, model: Model, build: Build) -> ReportDraft {
  ReportDraft { ..new_report(test), sample: model.name, build: filled_in(model, build) }
}

// A report can't be saved without a number, so a form that starts with none is for a new one.
fn is_new(start: ReportDraft) -> Bool { start.number == "" }

fn removal(id: ReportId) -> Removal? {
  report = try workspace.family.report(id)
  Removal {
    change: :remove_report(id),
    name: report.number,
    consequence: "To keep it on file without counting it, mark it as withdrawn instead.",
  }
}

fn entered(report: ReportDraft, sample: Sample) -> ReportDraft {
  ReportDraft {
    ..report,
    number: unicode.trim(report.number),
    lab: unicode.trim(report.lab),
    standard: unicode.trim(report.standard),
    sample: unicode.trim(sample.name),
    build: sample.build.trimmed(),
  }
}

pub view ReportForm(start: ReportDraft) {
  var draft = start
  var sample = Sample(start.sample, start.build, is_saved: not is_new(start))

  // As with the parts, only a standard that the page filled in follows the choice of test.
  var is_standard_vouched_for = not is_new(start)

  fn choose_test(id: Str) {
    test = workspace.family.test(TestId(id)) else return
    @draft.test = test.id
    if not @is_standard_vouched_for { @draft.standard = test.standard }
  }

  <Editor
    title={if is_new(start) { "Add a report" } else { "Edit {start.number}" }}
    change={:save_report(entered(@draft, @sample))}
    removal={removal(start.id)}
  >
    <div class="fields">
      <label>"Report number" <input value={edit @draft.number}/></label>
      <label>"Laboratory" <input value={edit @draft.lab} placeholder="Optional"/></label>
      <label>
        "Result"
        <select value={edit @draft.outcome}>
          <option value="">"Choose…"</option>
          <option value="passed">"Passed"</option>
          <option value="failed">"Failed"</option>
        </select>
      </label>
    </div>
    <div class="fields">
      <label>
        "Required test"
        <select value={Text(@draft.test)} on.change={choose_test(value)}>
          for test in workspace.family.tests { <option value={Text(test.id)}>{test.name}</option> }
        </select>
      </label>
      <label>
        "Standard it was tested to"
        <input value={edit @draft.standard} on.input={@is_standard_vouched_for = true}/>
      </label>
    </div>
    <div class="fields">
      <label>"Issued on" <input type="date" value={edit @draft.issued}/></label>
      <label>"Valid until (optional)" <input type="date" value={edit @draft.valid_until}/></label>
    </div>
    <SampleFields sample={edit @sample}/>
    <label>
      <input type="checkbox" checked={edit @draft.is_withdrawn}/>"This report has been withdrawn"
    </label>
  </Editor>
}

view SampleFields(edit sample: Sample) {
  live named = workspace.family.model_named(@sample.name)

  <div class="sample stack">
    <div class="fields">
      <SuggestingField
        label="Model tested"
        text={@sample.name}
        known={workspace.family.models.map(model => model.name)}
        on.input={@sample.set_model_tested(value, workspace.family)}
        on.pick={@sample.set_model_tested(value, workspace.family)}
      />
      <small class="muted">
        "Enter the parts as they were on the day of the test, which may not be what the model has now."
      </small>
    </div>
    <PartFields
      build={@sample.build}
      model={@named}
      on.enter={@sample.type_part(value.component, value.part)}
    />
    if @named is some(model)
        and workspace.family.components.any(
          it => filled_in(model, @sample.build).part(it.id) != @sample.build.part(it.id)
        ) {
      <button
        type="button"
        class="link"
        on.click={@sample = Sample(model.name, filled_in(model, @sample.build), is_saved: false)}
      >
        "Use the parts that {model.name} has now"
      </button>
    }
  </div>
}
