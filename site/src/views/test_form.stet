import page
import unicode
import ../rules/family { ComponentId, Test, TestId }
import ../workspace
import ./editor { Editor, Removal }

pub fn new_test() -> Test { Test { id: TestId(page.uuid()), name: "", standard: "" } }

fn removal(id: TestId) -> Removal? {
  test = try workspace.family.test(id)
  reports =
    workspace.family.reports.count(report => report.test == id).with_noun("report", "reports")
  Removal {
    change: :remove_test(id),
    name: test.name,
    consequence: "Models will no longer need this test, and its {reports} will go too.",
  }
}

pub view TestForm(start: Test) {
  var draft = start
  live entered = Test {
    ..@draft,
    name: unicode.trim(@draft.name),
    standard: unicode.trim(@draft.standard),
    // A component that another tab has removed has no box left to untick.
    relevant: @draft.relevant.filter(id => workspace.family.component(id) is not none),
  }

  fn set_tick(id: ComponentId, is_ticked: Bool) {
    @draft.relevant.retain(other => other != id)
    if is_ticked { @draft.relevant.push(id) }
  }

  <Editor
    title={if start.name == "" { "Add a test" } else { "Edit {start.name}" }}
    change={:save_test(@entered)}
    removal={removal(start.id)}
  >
    <label>"Name" <input value={edit @draft.name} placeholder="Electrical safety"/></label>
    <label>
      "Standard and edition"
      <input
        aria-label="Standard and edition"
        aria-describedby="edition-hint"
        value={edit @draft.standard}
        placeholder="EN 60598-2-4:2018"
      />
      <small id="edition-hint">"Only a report to exactly this edition is current."</small>
    </label>
    <fieldset>
      <legend>"Components that affect it"</legend>
      <div class="fields">
        for component in workspace.family.components {
          <label>
            <input
              type="checkbox"
              checked={@draft.relevant.has(component.id)}
              on.change={set_tick(component.id, checked)}
            />
            {component.name}
          </label>
        }
      </div>
      if workspace.family.components.is_empty() {
        <small class="muted">"There are none yet. Add them on Models."</small>
      }
    </fieldset>
  </Editor>
}
