import page
import text_search
import unicode
import widgets/combobox { MultiSelect, Option }
import ../rules/family { ComponentId, Test, TestId }
import ../workspace
import ./editor { Editor, Removal }

pub fn new_test() -> Test { Test { id: TestId(page.uuid()), name: "", standard: "" } }

fn option_for(id: ComponentId) -> Option {
  Option { value: Text(id), label: workspace.family.component_name(id) }
}

fn removal(id: TestId) -> Removal? {
  test = try workspace.family.test(id)
  reports =
    workspace.family.reports.count(report => report.test == id).with_noun("report", "reports")
  Removal {
    change: :remove_test(id),
    name: test.name,
    consequence: "Models will no longer need this test, and its {reports} will go too.",
  }
}

pub view TestForm(start: Test) {
  var draft = start
  var search = ""
  live entered = Test {
    ..@draft,
    name: unicode.trim(@draft.name),
    standard: unicode.trim(@draft.standard),
  }

  live offered = workspace.family.components.filter(it => text_search.contains(it.name, @search))

  <Editor
    title={if start.name == "" { "Add a test" } else { "Edit {start.name}" }}
    change={:save_test(@entered)}
    removal={removal(start.id)}
  >
    <label>"Name" <input value={edit @draft.name} placeholder="Electrical safety"/></label>
    <label>
      "Standard and edition"
      <input
        aria-label="Standard and edition"
        aria-describedby="edition-hint"
        value={edit @draft.standard}
        placeholder="EN 60598-2-4:2018"
      />
      <small id="edition-hint">"Only a report to exactly this edition is current."</small>
    </label>
    <div class="field">
      <label for="relevant">"Components that affect it"</label>
      <MultiSelect
        id="relevant"
        chosen={@draft.relevant.map(id => option_for(id))}
        options={@offered.map(it => option_for(it.id))}
        on.search={@search = value}
        on.change={@draft.relevant = value.map(it => ComponentId(it.value))}
      />
    </div>
  </Editor>
}
