import page
import unicode
import ../rules/family { Component, ComponentId }
import ../workspace
import ./editor { Editor, Removal }

pub fn new_component() -> Component { Component { id: ComponentId(page.uuid()), name: "" } }

fn removal(id: ComponentId) -> Removal? {
  component = try workspace.family.component(id)
  Removal {
    change: :remove_component(id),
    name: component.name,
    consequence: "It will go from every model and report.",
  }
}

pub view ComponentForm(start: Component) {
  var name = start.name
  live entered = Component { id: start.id, name: unicode.trim(@name) }

  <Editor
    title={if start.name == "" { "Add a component" } else { "Edit {start.name}" }}
    change={:save_component(@entered)}
    removal={removal(start.id)}
  >
    <label>"Name" <input value={edit @name} placeholder="Power supply"/></label>
    if start.name == "" {
      <small class="muted">
        "Next, enter each model's part, and tick the tests that it affects."
      </small>
    }
  </Editor>
}
