import page
import unicode
import ../rules/family { Build, ComponentId, Model, ModelId }
import ../workspace
import ./editor { Editor, Removal }
import ./part_fields { PartFields }

pub fn new_model() -> Model { Model { id: ModelId(page.uuid()), name: "" } }

fn removal(id: ModelId) -> Removal? {
  model = try workspace.family.model(id)
  Removal {
    change: :remove_model(id),
    name: model.name,
    consequence: "Its reports are kept, and can still cover other models.",
  }
}

pub view ModelForm(start: Model, focused: ComponentId?) {
  var draft = start
  live entered = Model {
    id: start.id,
    name: unicode.trim(@draft.name),
    description: unicode.trim(@draft.description),
    parts: @draft.parts,
  }.tidied()

  <Editor
    title={if start.name == "" { "Add a model" } else { "Edit {start.name}" }}
    change={:save_model(@entered)}
    removal={removal(start.id)}
  >
    <div class="fields">
      <label>"Name" <input value={edit @draft.name} placeholder="Model number"/></label>
      <label>"Description" <input value={edit @draft.description} placeholder="Optional"/></label>
    </div>
    <PartFields
      build={Build { parts: Map.of(@draft.parts.keys(), id => (id, @draft.parts[id][0])) }}
      focused={focused}
      on.enter={@draft.parts[value.component] = [value.part]}
    />
    <small class="muted">
      "Include the revision in each part. If the model has no such part, write “None”, since a blank, “TBD” or “?” matches nothing."
    </small>
  </Editor>
}
