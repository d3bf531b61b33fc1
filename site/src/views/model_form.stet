import icons { Icon }
import page
import unicode
import ../rules/family { Component, ComponentId, Model, ModelId }
import ../workspace
import ./editor { Editor, Removal }
import ./part_fields { SuggestingField }

pub fn new_model() -> Model { Model { id: ModelId(page.uuid()), name: "" } }

fn removal(id: ModelId) -> Removal? {
  model = try workspace.family.model(id)
  Removal {
    change: :remove_model(id),
    name: model.name,
    consequence: "Its reports are kept, and can still cover other models.",
  }
}

// A component with no part still has a field.
fn fields_for(model: Model, component: ComponentId) -> List<Text> {
  parts = model.parts.get(component) else []
  if parts.is_empty() { [""] } else { parts }
}

pub view ModelForm(start: Model, focused: ComponentId?) {
  var draft = start
  live entered = Model {
    id: start.id,
    name: unicode.trim(@draft.name),
    description: unicode.trim(@draft.description),
    parts: @draft.parts,
  }.tidied()

  <Editor
    title={if start.name == "" { "Add a model" } else { "Edit {start.name}" }}
    change={:save_model(@entered)}
    removal={removal(start.id)}
  >
    <div class="fields">
      <label>"Name" <input value={edit @draft.name} placeholder="Model number"/></label>
      <label>"Description" <input value={edit @draft.description} placeholder="Optional"/></label>
    </div>
    <div class="fields">
      for component in workspace.family.components {
        <SourceFields
          component={component}
          parts={fields_for(@draft, component.id)}
          is_focused={focused == component.id}
          on.change={@draft.parts[component.id] = value}
        />
      }
    </div>
    <small class="muted">
      "Include the revision in each part. If the model has no such part, write “None”, since a blank, “TBD” or “?” matches nothing. If the factory may fit one of several, give each its own field."
    </small>
  </Editor>
}

// A field for each part that the model may have for one component.
view SourceFields(component: Component, parts: [Text], is_focused: Bool, on.change: List<Text>) {
  var focused_field: Int? = if is_focused { 0 } else { none }

  fn enter(at: Int, part: Str) { on.change(parts[..at] + [Text(part)] + parts[at + 1..]) }

  fn add_field() {
    @focused_field = parts.size
    on.change(parts + [""])
  }

  <div class="sources">
    for at, part in parts key at {
      <SuggestingField
        label={if at == 0 { component.name } else { "{component.name}, source {at + 1}" }}
        text={part}
        known={workspace.family.known_parts(component.id)}
        autofocus={@focused_field == at}
        on.input={enter(at, value)}
        on.pick={enter(at, value)}
      />
    }
    if parts.size > 1 {
      <small class="muted">"Empty a field to drop its part."</small>
    }
    <button
      type="button"
      class="link"
      aria-label="Add a source for {component.name}"
      on.click={add_field()}
    >
      <Icon name={icons.plus}/>"Add a source"
    </button>
  </div>
}
