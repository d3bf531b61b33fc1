// Gives a part a new name in every model and report that has it.
import unicode
import ../rules/family { ComponentId }
import ../rules/renaming { Rename }
import ../workspace
import ./editor { Editor }

fn first_part(component: ComponentId) -> Text {
  workspace.family.known_parts(component).first() else ""
}

pub view RenameForm(start: ComponentId) {
  var component = start
  var part = first_part(start)
  var new_name = ""
  live rename = Rename { component: @component, part: @part, new_name: unicode.trim(@new_name) }
  live reach = renaming.reach_of(workspace.family, @component, @part)

  fn choose_component(id: ComponentId) { (@component, @part, @new_name) = (id, first_part(id), "") }

  <Editor title="Rename a part everywhere" change={:rename_part(@rename)}>
    <p class="muted">
      "Use this when only the part's name has changed, and use Replace a part when anything in the part itself has."
    </p>
    <div class="fields">
      <label>
        "Component"
        <select value={Text(@component)} on.change={choose_component(ComponentId(value))}>
          for choice in workspace.family.components if first_part(choice.id) != "" {
            <option value={Text(choice.id)}>{choice.name}</option>
          }
        </select>
      </label>
      <label>
        "Part"
        <select value={edit @part}>
          for choice in workspace.family.known_parts(@component) {
            <option value={choice}>{choice}</option>
          }
        </select>
      </label>
      <label>"New name" <input value={edit @new_name}/></label>
    </div>
    <p class="reach">"It's in {@reach.in_words()}."</p>
  </Editor>
}
