// Gives a part a new name in every model and report that has it.
import unicode
import ../rules/family { ComponentId }
import ../rules/renaming { Rename }
import ../workspace
import ./editor { Editor }
import ./part_chooser { Offer, PartChooser }

// A rename reaches the reports too, so it offers a part that no model has now.
const offer = Offer.in_models_or_reports

pub view RenameForm(start: ComponentId) {
  var component = start
  var part = offer.first_part(start)
  var new_name = ""
  live rename = Rename { component: @component, part: @part, new_name: unicode.trim(@new_name) }
  live reach = renaming.reach_of(workspace.family, @component, @part)

  <Editor title="Rename a part everywhere" change={:rename_part(@rename)}>
    <p class="muted">
      "Use this when only the part's name has changed, and use Replace a part when anything in the part itself has."
    </p>
    <div class="fields">
      <PartChooser
        part_label="Part"
        offer={offer}
        component={edit @component}
        part={edit @part}
        on.other_component={@new_name = ""}
      />
      <label>"New name" <input value={edit @new_name}/></label>
    </div>
    <p class="reach">"It's in {@reach.in_words()}."</p>
  </Editor>
}
