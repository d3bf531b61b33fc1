// Replaces a part in every model that has it, or adds a second source beside it, and shows the cost
// in retests beforehand.
import unicode
import ../rules/changes { Change }
import ../rules/family { ComponentId }
import ../rules/retests
import ../workspace
import ./editor { Editor }
import ./part_chooser { Offer, PartChooser }
import ./part_fields { SuggestingField }

// A replacement changes just the models, so it offers only their parts.
const offer = Offer.in_models

pub view ReplacementForm(start: ComponentId) {
  var component = start
  var before = offer.first_part(start)
  var after = ""
  var keeps_old = false
  live change: Change = if @keeps_old {
    :add_source(@component, @before, unicode.trim(@after))
  } else {
    :replace_part(@component, @before, unicode.trim(@after))
  }

  live users = workspace.family.models.filter(model => model.has_part(@component, @before))

  <Editor title="Replace a part everywhere" change={@change}>
    <div class="fields">
      <PartChooser
        part_label="Old part"
        offer={offer}
        component={edit @component}
        part={edit @before}
        on.other_component={@after = ""}
      />
      <SuggestingField
        label="New part"
        text={@after}
        known={workspace.family.known_parts(@component)}
        on.input={@after = value}
        on.pick={@after = value}
      />
    </div>
    <label><input type="checkbox" checked={edit @keeps_old}/>"Keep the old part too"</label>
    <p class="muted">"It's in {@users.map(model => model.name).join(", ")}."</p>
    <RetestCount change={@change}/>
  </Editor>
}

fn retests_after(change: Change) -> Int? {
  changed = changes.applied(workspace.family, change) catch _ { return none }
  retests.propose(changed, workspace.day).size
}

view RetestCount(change: Change) {
  live now = retests.propose(workspace.family, workspace.day).size

  if retests_after(change) is some(count) {
    <p class="cost">
      <b>"{count.with_noun("retest", "retests")} would be needed"</b>", against {@now} now."
    </p>
  }
}
