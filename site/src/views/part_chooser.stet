// Two lists, for choosing a component and then one of its parts.
import ../rules/family { ComponentId }
import ../workspace

// Which parts the lists offer.
pub type Offer = in_models | in_models_or_reports

fn Offer.parts(self, component: ComponentId) -> List<Text> {
  match self {
    :in_models => workspace.family.parts_in_use(component)
    :in_models_or_reports => workspace.family.known_parts(component)
  }
}

pub fn Offer.first_part(self, component: ComponentId) -> Text { @parts(component).first() else "" }

pub view PartChooser(
  part_label: Str,
  offer: Offer,
  edit component: ComponentId,
  edit part: Text,
  on.other_component,
) {
  fn choose_component(id: ComponentId) {
    (@component, @part) = (id, offer.first_part(id))
    on.other_component()
  }

  <label>
    "Component"
    <select value={Text(@component)} on.change={choose_component(ComponentId(value))}>
      for choice in workspace.family.components if offer.first_part(choice.id) != "" {
        <option value={Text(choice.id)}>{choice.name}</option>
      }
    </select>
  </label>
  <label>
    {part_label}
    <select value={edit @part}>
      for choice in offer.parts(@component) { <option value={choice}>{choice}</option> }
    </select>
  </label>
}
