// Fields that offer the spellings already in use, since "3000K" isn't the same part as "3000 K".
import page
import text_search
import widgets/combobox { Combobox }
import ../rules/family { Build, ComponentId, Model }
import ../rules/spelling
import ../workspace

pub view SuggestingField(
  label: Str,
  text: Str,
  known: [Text],
  on.input: Text,
  on.pick: Text,
  autofocus: Bool = false,
) {
  var id = page.uuid()
  live typed = spelling.plain(text)
  live is_known = known.any(it => spelling.plain(it) == @typed)
  live offered = known.filter(it => @is_known or text_search.contains(spelling.plain(it), @typed))

  <div class="field">
    <label for="field-{@id}">{label}</label>
    <Combobox
      id="field-{@id}"
      text={text}
      options={@offered}
      no_options=""
      autofocus={autofocus}
      on.input={on.input(value)}
      on.pick={on.pick(value)}
    >
      view row(option) { {option} }
    </Combobox>
  </div>
}

pub data Entry { component: ComponentId, part: Text }

// A sample's one part for each component. Where its model has several, they're offered to pick
// from.
pub view PartFields(build: Build, model: Model?, on.enter: Entry) {
  <div class="fields">
    for component in workspace.family.components {
      <div class="field">
        <SuggestingField
          label={component.name}
          text={build.parts.get(component.id) else ""}
          known={workspace.family.known_parts(component.id)}
          on.input={on.enter(Entry { component: component.id, part: value })}
          on.pick={on.enter(Entry { component: component.id, part: value })}
        />
        if model is some(named) and named.has_several(component.id) {
          <div class="offers">
            <small class="muted">"Which was fitted?"</small>
            for part in named.known_parts(component.id) {
              <button
                type="button"
                class="small"
                aria-label="{component.name} was {part}"
                aria-pressed={build.part(component.id) == part}
                on.click={on.enter(Entry { component: component.id, part })}
              >
                {part}
              </button>
            }
          </div>
        }
      </div>
    }
  </div>
}
