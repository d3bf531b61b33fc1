// The models, and the parts that each may have for every component.
import fields
import icons { Icon }
import unicode
import extra/data_table
import ../rules/builds
import ../rules/family { Component, ComponentId, Model, ModelId }
import ../rules/spelling
import ../workspace
import ./component_form { new_component }
import ./editors
import ./model_form { new_model }

data Line { id: Text, name: Text }
Line is fields.Fields

fn field_of(component: Component) -> Text { "component-{Text(component.id)}" }

pub view ModelsScreen() {
  live filled =
    workspace.family.components.filter(it => not workspace.family.parts_in_use(it.id).is_empty())
  live renamable = workspace.family.components.first_where(
    it => not workspace.family.known_parts(it.id).is_empty()
  )

  <header class="screen-header">
    <hgroup>
      <h2>"Models, as they're built now"</h2>
      <p>"Choose a part to change it. Reports keep their own record of what was tested."</p>
    </hgroup>
    <div class="row">
      <button on.click={editors.open(:pasted_models)}>
        <Icon name={icons.clipboard_paste}/>"Paste from a spreadsheet"
      </button>
      if @filled.first() is some(component) {
        <button on.click={editors.open(:replacement(component.id))}>
          <Icon name={icons.arrow_left_right}/>"Replace a part"
        </button>
      }
      if @renamable is some(component) {
        <button on.click={editors.open(:rename(component.id))}>
          <Icon name={icons.tag}/>"Rename a part"
        </button>
      }
      <button class="primary" on.click={editors.open(:model(new_model(), none))}>
        <Icon name={icons.plus}/>"Add model"
      </button>
    </div>
  </header>
  <div class="components row">
    <span class="muted">"Components"</span>
    for component in workspace.family.components {
      <button
        class="small"
        aria-label="Edit {component.name}"
        on.click={editors.open(:component(component))}
      >
        {component.name}
      </button>
    }
    <button class="small ghost" on.click={editors.open(:component(new_component()))}>
      <Icon name={icons.plus}/>"Add component"
    </button>
  </div>
  <ModelsTable/>
}

view ModelsTable() {
  live components = workspace.family.components
  live lines = workspace.family.models.map(it => Line { id: Text(it.id), name: it.name })
  live part_columns =
    @components.map(it => data_table.column(field_of(it), it.name, has_data: false))
  live columns = [data_table.column("name", "Model", width: 230, cell_class: "wrap")]
    + @part_columns
    + [data_table.actions_column("Actions")]
  live table = data_table.table(@lines, line => line.id, @columns, is_paged: false)

  <data_table.Table
    table={@table}
    label="Models"
    class="pin-first"
    empty="No models yet. Add the product's components, such as its power supply, and then each model."
  >
    view cell(line, field) {
      model = workspace.family.model(ModelId(line.id)) else return
      if @components.first_where(it => field_of(it) == field) is some(component) {
        <Parts model={model} component={component}/>
      } else if field == "name" {
        <button
          class="link"
          aria-label="Edit {model.name}"
          on.click={editors.open(:model(model, none))}
        >
          {model.name}
        </button>
        " " <small class="muted">{model.description}</small>
      } else {
        <VariantButton model={model}/>
      }
    }
  </data_table.Table>
}

view Parts(model: Model, component: Component) {
  live sources = builds.choices(model, component.id)
  live spoken = @sources.map(source => {
    if spelling.known_part(source) is none {
      "not entered{note_on(source)}"
    } else {
      Text(unicode.trim(source))
    }
  })

  <button
    class="plain part"
    aria-label="{component.name} of {model.name}: {@spoken.join(", ")}"
    on.click={editors.open(:model(model, component.id))}
  >
    for source in @sources { <PartBadge source={source} component={component.id}/> }
  </button>
}

// A placeholder such as "TBD" is a blank, but it isn't lost.
fn note_on(blank: Str) -> Text {
  typed = spelling.plain(blank)
  if typed == "" { "" } else { " ({typed})" }
}

const hue_count = 6

// Identical parts have the same color, so that the family's groups can be seen down a column.
view PartBadge(source: Str, component: ComponentId) {
  if spelling.known_part(source) is some(part)
      and workspace.family.parts_in_use(component).find(part) is some(rank) {
    <span class="badge hue-{rank % hue_count + 1}">{unicode.trim(source)}</span>
  } else {
    <span class="badge blank">"Not entered{note_on(source)}"</span>
  }
}

view VariantButton(model: Model) {
  <button
    class="ghost icon small"
    aria-label="Add a variant of {model.name}"
    data-tip="Add a variant"
    on.click={editors.open(:model(Model { ..new_model(), parts: model.parts }, none))}
  >
    <Icon name={icons.copy_plus}/>
  </button>
}
