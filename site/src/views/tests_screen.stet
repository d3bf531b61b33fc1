// The required tests, and the components that affect each.
import fields
import icons { Icon }
import extra/data_table
import ../rules/family { Component, Test, TestId }
import ../workspace
import ./editors
import ./test_form { new_test }

data Line { id: Text, name: Text, standard: Text }
Line is fields.Fields

fn field_of(component: Component) -> Text { "component-{Text(component.id)}" }

pub view TestsScreen() {
  <header class="screen-header">
    <hgroup>
      <h2>"Required tests"</h2>
      <p>"Tick each component that could change a test's result. If in doubt, tick it."</p>
    </hgroup>
    <button class="primary" on.click={editors.open(:required_test(new_test()))}>
      <Icon name={icons.plus}/>"Add test"
    </button>
  </header>
  <TestsTable/>
}

view TestsTable() {
  live components = workspace.family.components
  live lines =
    workspace.family.tests.map(it => Line { id: Text(it.id), name: it.name, standard: it.standard })
  live component_columns =
    @components.map(it => data_table.column(field_of(it), it.name, has_data: false))
  live columns = [
    data_table.column("name", "Test", width: 240, cell_class: "wrap"),
    data_table.column("standard", "Standard", width: 220, cell_class: "wrap"),
  ] + @component_columns
  live table = data_table.table(@lines, line => line.id, @columns, is_paged: false)

  <data_table.Table
    table={@table}
    label="Tests"
    empty="No tests yet. Add each test that the declaration calls for."
  >
    view cell(line, field) {
      test = workspace.family.test(TestId(line.id)) else return
      if @components.first_where(it => field_of(it) == field) is some(component) {
        <RelevanceBox test={test} component={component}/>
      } else if field == "name" {
        <button
          class="link"
          aria-label="Edit {test.name}"
          on.click={editors.open(:required_test(test))}
        >
          {test.name}
        </button>
        if test.relevant.is_empty() { " " <span class="badge warning">"Tick at least one"</span> }
      } else {
        {test.standard}
      }
    }
  </data_table.Table>
}

view RelevanceBox(test: Test, component: Component) {
  <input
    type="checkbox"
    aria-label="{component.name} affects {test.name}"
    checked={test.relevant.has(component.id)}
    on.change={workspace.apply(:set_relevance(test.id, component.id, checked))}
  />
}
