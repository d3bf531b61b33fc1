// Reads models from a spreadsheet's cells. The first column has their names, and each of the others
// is a component or the description. A component may have several columns, one for each source.
import csv
import unicode
import ./family { Component, ComponentId, Family, Model, ModelId }
import ./problem { Problem }
import ./spelling { find_name, name_key }

type Column = description | component(ComponentId)

// Models and components are matched by name, and new ones get ids that begin with `id_prefix`.
pub fn merge(edit family: Family, text: Str, id_prefix: Str) {
  rows = read_rows(text)
  var columns = List<Column>()
  for i, heading in rows[0][1..] {
    columns.push(column_for(edit family.components, heading, "{id_prefix}-{i}"))
  }

  refuse_duplicate_headings(rows[0], columns)
  refuse_duplicates(rows[1..].map(row => row[0]))
  for i, row in rows[1..] {
    at = find_name(family.models.map(it => it.name), row[0]) else family.models.size
    if at == family.models.size {
      family.models.push(Model { id: ModelId("{id_prefix}-{i}"), name: row[0] })
    }

    fill(edit family.models[at], columns, row[1..])
  }
}

fn column_for(edit components: List<Component>, heading: Str, new_id: Str) -> Column {
  if find_name(components.map(it => it.name), heading) is some(at) {
    return :component(components[at].id)
  }

  if name_key(heading) == "description" { return :description }
  components.push(Component { id: ComponentId(new_id), name: heading })
  :component(ComponentId(new_id))
}

fn fill(edit model: Model, columns: [Column], cells: [Text]) {
  for column in columns {
    if column is :component(id) { model.parts[id] = [] }
  }

  for i, column in columns {
    match column {
      :description => model.description = cells[i]
      :component(id) => model.parts[id].push(cells[i])
    }
  }

  model = model.tidied()
}

// Returns the headings and at least one more row, all of the same length.
fn read_rows(text: Str) -> List<List<Text>> {
  rows = split_cells(text).filter(row => row.any(cell => cell != ""))
  if rows.size < 2 {
    fail Problem { message: "Paste a row of headings and at least one model." }
  }

  for row in rows {
    if row.size != rows[0].size {
      fail Problem { message: "The row for {row[0]} doesn't have one cell for each heading." }
    }
  }

  rows
}

// A spreadsheet copies its cells with tabs between them, however many commas they hold. So a tab
// among the headings settles it, unless that only lines up cells which are already separated.
fn separator_of(text: Str) -> csv.Separator {
  headings = text.lines().first_where(line => not line.is_blank()) else ""
  (first, rest) = headings.cut('\t')
  if (rest else "").is_blank() { return csv.guess_separator(text) }
  if first.ends_with(",") { ',' } else if first.ends_with(";") { ';' } else { '\t' }
}

// A bare quote is allowed, since parts are often measured in inches.
fn split_cells(text: Str) -> List<List<Text>> {
  separator = separator_of(text)
  rows = csv.rows(
    csv.repair(text, separator, csv.Leniency { quotes: :allow_bare }),
    separator,
  ) catch error {
    fail Problem { message: "Line {error.line} can't be split into cells." }
  }

  rows.map(row => row.map(cell => Text(unicode.trim(cell))))
}

// A component's heading may come again, but not the models' or the description's.
fn refuse_duplicate_headings(headings: [Text], columns: [Column]) {
  for heading in headings[1..] { refuse_duplicates([headings[0], heading]) }
  var descriptions = List<Text>()
  for i, column in columns {
    if column == :description { descriptions.push(headings[i + 1]) }
  }

  refuse_duplicates(descriptions)
}

fn refuse_duplicates(names: [Text]) {
  var seen = Set<Text>()
  for name in names {
    if not seen.add(name_key(name)) { fail Problem { message: "“{name}” comes twice." } }
  }
}
