// The declaration as it's printed. It names only the models that the draft declares.
import ../rules/citations
import ../workspace

pub view Paper() {
  live details = workspace.family.details

  <article class="paper light" aria-label="Draft declaration">
    <header>
      <h2>"Declaration of Conformity"</h2>
      <p>"No. " <Filled text={@details.number} name="number"/></p>
    </header>
    <Particulars/>
    <p>
      "This declaration is issued under the sole responsibility of the manufacturer. The models named above, and no others, are declared to conform with the requirements listed. The evidence in the annex was checked as of "
      <time>"{workspace.day}."</time>
    </p>
    <div class="signing">
      <p><Filled text={@details.place} name="place"/><small>"Place and date of issue"</small></p>
      <p>
        <Filled text={@details.signatory} name="signatory"/>
        <small>"Signed for the manufacturer"</small>
      </p>
    </div>
  </article>
  <Annex/>
}

view Particulars() {
  live details = workspace.family.details

  <dl>
    <dt>"Manufacturer"</dt>
    <dd>
      <b><Filled text={@details.manufacturer} name="manufacturer"/></b>
      <br/>
      <Filled text={@details.address} name="address"/>
    </dd>
    <dt>"Product"</dt>
    <dd><b><Filled text={@details.product} name="product"/></b></dd>
    <dt>"Models"</dt>
    <dd class="models">
      for entry in workspace.drafted.declared key entry.model.id {
        <div><b>{entry.model.name}</b>" {entry.model.description}"</div>
      }
    </dd>
    if not @details.legislation.is_blank() {
      <dt>"Legislation"</dt>
      <dd>{@details.legislation}</dd>
    }
    <dt>"Standards"</dt>
    <dd class="standards">
      for test in workspace.family.tests { <div><b>{test.standard}</b>" {test.name}"</div> }
    </dd>
  </dl>
}

view Filled(text: Str, name: Str) {
  if text.is_blank() { <mark>"[{name}]"</mark> } else { "{text}" }
}

view Annex() {
  live rows = citations.of(workspace.family, workspace.drafted.declared, workspace.day)

  <article class="paper annex light" aria-label="Annex">
    <h3>"Annex: test evidence"</h3>
    <p>
      "Where a report is cited for a model other than its sample, every component that affects the test is identical."
    </p>
    <table>
      <thead>
        <tr>
          <th>"Test"</th><th>"Report"</th><th>"Issued"</th><th>"Sample"</th><th>"Cited for"</th>
        </tr>
      </thead>
      <tbody>
        for citation in @rows key citation.report.id {
          report = citation.report
          <tr>
            <td>{citation.test.name}</td>
            <td>{report.number}<small>{report.lab}</small></td>
            <td>
              "{report.issued}"
              if report.valid_until is some(last_day) {
                <small>"valid until " <span class="day">"{last_day}"</span></small>
              }
            </td>
            <td>{report.sample}</td>
            <td>
              for parts, models in citation.models_by_build(workspace.family) {
                <div class="cited">
                  {models.map(model => model.name).join(", ")}
                  if parts != "" { " " <span>"with {parts}"</span> }
                </div>
              }
            </td>
          </tr>
        }
      </tbody>
    </table>
  </article>
}
