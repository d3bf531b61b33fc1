// Shows why one model is or isn't covered in one test.
import icons { Icon }
import ../rules/coverage
import ../rules/family { ComponentId, Model, Report, Test }
import ../rules/gaps
import ../rules/report_draft { draft_of }
import ../rules/review { Review }
import ../workspace
import ./editors
import ./report_form { new_report }

pub view Inspector(model: Model, test: Test) {
  live reviews = review.reviews(workspace.family, test, model, workspace.day)
  live cited = coverage.evidence(workspace.family, test, model.sole_parts(), workspace.day)
  live nearest = if @cited is none { @reviews.first()?.report } else { @cited }
  live others = @reviews.filter(it => it.report != @nearest)

  <div class="card stack">
    <hgroup>
      <h3>"{model.name} · {test.name}"</h3>
      <p>{test.standard}</p>
    </hgroup>
    if @cited is some(report) {
      <p class="ruling is-covered">
        <strong>"Covered by {report.number}"</strong>
        "It passed on {report.issued}, is current, and every part that affects this test is identical."
      </p>
    } else {
      gap = gaps.describe(workspace.family, test, model, workspace.day)
      <p class="ruling" class.is-gap={not gap.is_failure} class.is-failed={gap.is_failure}>
        <strong>{gap.headline}</strong>
        {gap.reason}
      </p>
      <p class="needed"><b>"Needs: "</b>{gap.needed}</p>
    }
    if @nearest is some(report) { <Chain report={report} model={model} test={test}/> }
    <div class="row">
      <button
        class.primary={@cited is none}
        on.click={editors.open(:report(new_report(test, model)))}
      >
        "Record a result"
      </button>
      if @nearest is some(report) {
        <button class="ghost" on.click={editors.open(:report(draft_of(report)))}>
          "Open {report.number}"
        </button>
      }
    </div>
    if not @others.is_empty() { <OtherReports reviews={@others} model={model}/> }
  </div>
}

// The tested sample beside the model, with a link for each component that is whole or broken.
view Chain(report: Report, model: Model, test: Test) {
  live components = workspace.family.components
  live harmless = @components.filter(it => {
    not test.relevant.has(it.id)
      and coverage.link(report.build, model.sole_parts(), it.id) == :different
  })

  <div class="chain">
    <p class="ends">
      <span><b>{report.sample}</b><small>"as tested in {report.number}"</small></span>
      <span><b>{model.name}</b><small>"as built now"</small></span>
    </p>
    for component in @components if test.relevant.has(component.id) {
      <ChainLink report={report} model={model} component={component.id}/>
    }
    if not @harmless.is_empty() {
      <small class="harmless">
        "Different, but not marked as affecting this test: {gaps.join_with_and(@harmless.map(it => it.name))}."
      </small>
    }
  </div>
}

view ChainLink(report: Report, model: Model, component: ComponentId) {
  live link = coverage.link(report.build, model.sole_parts(), component)

  <div class="pair" class.is-covered={@link == :identical} class.is-gap={@link != :identical}>
    <small>{workspace.family.component_name(component)}</small>
    <span class="part">{report.build.written_part(component) else "Not recorded"}</span>
    <span class="wire">
      <Icon
        name={if @link == :identical { icons.link_2 } else { icons.unlink }}
        role="img"
        aria-label={@link.name}
      />
    </span>
    <span class="part">{model.sole_parts().written_part(component) else "Not entered"}</span>
  </div>
}

view OtherReports(reviews: [Review], model: Model) {
  <details>
    <summary>"{reviews.size.with_noun("other report", "other reports")} for this test"</summary>
    <ul class="others">
      for other in reviews key other.report.id {
        <li>
          if other.objections.is_empty() {
            "{other.report.number} on {other.report.sample} covers it too."
          } else {
            {gaps.reason(workspace.family, other, model)}
          }
        </li>
      }
    </ul>
  </details>
}
