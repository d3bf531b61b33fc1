// Shows why one model is or isn't covered in one test, a build at a time.
import icons { Icon }
import ../rules/coverage
import ../rules/declaration { Cover }
import ../rules/failures
import ../rules/family { Build, ComponentId, Model, Report, Test }
import ../rules/gaps
import ../rules/report_draft { draft_of }
import ../rules/review { Review }
import ../rules/wording
import ../workspace
import ./editors
import ./report_form { new_report_on }

pub view Inspector(model: Model, test: Test) {
  live covers = declaration.finding(workspace.family, test, model, workspace.day).covers

  <div class="card stack">
    <hgroup>
      <h3>"{model.name} · {test.name}"</h3>
      <p>{test.standard}</p>
    </hgroup>
    if @covers is [only] {
      <Reasoning model={model} test={test} cover={only}/>
    } else {
      <p>
        "It's covered in {@covers.count(cover => cover.report is not none)} of {@covers.size} builds, and needs them all."
      </p>
      for i, cover in @covers key i {
        parts = wording.telling_parts(workspace.family, test, model, cover.build)
        <section class="build stack" aria-label={parts}>
          <h4>{parts}</h4>
          <Reasoning model={model} test={test} cover={cover} is_brief={true}/>
        </section>
      }
    }
  </div>
}

// If `is_brief`, the comparison of parts is folded away, to leave room for the other builds.
view Reasoning(model: Model, test: Test, cover: Cover, is_brief: Bool = false) {
  live reviews = review.reviews(workspace.family, test, model, cover.build, workspace.day)
  live nearest = if cover.report is none { @reviews.first()?.report } else { cover.report }
  live others = @reviews.filter(it => it.report != @nearest)

  if cover.report is some(report) {
    <p class="ruling is-covered">
      <strong>"Covered by {report.number}"</strong>
      "It passed on {report.issued}, is current, and every part that affects this test is identical."
    </p>
  } else {
    gap = gaps.describe(workspace.family, test, model, cover.build, workspace.day)
    <p class="ruling" class.is-gap={not gap.is_failure} class.is-failed={gap.is_failure}>
      <strong>{gap.headline}</strong>
      {gap.reason}
    </p>
    if is_brief
        and not gap.is_failure
        and failures.is_blocked(workspace.family, test, cover.build) {
      <p class="danger">"This build has also failed, and no pass on its parts has followed."</p>
    }
    <p class="needed"><b>"Needs: "</b>{gap.needed}</p>
  }
  if @nearest is some(report) and not is_brief {
    <Chain report={report} model={model} build={cover.build} test={test}/>
  }
  <div class="row">
    <button
      class.primary={cover.report is none}
      on.click={editors.open(:report(new_report_on(test, model, cover.build)))}
    >
      "Record a result"
    </button>
    if @nearest is some(report) {
      <button class="ghost" on.click={editors.open(:report(draft_of(report)))}>
        "Open {report.number}"
      </button>
    }
  </div>
  if @nearest is some(report) and is_brief {
    <details>
      <summary>"Compare with the reports"</summary>
      <Chain report={report} model={model} build={cover.build} test={test}/>
      <OtherReports reviews={@others} build={cover.build}/>
    </details>
  } else if not @others.is_empty() {
    <details>
      <summary>"{@others.size.with_noun("other report", "other reports")} for this test"</summary>
      <OtherReports reviews={@others} build={cover.build}/>
    </details>
  }
}

// The tested sample beside the build, with a link for each component that is whole or broken.
view Chain(report: Report, model: Model, build: Build, test: Test) {
  live components = workspace.family.components
  live harmless = @components.filter(it => {
    not test.relevant.has(it.id) and coverage.is_foreign(report.build, model, it.id)
  })

  <div class="chain">
    <p class="ends">
      <span><b>{report.sample}</b><small>"as tested in {report.number}"</small></span>
      <span><b>{model.name}</b><small>"as built now"</small></span>
    </p>
    for component in @components if test.relevant.has(component.id) {
      <ChainLink report={report} build={build} component={component.id}/>
    }
    if not @harmless.is_empty() {
      <small class="harmless">
        "Different, but not marked as affecting this test: {wording.join_with_and(@harmless.map(it => it.name))}."
      </small>
    }
  </div>
}

view ChainLink(report: Report, build: Build, component: ComponentId) {
  live link = coverage.link(report.build, build, component)

  <div class="pair" class.is-covered={@link == :identical} class.is-gap={@link != :identical}>
    <small>{workspace.family.component_name(component)}</small>
    <span class="part">{report.build.written_part(component) else "Not recorded"}</span>
    <span class="wire">
      <Icon
        name={if @link == :identical { icons.link_2 } else { icons.unlink }}
        role="img"
        aria-label={@link.name}
      />
    </span>
    <span class="part">{build.written_part(component) else "Not entered"}</span>
  </div>
}

view OtherReports(reviews: [Review], build: Build) {
  <ul class="others">
    for other in reviews key other.report.id {
      <li>
        if other.objections.is_empty() {
          "{other.report.number} on {other.report.sample} covers it too."
        } else {
          {gaps.reason(workspace.family, other, build)}
        }
      </li>
    }
  </ul>
}
