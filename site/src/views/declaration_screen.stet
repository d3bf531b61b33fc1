// The draft to sign, beside the models that it leaves out.
import icons { Icon }
import ../rules/declaration { LeftOut }
import ../rules/gaps
import ../rules/wording
import ../workspace
import ./editors
import ./paper { Paper }

pub view DeclarationScreen() {
  var prints_left_out = false
  live left_out = workspace.drafted.left_out
  live has_draft = not workspace.drafted.declared.is_empty()

  <header class="screen-header unprinted">
    <hgroup>
      <h2>"The draft"</h2>
      <p>"It names only the models that have a current, passing report for every required test."</p>
    </hgroup>
    <div class="row">
      <button on.click={editors.open(:details(workspace.family.details))}>
        <Icon name={icons.pencil}/>"Edit details"
      </button>
      <button class="primary" disabled={not @has_draft} on.click={Window.print()}>
        <Icon name={icons.printer}/>"Print or save as PDF"
      </button>
    </div>
  </header>
  <div class="sides">
    <div class="sheets">
      if workspace.day != workspace.today {
        <p class="note is-gap">"This draft is as of {workspace.day}, and may not hold today."</p>
      }
      if @has_draft {
        <Paper/>
      } else {
        <p class="empty">"No model is supported yet, so there is nothing to sign."</p>
      }
    </div>
    if not @left_out.is_empty() {
      <aside class="stack" class.unprinted={not @prints_left_out} aria-label="Left out">
        <h3>"{@left_out.size.with_noun("model is", "models are")} left out"</h3>
        <label class="unprinted">
          <input type="checkbox" checked={edit @prints_left_out}/>"Print this list too"
        </label>
        for entry in @left_out key entry.model.id { <Shortfall entry={entry}/> }
      </aside>
    }
  </div>
}

view Shortfall(entry: LeftOut) {
  <div class="card">
    <h4>{entry.model.name}</h4>
    if entry.lacks.is_empty() { <p>"No tests are required yet, so it has no evidence."</p> }
    for test in entry.lacks {
      for i, build in declaration.missing_builds(workspace.family, test, entry.model, workspace.day)
          key i {
        gap = gaps.describe(workspace.family, test, entry.model, build, workspace.day)
        parts = wording.telling_parts(workspace.family, test, entry.model, build)
        <div class="lack" class.is-gap={not gap.is_failure} class.is-failed={gap.is_failure}>
          <b>
            {test.name}
            if parts != "" { ", with {parts}" }
          </b>
          <span>"Needs: {gap.needed}"</span>
          <span class="muted">{gap.reason}</span>
        </div>
      }
    }
  </div>
}
