// What to ask of the lab, and what each result would gain.
import icons { Icon }
import ../rules/builds
import ../rules/failures
import ../rules/family { Model }
import ../rules/gaps
import ../rules/outlook
import ../rules/retests { Step }
import ../rules/spelling
import ../rules/wording
import ../workspace
import ./editors
import ./report_form { new_report_on }

fn names(models: [Model]) -> Text { wording.join_with_and(models.map(model => model.name)) }

pub view RetestsScreen() {
  live steps = retests.steps(workspace.family, workspace.day)
  live gap_count = retests.gaps_closed(@steps)
  live samples =
    workspace.family.models.filter(model => @steps.any(step => step.retest.sample == model))

  <header class="screen-header">
    <hgroup>
      if @steps.is_empty() {
        <h2>"No retests to propose"</h2>
        <p>"There is no gap that a new report would close."</p>
      } else {
        <h2>
          "{@steps.size.with_noun("retest", "retests")} would close {@gap_count.with_noun("gap", "gaps")}"
        </h2>
        <p>
          "Models with the same relevant parts share one retest. Send the lab {names(@samples)}."
          if @steps.any(step => builds.has_several(step.retest.sample, step.retest.test)) {
            " Fit the parts that each retest names."
          }
        </p>
      }
    </hgroup>
  </header>
  <div class="stack">
    <Blanks/>
    <ol class="plan">
      for i, step in @steps key i { <PlanStep number={i + 1} step={step}/> }
    </ol>
    <Deadlines/>
  </div>
}

view PlanStep(number: Int, step: Step) {
  live test = step.retest.test
  live sample = step.retest.sample
  live build = step.retest.build
  live fitted = wording.telling_parts(workspace.family, @test, @sample, @build)
  live title = "{@test.name} on {@sample.name}{if @fitted == "" { "" } else { " with {@fitted}" }}"
  live last_failure = failures.last_failure(workspace.family, @test, @build)

  <li class="card">
    <span class="ordinal" aria-hidden="true">"{number}"</span>
    <div>
      <h3>{@title}</h3>
      <p class="muted">
        "{@test.standard}, with {wording.sample_parts(workspace.family, @test, @build)}"
      </p>
      <p class="covers">"Stands for {names(step.retest.covers)}"</p>
      if @last_failure is some(day) {
        <p class="danger">
          "This build failed on {day}. Only a pass issued after that day will count."
        </p>
      }
    </div>
    <Progress step={step}/>
    <button
      aria-label="Record result of {@title}"
      on.click={editors.open(:report(new_report_on(@test, @sample, @build)))}
    >
      "Record result"
    </button>
  </li>
}

view Progress(step: Step) {
  live total = workspace.family.models.size
  live before = step.supported_after - step.completes.size

  <div>
    <div class="bar" aria-hidden="true">
      for i in 0..@total {
        <span class.had={i < @before} class.gained={@before <= i < step.supported_after}></span>
      }
    </div>
    <small class="gain">
      <b>"{step.supported_after} of {@total}"</b>
      " if all pass so far"
      if not step.completes.is_empty() { ", adding {names(step.completes)}" }
    </small>
  </div>
}

// Gaps that no lab can close, since something hasn't been entered.
view Blanks() {
  live reasons = Set.of(workspace.drafted.left_out.flat_map(entry => {
    entry.lacks.flat_map(test => {
      builds.of(entry.model, test)
        .filter(build => not builds.can_be_tested(test, build))
        .map(build => {
          "{test.name}: {gaps.describe(workspace.family, test, entry.model, build, workspace.day).reason}"
        })
    })
  }))

  if @reasons.size > 0 {
    <div class="note is-gap blanks">
      <Icon name={icons.pencil_line}/>
      <div>
        <b>"Fill these in first. More retests may follow."</b>
        for reason in @reasons { <p>{reason}</p> }
      </div>
    </div>
  }
}

view Deadlines() {
  for deadline in outlook.deadlines(workspace.family, workspace.day)
      key deadline.last_day.day_number() {
    numbers =
      wording.join_with_and(spelling.distinct_names(deadline.reports.map(report => report.number)))
    <p class="note is-gap deadline">
      <Icon name={icons.calendar_clock}/>
      <span>
        <b>"Renew {numbers} by {deadline.last_day}."</b>
        " After that, {names(deadline.models)} can't be declared."
      </span>
    </p>
  }
}
