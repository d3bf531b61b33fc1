// The matrix, beside the reasoning for one of its cells.
import ../rules/family { Model, Test }
import ../workspace
import ./inspector { Inspector }
import ./matrix { Legend, Matrix, Spot }

var chosen: Spot? = none

// Until a cell is chosen, this is the first gap of the model that lacks the most.
fn inspected() -> (Model, Test)? {
  family = workspace.family
  if @chosen is some(spot)
      and family.model(spot.model) is some(model)
      and family.test(spot.test) is some(test) {
    return (model, test)
  }

  if workspace.drafted.left_out.min_by(it => -Int(it.lacks.size)) is some(neediest) {
    return (neediest.model, try neediest.lacks.first())
  }

  (try family.models.first(), try family.tests.first())
}

fn choose(spot: Spot) {
  @chosen = spot

  // On a narrow screen the reasoning is under the matrix.
  if Window.matches_media("(width < 70rem)") { Window.scroll_into_view("inspector") }
}

pub view CoverageScreen() {
  <header class="screen-header">
    <hgroup>
      <h2>"Does the evidence reach every model?"</h2>
      <p>
        "A report carries over only where every part that affects the test is identical. Choose a cell to see why."
      </p>
    </hgroup>
  </header>
  if inspected() is some((model, test)) {
    <div class="sides">
      <div>
        <Matrix chosen={Spot { model: model.id, test: test.id }} on.choose={choose(value)}/>
        <Legend/>
      </div>
      <aside id="inspector" aria-label="Reasoning"><Inspector model={model} test={test}/></aside>
    </div>
  } else {
    <p class="empty">
      "Add at least one model and one required test, and their coverage will show here."
    </p>
  }
}
