// The controls that apply to the whole family.
import icons { Icon }
import ../workspace

pub view Toolbar() {
  <div class="toolbar row end">
    if workspace.day != workspace.today {
      <button class="ghost" on.click={workspace.judge_on(workspace.today)}>"Back to today"</button>
    }
    <label>
      "As of" <input type="date" value={workspace.day} on.change={workspace.judge_on(value)}/>
    </label>
    <button
      class="ghost icon"
      aria-label="Undo"
      data-tip="Undo"
      disabled={not workspace.can_undo}
      on.click={workspace.step_back()}
    >
      <Icon name={icons.undo_2}/>
    </button>
    <button
      class="ghost icon"
      aria-label="Redo"
      data-tip="Redo"
      disabled={not workspace.can_redo}
      on.click={workspace.step_forward()}
    >
      <Icon name={icons.redo_2}/>
    </button>
  </div>
}
