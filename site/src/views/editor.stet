// The dialog around every form. It shows what saving would do to the declaration, and saves.
import router
import widgets/dialog
import ../rules/changes { Change }
import ../rules/preview { Impact }
import ../rules/questions { Question }
import ../workspace
import ./editors

// `consequence` is put to the person before anything is removed.
pub data Removal { change: Change, name: Text, consequence: Text }

// A change that would be refused has no impact.
fn impact_of(change: Change) -> Impact {
  after = changes.applied(workspace.family, change) catch _ {
    return Impact { lost: [], gained: [] }
  }

  preview.impact(workspace.family, after, workspace.day)
}

// As it's marked destructive, a second press of Enter declines.
fn is_accepted(question: Question) -> Bool {
  await dialog.confirm(
    question.title,
    detail: question.detail,
    accept: "Save as entered",
    decline: "Keep editing",
    is_destructive: true,
  )
}

pub view Editor(title: Str, change: Change, removal: Removal? = none, children: view()) {
  var seen = workspace.family
  var problem: Text? = none
  var untouched = change
  live has_entries = change != @untouched
  live impact = impact_of(change)

  task guard_entries {
    run while @has_entries

    await router.ask_before_leaving("Discard what you've entered?")
  }

  // Escape also closes a field's suggestions, so it's easily pressed once too often.
  action dismiss() {
    skip if running

    if @has_entries
        and not await dialog.confirm(
          "Discard what you've entered?",
          accept: "Discard it",
          decline: "Keep editing",
          is_destructive: true,
        ) {
      return
    }

    editors.close()
  }

  action submit(chosen: Change) {
    skip if running

    @problem = none
    var accepted: Question? = none
    while workspace.try_change(chosen, @seen, accepted) is some(obstacle) {
      match obstacle {
        :refusal(reason) => {
          @problem = reason
          return
        }
        :question(question) => {
          if not await is_accepted(question) { return }
          accepted = question
        }
      }
    }

    editors.close()
  }

  action remove(asked: Removal) {
    skip if running

    // There's no use in asking about a removal that would be refused.
    _ = changes.applied(workspace.family, asked.change) catch refusal {
      @problem = refusal.message
      return
    }

    if await dialog.confirm(
      "Remove {asked.name}?",
      detail: asked.consequence,
      accept: "Yes, remove it",
      decline: "Keep it",
      is_destructive: true,
    ) {
      submit(asked.change)
    }
  }

  // A stray click outside this kind of dialog doesn't throw away a half-filled form.
  <dialog.AlertDialog class="editor" aria-label={title} on.close={dismiss()}>
    <form on.submit={submit(change)} on.input={@problem = none}>
      <h2>{title}</h2>
      children()
      <div class="outcome" role="status">
        if not @impact.lost.is_empty() {
          <p class="note is-gap">"This takes off the declaration: {@impact.lost.join(", ")}"</p>
        }
        if not @impact.gained.is_empty() {
          <p class="note is-covered">"This adds to the declaration: {@impact.gained.join(", ")}"</p>
        }
      </div>
      if @problem is some(message) { <p class="note is-failed" role="alert">{message}</p> }
      <footer>
        if removal is some(offered) {
          <button type="button" class="ghost remove" on.click={remove(offered)}>"Remove"</button>
        }
        <button type="button" on.click={editors.close()}>"Cancel"</button>
        <button class="primary">"Save"</button>
      </footer>
    </form>
  </dialog.AlertDialog>
}
