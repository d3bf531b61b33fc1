// The family that's being worked on, its history, and the day on which it's judged.
import locale
import page
import storage
import time { Date }
import extra/undo
import widgets/toasts
import ./rules/changes { Change }
import ./rules/declaration
import ./rules/example
import ./rules/family { Family }
import ./rules/family_file
import ./rules/other_tabs
import ./rules/preview
import ./rules/problem { Problem }
import ./rules/questions { Question }

fn local_today() -> Date { locale.local_date(Clock.now()) else time.date(Clock.now()) }

pub var today = local_today()

// This isn't saved, so that nobody comes back to a judgment of some earlier day.
var chosen_day: Date? = none
pub live day = @chosen_day else @today

pub fn judge_on(chosen: Date) {
  @chosen_day = if chosen == @today { none } else { chosen }
}

// A page that's left open overnight has to notice what has expired.
task follow_calendar {
  loop {
    await sleep(1m)
    @today = local_today()
  }
}

var history = undo.History<Family>.new(max_steps: 200)

const storage_key = "family"

live saved = storage.slot(
  storage_key,
  example.desk_lamps(@today),
  from_text: family_file.try_read,
  area: :unsent,
  on.outside_change: @history.clear(),
)

pub live family = @saved.value
pub live drafted = declaration.draft(@family, @day)
pub live is_example = @saved.found is none or @family == example.desk_lamps(@today)
pub live has_own_work = not @is_example and @family != Family.empty()
pub live is_unreadable = @saved.is_unreadable
pub live can_undo = @history.can_undo()
pub live can_redo = @history.can_redo()

// The saved work exactly as it's stored, whether or not it can be read.
pub fn stored_text() -> Text? { Storage.get(:unsent, storage_key) }

pub type Obstacle = refusal(Text) | question(Question)

// Returns what kept the change from being saved. `seen` is the family that it was begun from. A yes
// counts only for the question that was `accepted`, since another tab may have changed it since.
pub fn try_change(change: Change, seen: Family, accepted: Question? = none) -> Obstacle? {
  before = @saved.change(newest => {
    if other_tabs.is_stale(change, seen, newest) {
      fail Problem {
        message: "Another tab has changed or removed this. Cancel, and start again from what's there now.",
      }
    }

    after = changes.applied(newest, change)
    if questions.about(change, newest, after) is some(question) and question != accepted {
      fail question
    }

    replace(edit newest, after)
  }) catch failure {
    return match failure {
      Problem(problem) => :refusal(problem.message)
      Question(question) => :question(question)
    }
  }

  if before == @family { return none }
  announce_impact(before)
  @history.record(before)
  none
}

pub fn apply(change: Change) {
  obstacle = try_change(change, @family) else return
  match obstacle {
    :refusal(reason) => toasts.show(reason, kind: :error)
    :question(_) => panic("a change that can raise a question is made in a form")
  }
}

pub fn replace_family(next: Family) {
  @history.record(@family)
  @saved.set(next)
}

fn announce_impact(before: Family) {
  impact = preview.impact(before, @family, @day)
  if not impact.lost.is_empty() {
    toasts.show("No longer supported: {impact.lost.join(", ")}", kind: :warning)
  }

  if not impact.gained.is_empty() {
    toasts.show("Now supported: {impact.gained.join(", ")}", kind: :success)
  }
}

pub fn step_back() {
  var restored = copy @family
  if @history.undo(edit restored) { @saved.set(restored) }
}

pub fn step_forward() {
  var restored = copy @family
  if @history.redo(edit restored) { @saved.set(restored) }
}
