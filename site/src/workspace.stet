// The family that's being worked on, its history, and the day on which it's judged.
import locale
import storage
import time { Date }
import extra/undo
import widgets/toasts
import ./rules/changes { Change }
import ./rules/declaration
import ./rules/example
import ./rules/family { Family }
import ./rules/family_file
import ./rules/validity { Problem }

fn local_today() -> Date { locale.local_date(Clock.now()) else time.date(Clock.now()) }

pub var today = local_today()

// This isn't saved, so that nobody comes back to a judgment of some earlier day.
var chosen_day: Date? = none
pub live day = @chosen_day else @today

pub fn judge_on(chosen: Date) {
  @chosen_day = if chosen == @today { none } else { chosen }
}

// A page that's left open overnight has to notice what has expired.
task follow_calendar {
  loop {
    await sleep(1m)
    @today = local_today()
  }
}

var history = undo.History<Family>.new(max_steps: 200)

live saved = storage.slot(
  "family",
  example.desk_lamps(@today),
  from_text: family_file.try_read,
  area: :unsent,
  on.outside_change: @history.clear(),
)

pub live family = @saved.value
pub live drafted = declaration.draft(@family, @day)
pub live is_example = @saved.found is none or @family == example.desk_lamps(@today)
pub live has_own_work = not @is_example and @family != Family.empty()
pub live is_unreadable = @saved.is_unreadable
pub live can_undo = @history.can_undo()
pub live can_redo = @history.can_redo()

// Returns the reason if the change is refused. `seen` is the family that it was begun from.
pub fn try_change(change: Change, seen: Family) -> Text? {
  before = @saved.change(newest => {
    if changes.is_stale(change, seen, newest) {
      fail Problem {
        message: "Another tab has changed or removed this. Cancel, and start again from what's there now.",
      }
    }

    replace(edit newest, changes.applied(newest, change))
  }) catch problem {
    return problem.message
  }

  if before == @family { return none }
  announce_impact(before)
  @history.record(before)
  none
}

pub fn apply(change: Change) {
  if try_change(change, @family) is some(reason) { toasts.show(reason, kind: :error) }
}

pub fn replace_family(next: Family) {
  @history.record(@family)
  @saved.set(next)
}

fn announce_impact(before: Family) {
  impact = changes.impact(before, @family, @day)
  if not impact.lost.is_empty() {
    toasts.show("No longer supported: {impact.lost.join(", ")}", kind: :warning)
  }

  if not impact.gained.is_empty() {
    toasts.show("Now supported: {impact.gained.join(", ")}", kind: :success)
  }
}

pub fn step_back() {
  var restored = copy @family
  if @history.undo(edit restored) { @saved.set(restored) }
}

pub fn step_forward() {
  var restored = copy @family
  if @history.redo(edit restored) { @saved.set(restored) }
}
