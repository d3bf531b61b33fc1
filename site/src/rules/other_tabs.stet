// Whether another tab has changed what a form is about, since the form was opened.
import ./changes { Change }
import ./family { Family }
import ./renaming

// A form saves its whole entry, as that was in `seen`, and so would erase any change to it since.
// One for a part that has gone would close without changing anything.
pub fn is_stale(change: Change, seen: Family, now: Family) -> Bool {
  match change {
    :save_details(_) => seen.details != now.details
    :save_component(it) => seen.component(it.id) != now.component(it.id)
    :save_model(it) => seen.model(it.id) != now.model(it.id)
    :save_test(it) => seen.test(it.id) != now.test(it.id)
    :save_report(it) => seen.report(it.id) != now.report(it.id)
    :remove_component(_) | :remove_model(_) | :remove_test(_) | :remove_report(_) => false
    :replace_part(id, part, _) | :add_source(id, part, _) =>
      renaming.reach_of(now, id, part).models == 0
    :rename_part(it) => renaming.reach_of(now, it.component, it.part).is_empty()
    :set_relevance(_, _, _) | :paste_models(_, _) => false
  }
}
