// What the director can do to a child. A change that's refused says why, and changes nothing.
import extra/data_table/grid
import widgets/toasts
import ./calendar { Weekday }
import ./changes { Refusal }
import ./child { Child }
import ./outlook
import ./rows { Row }
import ./store
import ./words

fn explain(reason: Refusal) { toasts.show(words.refusal(reason), kind: :error) }

pub fn edit_rows(edits: [grid.Edit<Row>]) {
  store.change(
    roster => for change in edits {
      child = roster.child(change.before.id) else continue
      roster.update(rows.edited(child, roster.rooms, outlook.day, change.before, change.after))
    }
  ) catch reason {
    explain(reason)
  }
}

pub fn toggle_weekday(id: Int, weekday: Weekday) {
  store.change_child(id, child => Child {
    ..child,
    weekdays: calendar.toggled(child.weekdays, weekday),
  })
}
