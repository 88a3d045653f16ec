// The page's shortcuts, and the dialogs that they and the toolbar open.
import widgets/dialog
import widgets/shortcuts { Command }
import ./actions
import ./add_dialog { AddDialog }
import ./child { Child }
import ./clock
import ./days_dialog { DaysDialog }
import ./folds
import ./outlook
import ./rooms_dialog { RoomsDialog }
import ./sheet
import ./store

pub type Panel = rooms | new_child | days(Child) | keys

table Shortcut  | keys: Str     | label: Str {
  next_week     | "]"           | "Next week"
  previous_week | "["           | "Previous week"
  today         | "alt+t"       | "Back to today"
  hold_back     | "alt+h"       | "Hold this child back a month"
  enroll        | "mod+enter"   | "Enroll this child"
  new_child     | "alt+n"       | "Add a child"
  clear_opening | "escape"      | "Show everyone who's waiting"
  undo          | "mod+z"       | "Undo"
  redo          | "mod+shift+z" | "Redo"
  help          | "?"           | "Show these keys"
}

const commands = Shortcut.all.map(id => Command { id, label: id.label, keys: id.keys })

var listener = shortcuts.Listener()
var panel: Panel? = none

pub fn open(chosen: Panel) { @panel = chosen }

// Returns whether the key was a shortcut.
pub fn press(event: KeyEvent) -> ignorable Bool {
  shortcut = @listener.press(event, commands) else return false
  event.stop_propagation()
  match shortcut {
    :next_week => outlook.next_week()
    :previous_week => outlook.previous_week()
    :today => outlook.go_to(clock.today)
    :hold_back => if sheet.current_row is some(row) and not event.repeat {
      actions.hold_back(row.id)
    }
    :enroll => if sheet.current_row is some(row) { actions.enroll(row.id) }
    :new_child => open(:new_child)
    :clear_opening => outlook.clear_opening()
    :undo => store.undo()
    :redo => store.redo()
    :help => open(:keys)
  }

  true
}

fn show_new_child(id: Int) {
  @panel = none
  folds.show_child(id)
}

pub view OpenPanel() {
  shown = @panel else return

  match shown {
    :rooms => <RoomsDialog on.close={@panel = none}/>
    :new_child => <AddDialog on.close={@panel = none} on.add={show_new_child(value)}/>
    :days(child) => <DaysDialog child={child} key={child.id} on.close={@panel = none}/>
    :keys => <KeysDialog on.close={@panel = none}/>
  }
}

view KeysDialog(on.close) {
  <dialog.Dialog class="keys" aria-label="Keys" on.close={on.close()}>
    <div class="stack">
      <h2>"Keys"</h2>
      <p>
        "The table works like a spreadsheet. The arrows move, Enter or typing edits, Escape gives up an edit, and you can copy and paste. "
        "Space turns a child's weekday on or off, or selects an opening in a room's heading. "
        "A move-up date with a pin was set by hand, and Delete brings back the usual date."
      </p>
      <shortcuts.Sheet commands={commands}/>
      <button on.click={on.close()}>"Close"</button>
    </div>
  </dialog.Dialog>
}
