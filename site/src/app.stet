import icons { Icon }
import extra/data_table
import widgets/dialog
import widgets/toasts
import widgets/tooltips
import ./actions
import ./add_dialog
import ./child_bar { ChildBar }
import ./commands { OpenPanel }
import ./date_bar { DateBar }
import ./days_dialog
import ./icon_button { IconButton }
import ./rooms_dialog
import ./roster_menu { RosterMenu, UnreadableWarning }
import ./roster_table { RosterTable }
import ./saving
import ./sheet
import ./store
import ./year_map { YearMap }

// Only these edits can save anything, so no other handler or task can do so by itself.
claim never uses Storage.set except [
  actions.edit_rows,
  actions.toggle_weekday,
  actions.remove_changes,
  actions.hold_back,
  actions.enroll,
  actions.return_to_waiting,
  actions.set_last_day,
  actions.remove,
  add_dialog.AddDialog,
  days_dialog.DaysDialog,
  rooms_dialog.RoomsDialog,
  roster_menu.replace_with,
  store.undo,
  store.redo,
]

// No edit can go round the functions that report its overflow.
claim never uses store.change except [saving.save]
claim never uses store.carry_out except [saving.save_trial]

// The whole roster is only replaced once she has said yes.
claim before store.replace(_) { dialog.confirm returned true }

view Page() {
  <div class="app" on.keydown={commands.press(event)}>
    <Toolbar/>
    <main>
      if store.is_unreadable { <UnreadableWarning/> }
      <DateBar/>
      <RosterTable/>
      <ChildBar/>
    </main>
    <YearMap/>
    <OpenPanel/>
    <dialog.ConfirmDialog/>
    <toasts.ToastList/>
    <tooltips.Tooltips/>
  </div>
}

view Toolbar() {
  <header class="top">
    <h1><Icon name={icons.blocks}/>"Room Roster"</h1>
    <p class="saving" class.danger={store.is_unreadable or store.has_save_failed}>
      {saving_note()}
    </p>
    <div class="find"><data_table.Search table={sheet.table} label="Find a child"/></div>
    <IconButton
      label="Undo"
      icon={icons.undo_2}
      disabled={not store.can_undo}
      on.click={store.undo()}
    />
    <IconButton
      label="Redo"
      icon={icons.redo_2}
      disabled={not store.can_redo}
      on.click={store.redo()}
    />
    <IconButton
      label="Show the keys"
      icon={icons.keyboard}
      class="wide-only"
      on.click={commands.open(:keys)}
    />
    <button class="ghost" aria-label="Rooms and limits" on.click={commands.open(:rooms)}>
      <Icon name={icons.sliders_horizontal}/><span class="wide-only">"Rooms and limits"</span>
    </button>
    <button class="primary" aria-label="Add a child" on.click={commands.open(:new_child)}>
      <Icon name={icons.plus}/><span class="wide-only">"Add a child"</span>
    </button>
    <RosterMenu/>
  </header>
}

fn saving_note() -> Str {
  if store.is_unreadable { return "Nothing is being saved" }
  if store.has_save_failed { return "Not saved. Download a backup." }
  if store.is_sample { "An invented school to try it on" } else { "Saved in this browser" }
}
