import icons { Icon }
import extra/data_table
import widgets/dialog
import widgets/toasts
import widgets/tooltips
import ./add_dialog { AddDialog }
import ./child_bar { ChildBar }
import ./date_bar { DateBar }
import ./icon_button { IconButton }
import ./rooms_dialog { RoomsDialog }
import ./roster_menu { RosterMenu }
import ./roster_table { RosterTable }
import ./sheet
import ./store
import ./year_map { YearMap }

type Panel = rooms | new_child

var panel: Panel? = none

fn show_new_child(id: Int) {
  @panel = none
  sheet.show_child(id)
}

view Page() {
  <div class="app">
    <header class="top">
      <h1><Icon name={icons.blocks}/>"Room Roster"</h1>
      <p class="saving" class.danger={store.is_unreadable or store.has_save_failed}>
        {saving_note()}
      </p>
      <data_table.Search table={sheet.table} label="Find a child"/>
      <IconButton
        label="Undo"
        icon={icons.undo_2}
        disabled={not store.can_undo}
        on.click={store.undo()}
      />
      <IconButton
        label="Redo"
        icon={icons.redo_2}
        disabled={not store.can_redo}
        on.click={store.redo()}
      />
      <button class="ghost" on.click={@panel = :rooms}>
        <Icon name={icons.sliders_horizontal}/>"Rooms and limits"
      </button>
      <button class="primary" on.click={@panel = :new_child}>
        <Icon name={icons.plus}/>"Add a child"
      </button>
      <RosterMenu/>
    </header>
    <main>
      <DateBar/>
      <RosterTable/>
      <ChildBar/>
    </main>
    <YearMap/>
    if @panel == :rooms { <RoomsDialog on.close={@panel = none}/> }
    if @panel == :new_child {
      <AddDialog on.close={@panel = none} on.add={show_new_child(value)}/>
    }
    <dialog.ConfirmDialog/>
    <toasts.ToastList/>
    <tooltips.Tooltips/>
  </div>
}

fn saving_note() -> Str {
  if store.is_unreadable {
    return "Your saved roster couldn't be read, so this is the sample."
  }

  if store.has_save_failed { return "Not saved. Download a backup." }
  if store.is_sample { "An invented school to try it on" } else { "Saved in this browser" }
}
