import icons { Icon }
import extra/data_table
import widgets/dialog
import widgets/toasts
import widgets/tooltips
import ./child_bar { ChildBar }
import ./date_bar { DateBar }
import ./icon_button { IconButton }
import ./rooms_dialog { RoomsDialog }
import ./roster_table { RosterTable }
import ./sheet
import ./store
import ./year_map { YearMap }

type Panel = rooms

var panel: Panel? = none

view Page() {
  <div class="app">
    <header class="top">
      <h1><Icon name={icons.blocks}/>"Room Roster"</h1>
      <data_table.Search table={sheet.table} label="Find a child"/>
      <IconButton
        label="Undo"
        icon={icons.undo_2}
        disabled={not store.can_undo}
        on.click={store.undo()}
      />
      <IconButton
        label="Redo"
        icon={icons.redo_2}
        disabled={not store.can_redo}
        on.click={store.redo()}
      />
      <button class="ghost" on.click={@panel = :rooms}>
        <Icon name={icons.sliders_horizontal}/>"Rooms and limits"
      </button>
    </header>
    <main>
      <DateBar/>
      <RosterTable/>
      <ChildBar/>
    </main>
    <YearMap/>
    if @panel == :rooms { <RoomsDialog on.close={@panel = none}/> }
    <dialog.ConfirmDialog/>
    <toasts.ToastList/>
    <tooltips.Tooltips/>
  </div>
}
