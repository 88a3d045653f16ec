import icons { Icon }
import extra/data_table
import widgets/toasts
import widgets/tooltips
import ./date_bar { DateBar }
import ./roster_table { RosterTable }

view Page() {
  <div class="app">
    <header class="top">
      <h1><Icon name={icons.blocks}/>"Room Roster"</h1>
      <data_table.Search table={roster_table.table} label="Find a child"/>
    </header>
    <main>
      <DateBar/>
      <RosterTable/>
    </main>
    <toasts.ToastList/>
    <tooltips.Tooltips/>
  </div>
}
