import icons { Icon }
import widgets/tooltips
import ./roster_table { RosterTable }

view Page() {
  <div class="app">
    <header class="top">
      <h1><Icon name={icons.blocks}/>"Room Roster"</h1>
    </header>
    <main>
      <RosterTable/>
    </main>
    <tooltips.Tooltips/>
  </div>
}
