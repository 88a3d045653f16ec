// The week's file, backups, and starting over. Whatever replaces the roster asks first, and does so
// as one step.
import browser
import icons { Icon }
import json
import uploads
import widgets/dialog
import widgets/menus
import widgets/toasts
import ./calendar
import ./child { Child }
import ./clock
import ./folds
import ./outlook
import ./roster { Roster }
import ./sample
import ./sheet
import ./store
import ./week_list

var is_opening = false

pub view RosterMenu() {
  fn choose(files: [File]) {
    if files.first() is some(file) { open(file) }
    @is_opening = false
  }

  <menus.Menu class="ghost icon" aria-label="More">
    view label() { <Icon name={icons.ellipsis}/> }
    <menus.MenuItem on.click={download_week(shown_children())}>"Download this week"</menus.MenuItem>
    <menus.MenuItem on.click={download()}>"Download a backup"</menus.MenuItem>
    <menus.MenuItem on.click={@is_opening = true}>"Open a backup…"</menus.MenuItem>
    <menus.MenuItem on.click={replace_with(:no_children, "an empty one")}>
      "Start with no children…"
    </menus.MenuItem>
    <menus.MenuItem
      on.click={replace_with(:whole(sample.school(clock.today)), "the sample school")}
    >
      "Load the sample school…"
    </menus.MenuItem>
  </menus.Menu>
  if @is_opening {
    <dialog.Dialog aria-label="Open a backup" on.close={@is_opening = false}>
      <form>
        <h2>"Open a backup"</h2>
        <uploads.DropZone class="empty" on.files={choose(value)}>
          <p>"Drop a backup here."</p>
          <uploads.FileButton accept=".json" multiple={false} on.files={choose(value)}>
            "Choose a file"
          </uploads.FileButton>
        </uploads.DropZone>
        <footer><button type="button" on.click={@is_opening = false}>"Cancel"</button></footer>
      </form>
    </dialog.Dialog>
  }
}

pub view UnreadableWarning() {
  <div class="alert danger unreadable" role="alert">
    <p>
      <b>"Your saved roster couldn't be read, so this is the sample."</b>
      " Nothing can be changed until you open a backup or start over."
    </p>
    <button class="small" on.click={download_unreadable()}>"Download the unreadable text"</button>
    <button class="small" on.click={@is_opening = true}>"Use a backup…"</button>
    <button class="small" on.click={replace_with(:no_children, "an empty one")}>
      "Start over…"
    </button>
  </div>
}

fn download_unreadable() {
  text = store.saved_text() else return
  Files.download(File([text], "unreadable-roster-{calendar.date_of(clock.today)}.txt"))
}

fn download() {
  Files.download(File([json.encode(store.roster)], "roster-{calendar.date_of(clock.today)}.json"))
}

// For each room, the children whose rows are showing under its heading, in their order, or would be
// if its opening weren't selected.
fn shown_children() -> List<List<Child>> { List.filled_by(store.rooms.size, shown_in) }

fn shown_in(room: Size) -> List<Child> {
  group = sheet.cursor.groups[sheet.group_of(:room(room)) else return []]
  if folds.is_folded_by_her(group) { return [] }
  shown = sheet.table.rows_at(group.positions)
  shown.map(row => store.roster.child(row.id) else panic("every row is a child's"))
}

fn download_week(shown: [List<Child>]) {
  // Downloading saves nothing.
  claim never uses Storage.set

  text = week_list.csv_text(store.roster, outlook.day, shown)
  Files.download(File([text], "week-{calendar.date_of(outlook.day)}.csv", type: "text/csv"))
}

action open(file: File) {
  queue if running

  text = await Files.read_text(file)
  backup = json.try_decode<Roster>(text else "")
    else return toasts.show("That file isn't a backup of a roster.", kind: :error)

  children = backup.children.size.with_noun("child", "children")
  replace_with(:whole(backup), "this backup of {children}")
}

type Replacement = no_children | whole(Roster)

action replace_with(next: Replacement, what: Text) {
  skip if running

  detail = if store.is_unreadable {
    "You can't undo this, so download the unreadable text first if you may need it."
  } else {
    "You can undo this until you close or reload the page."
  }

  if await dialog.confirm(
    "Replace your roster with {what}?",
    detail: detail,
    accept: "Replace",
    is_destructive: true,
  ) {
    store.replace(current => match next {
      :no_children => Roster(current.youngest_months, current.rooms)
      :whole(other) => other
    })
  }
}
