// Backups, and starting over. Each of these replaces the roster as one step, which Undo takes back.
import browser
import icons { Icon }
import json
import uploads
import widgets/dialog
import widgets/menus
import widgets/toasts
import ./calendar
import ./clock
import ./roster { Roster }
import ./sample
import ./store

pub view RosterMenu() {
  var is_opening = false

  fn choose(files: [File]) {
    if files.first() is some(file) { open(file) }
    @is_opening = false
  }

  <menus.Menu class="ghost icon" aria-label="More">
    view label() { <Icon name={icons.ellipsis}/> }
    <menus.MenuItem on.click={download()}>"Download a backup"</menus.MenuItem>
    <menus.MenuItem on.click={@is_opening = true}>"Open a backup…"</menus.MenuItem>
    <menus.MenuItem on.click={replace_with(:no_children, "an empty one")}>
      "Start with no children…"
    </menus.MenuItem>
    <menus.MenuItem
      on.click={replace_with(:whole(sample.school(clock.today)), "the sample school")}
    >
      "Load the sample school…"
    </menus.MenuItem>
  </menus.Menu>
  if @is_opening {
    <dialog.Dialog aria-label="Open a backup" on.close={@is_opening = false}>
      <form>
        <h2>"Open a backup"</h2>
        <uploads.DropZone class="empty" on.files={choose(value)}>
          <p>"Drop a backup here."</p>
          <uploads.FileButton accept=".json" multiple={false} on.files={choose(value)}>
            "Choose a file"
          </uploads.FileButton>
        </uploads.DropZone>
        <footer><button type="button" on.click={@is_opening = false}>"Cancel"</button></footer>
      </form>
    </dialog.Dialog>
  }
}

fn download() {
  Files.download(File([json.encode(store.roster)], "roster-{calendar.date_of(clock.today)}.json"))
}

action open(file: File) {
  queue if running

  text = await Files.read_text(file)
  backup = json.try_decode<Roster>(text else "")
    else return toasts.show("That file isn't a backup of a roster.", kind: :error)

  children = backup.children.size.with_noun("child", "children")
  replace_with(:whole(backup), "this backup of {children}")
}

type Replacement = no_children | whole(Roster)

action replace_with(next: Replacement, what: Text) {
  skip if running

  detail = "You can undo this until you close or reload the page."
  if await dialog.confirm(
    "Replace your roster with {what}?",
    detail: detail,
    accept: "Replace",
    is_destructive: true,
  ) {
    store.change(current => current = match next {
      :no_children => Roster(current.youngest_months, current.rooms)
      :whole(other) => other
    })
  }
}
