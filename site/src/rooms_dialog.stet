// The form for the rooms and their limits. Nothing changes until it's saved.
import icons { Icon }
import widgets/dialog
import ./child { Child }
import ./clock
import ./effects
import ./icon_button { IconButton }
import ./refusal { Refusal }
import ./room { Months, Room }
import ./room_colors
import ./room_drafts { Draft, Problem }
import ./roster { spare_id }
import ./saving { Outcome }
import ./store
import ./words

pub view RoomsDialog(on.close) {
  var at_first = (store.roster.youngest_months, store.rooms)
  var drafts = store.rooms.map(room_drafts.draft_of)
  var youngest: Months? = store.roster.youngest_months
  var taken_ids = store.rooms.map(room => room.id)
  var problem: Text? = none

  fn add_room() {
    id = @taken_ids.max()?.checked_add(1) else spare_id(@taken_ids)
    @taken_ids.push(id)
    @drafts.push(Draft { id })
  }

  fn finish() -> (Months, List<Room>) {
    youngest_months = @youngest else fail Problem.incomplete
    (youngest_months, room_drafts.finish(@drafts, youngest_months))
  }

  // A form that can't be saved moves nobody.
  live new_rooms = finish().1 catch _ { store.rooms }

  fn save() {
    (youngest_months, rooms) = finish()
    saving.save(roster => {
      if (roster.youngest_months, roster.rooms) != @at_first { fail Problem.out_of_date }
      roster.set_rooms(youngest_months, rooms)
      Outcome {}
    })

    on.close()
  }

  fn submit() {
    save() catch found {
      @problem = match found {
        Problem(it) => it.message
        Refusal(reason) => words.refusal(reason)
      }
    }
  }

  <dialog.Dialog class="rooms" aria-label="Rooms and their limits" on.close={on.close()}>
    <form on.submit={submit()}>
      <h2>"Rooms and limits"</h2>
      <p class="muted">
        "A child moves up on the Monday on or after reaching a room's age limit, or on the next September 1 if the room waits for that. Dates that you've set by hand stay as they are."
      </p>
      for i, draft in @drafts {
        <RoomFields
          draft={edit @drafts[i]}
          position={i}
          can_remove={@drafts.size > 1}
          on.remove={@drafts.retain(it => it.id != draft.id)}
        />
      }
      <div class="row">
        <button type="button" on.click={add_room()}><Icon name={icons.plus}/>"Add a room"</button>
        <label class="end youngest">
          "Youngest age taken, in months" <input inputmode="numeric" value={edit @youngest}/>
        </label>
      </div>
      <div class="regrouped" role="status"><Regrouped rooms={@new_rooms}/></div>
      if @problem is some(problem) { <p class="alert danger" role="alert">{problem}</p> }
      <footer>
        <button type="button" on.click={on.close()}>"Cancel"</button>
        <button class="primary">"Save"</button>
      </footer>
    </form>
  </dialog.Dialog>
}

view Regrouped(rooms: [Room]) {
  children = effects.regrouped(store.roster, rooms, clock.today)

  if children.is_empty() { return }

  <div class="alert warning">
    <p>"Saving changes today's room for {children.size.with_noun("child", "children")}:"</p>
    <ul>
      for child in children {
        <li>
          <b>{child.name}</b>", from {room_today(child, store.rooms)} to {room_today(child, rooms)}"
        </li>
      }
    </ul>
  </div>
}

fn room_today(child: Child, rooms: [Room]) -> Text {
  child.room_on(rooms, clock.today)?.name else "“Moved on”"
}

view RoomFields(edit draft: Draft, position: Size, can_remove: Bool, on.remove) {
  <div
    class="room-fields {room_colors.class_of(position)}"
    role="group"
    aria-label="Room {position + 1}"
  >
    <label>"Name" <input value={edit @draft.name}/></label>
    <label>"Up to (months)" <input inputmode="numeric" value={edit @draft.until_months}/></label>
    <label>"Places" <input inputmode="numeric" value={edit @draft.capacity}/></label>
    <label>
      "Per teacher" <input inputmode="numeric" value={edit @draft.children_per_teacher}/>
    </label>
    <label>
      <input type="checkbox" checked={edit @draft.waits_for_september}/>"Wait for September"
    </label>
    <IconButton
      label="Remove this room"
      icon={icons.trash_2}
      disabled={not can_remove}
      on.click={on.remove()}
    />
  </div>
}
