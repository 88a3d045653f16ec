// The rooms as they stand in the form, where a field may be blank or two rooms may conflict.
import ./room { Capacity, Months, Ratio, Room }
import ./roster

pub data Draft {
  key id: Int,
  name: Text = "",
  until_months: Months? = none,
  capacity: Capacity? = none,
  children_per_teacher: Ratio? = none,
  waits_for_september: Bool = false,
}

pub table Problem | message: Str {
  incomplete      | "Fill in every field, or remove that room."
  same_name       | "Give each room its own name."
  ages            | "Each room has to end at a different age, above the youngest that you take."
  out_of_date     | "Another tab has changed the rooms. Cancel, and open this again to see how."
}

pub fn draft_of(room: Room) -> Draft {
  Room { id, name, until_months, capacity, children_per_teacher, waits_for_september } = room
  Draft { id, name, until_months, capacity, children_per_teacher, waits_for_september }
}

fn Draft.room(self) -> Room? {
  if @name.is_blank() { return none }
  Room {
    id: @id,
    name: @name.trim(),
    until_months: try @until_months,
    capacity: try @capacity,
    children_per_teacher: try @children_per_teacher,
    waits_for_september: @waits_for_september,
  }
}

// Returns the rooms, youngest first.
pub fn finish(drafts: [Draft], youngest_months: Months) -> List<Room> {
  claim if succeeds { roster.are_in_order(result) }

  rooms = drafts
    .map(draft => draft.room() else fail Problem.incomplete)
    .sorted_by(room => room.until_months)
  if Set.of(rooms.map(room => room.name)).size < rooms.size { fail Problem.same_name }
  if not roster.are_in_order(rooms) or rooms[0].until_months <= youngest_months {
    fail Problem.ages
  }

  rooms
}
