// What was typed or pasted into a child's row, and the child as that leaves them.
import time { Date }
import ./calendar { Day, EnteredDay, Weekday }
import ./changes
import ./child { Child }
import ./refusal { Refusal }
import ./room { Room }
import ./roster
import ./rows { Row }
import ./weekday_edits

// `before` is the row as she saw it. `pasted` has every field that a paste covered, changed or not.
pub data RowEdit { before: Row, after: Row, pasted: [Text] }

// Only the cells that differ are applied, since another tab may have changed the rest. But the room
// and the move-up date would follow a new birthday, and the weekdays a new start, so they're also
// applied if they were pasted.
pub fn RowEdit.applied_to(self, take child: Child, rooms: [Room], today: Day, day: Day) -> Child {
  spec was = old child

  // No edit of a row enrolls a child, or changes a cell that wasn't edited.
  claim if succeeds {
    (result.id, result.is_enrolled, result.last_day) == (was.id, was.is_enrolled, was.last_day)
      and (@after.name != @before.name or result.name == was.name)
      and (@after.birthday != @before.birthday or result.birthday == was.birthday)
      and (@after.start != @before.start or result.start == was.start)
      and (@sets_room() or @sets_move() or result.chosen_moves == was.chosen_moves)
  }

  // Each cell that was edited gets what was typed.
  claim if succeeds {
    (@after.name == @before.name or result.name == @after.name.trim())
      and (@after.birthday == @before.birthday or result.birthday == @after.birthday.day_number())
      and (@after.start == @before.start or result.start == @after.start.day_number())
  }

  claim if succeeds and today <= day {
    every weekday: Weekday {
      if result.cell_date(weekday, day) returns date {
        result.wants(date)
          == if @sets_weekday(weekday) { @after.comes_on(weekday) } else { was.wants(date) }
      }
    }
  }

  // Planned changes keep their dates when any other cell is edited.
  claim if succeeds and every weekday: Weekday { not @sets_weekday(weekday) } {
    result.weekdays == was.weekdays and identical(result.planned, was.planned)
  }

  claim if succeeds and roster.are_in_order(rooms) {
    every position, room in rooms {
      if room.name != @after.room {
        true
      } else if not @sets_move() {
        not @sets_room() or result.belongs_to(rooms, position, max(day, result.start))
      } else if @after.moves_up?.day_number() is some(move) {
        result.leaves(rooms, position) == min(move, (result.last_day else move) + 1)
      } else {
        not result.chosen_moves.has(room.id)
      }
    }
  }

  // A move-up date is for the room that's beside it, and never ends the child's stay in another.
  // Blanking one can also restore other rooms' usual dates.
  claim if succeeds and roster.are_in_order(rooms) and not @sets_room() {
    every room in rooms {
      room.name == @after.room
        or result.chosen_moves.get(room.id) == was.chosen_moves.get(room.id)
        or (@after.moves_up is none and not result.chosen_moves.has(room.id))
    }
  }

  if @after.name != @before.name { child.name = @after.name.trim() }
  birthday = edited_day(child.birthday, @before.birthday, @after.birthday)
  start = edited_day(child.start, @before.start, @after.start)
  child = changes.with_dates(child, birthday, start, child.last_day)
  child = @with_weekday_cells(child, today, day)

  if @sets_room() {
    room = rooms.find_where(it => it.name == @after.room) else fail Refusal.no_such_room
    child = changes.in_room(child, rooms, day, room)
  }

  if not @sets_move() { return child }
  (stay, move) = (changes.current_stay(child, rooms, day), @after.moves_up?.day_number())
  if rooms[stay.room].name != @after.room { fail Refusal.in_another_room }
  if move == stay.until { child } else { changes.with_move(child, rooms, day, move) }
}

fn RowEdit.with_weekday_cells(self, take child: Child, today: Day, day: Day) -> Child {
  spec was = old child
  claim weekday_edits.only_days_differ(was, result)
  claim if today <= day {
    every weekday: Weekday {
      if was.cell_date(weekday, day) returns date {
        result.wants(date)
          == if @sets_weekday(weekday) { @after.comes_on(weekday) } else { was.wants(date) }
      }
    }
  }

  claim if every weekday: Weekday { not @sets_weekday(weekday) } { identical(result, was) }

  for at, weekday in Weekday.all {
    invariant weekday_edits.only_days_differ(was, child)
    invariant if today <= day {
      every other: Weekday {
        if was.cell_date(other, day) returns date {
          child.wants(date)
            == if Int(other) < at and @sets_weekday(other) {
              @after.comes_on(other)
            } else {
              was.wants(date)
            }
        }
      }
    }

    if not @sets_weekday(weekday) { continue }
    child = weekday_edits.with_weekday(child, today, day, weekday, @after.comes_on(weekday))
  }

  child
}

// Whether this edit chooses a room that an enrolled child has left by `day`.
pub fn RowEdit.moves_down(self, child: Child, rooms: [Room], day: Day) -> Bool {
  room = rooms.find_where(it => it.name == @after.room) else return false
  child.is_enrolled and @sets_room() and child.leaves(rooms, room) <= day
}

// The blank cells of a child who has left say nothing when they're pasted over other blanks.
fn RowEdit.sets_room(self) -> Bool {
  @after.room != @before.room or (@pasted.has("room") and @after.room != "")
}

fn RowEdit.sets_move(self) -> Bool {
  @after.moves_up != @before.moves_up or (@pasted.has("moves_up") and @after.moves_up is not none)
}

fn RowEdit.sets_weekday(self, weekday: Weekday) -> Bool {
  @after.comes_on(weekday) != @before.comes_on(weekday) or @pasted.has(weekday.name)
}

fn edited_day(current: EnteredDay, before: Date, after: Date) -> EnteredDay {
  if after == before { current } else { changes.entered(after.day_number()) }
}
