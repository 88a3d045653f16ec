// Everything that the director has entered: the rooms, and the children enrolled or waiting.
import json { Json }
import ./calendar { Day }
import ./child { Child, Identity }
import ./refusal { Refusal }
import ./room { Months, Room }

pub type Roster {
  // The age at which the youngest room takes a baby.
  pub readonly youngest_months: Months,
  pub readonly rooms: List<Room>,
  pub readonly children: List<Child>,
  next_id: Int,
}
  claim are_in_order(@rooms)
  claim every child in @children { child.id < @next_id }
  // allow(slow-guard): A school has a few hundred children at most.
  claim every later in 0..@children.size {
    every earlier in 0..later { @children[earlier].id < @children[later].id }
  }

pub Roster is Json {
  is_saved = true
  version = 2

  // Version 1 copied a late last day into the oldest room's move, where it would outlast the last
  // day itself. Dropping that copy changes no count.
  fn upgrade(take old: RosterV1) -> Roster {
    RosterV1 { youngest_months, rooms, children, next_id } = take old
    oldest = rooms[rooms.size - 1].id
    var roster = Roster { youngest_months, rooms, children, next_id }
    for edit child in roster.children {
      if child.last_day is some(last) and child.chosen_moves.get(oldest) == last + 1 {
        _ = child.chosen_moves.swap_remove(oldest)
      }
    }

    roster
  }
}

type RosterV1 { youngest_months: Months, rooms: List<Room>, children: List<Child>, next_id: Int }
  claim are_in_order(@rooms)
  claim every child in @children { child.id < @next_id }
  // allow(slow-guard): A school has a few hundred children at most.
  claim every later in 0..@children.size {
    every earlier in 0..later { @children[earlier].id < @children[later].id }
  }

pub RosterV1 is Json

// There's at least one room, each is for older children than the last, and no two share an id or
// a name.
pub fn are_in_order(rooms: [Room]) -> Bool {
  rooms.size > 0 and every later in 0..rooms.size {
    every earlier in 0..later {
      rooms[earlier].until_months < rooms[later].until_months
        and rooms[earlier].id != rooms[later].id
        and rooms[earlier].name != rooms[later].name
    }
  }
}

pub fn Roster.new(youngest_months: Months, take rooms: List<Room>) -> Roster {
  require are_in_order(rooms)

  Roster { youngest_months, rooms, children: [], next_id: 1 }
}

pub fn Roster.child(self, id: Int) -> Child? { @children.first_where(child => child.id == id) }

// The present record of the child that a question, a form or a cell's editor was opened for. The
// page gives an id out only once, but it starts counting again if the saved roster is erased or
// can't be read. So a child who has neither that name nor that birthday is taken to be someone
// else.
pub fn Roster.newest(self, shown: Identity) -> Child {
  @children.first_where(
    it => it.id == shown.id and (it.name == shown.name or it.birthday == shown.birthday)
  ) else fail Refusal.child_gone
}

// The headcount by the saved records alone, which a Forecast is proved to agree with.
pub spec fn Roster.heads(self, room: Int, day: Day) -> Int {
  @children.count(child => child.takes_a_place(@rooms, room, day))
}

// For a roster that was edited by hand so that its ids have run out. The page counts up from 1, so
// this counts down from 0.
pub fn spare_id(taken: [Int]) -> Int {
  claim result <= 0 and not taken.has(result)

  var id = 0
  while taken.has(id) { id -= 1 }
  id
}

// Gives the child a new id, and returns it.
pub fn Roster.add(edit self, child: Child) -> ignorable Int {
  claim if old @next_id < Int.max_value() {
    identical(@children, old @children + [Child { ..child, id: result }])
      and result == old @next_id
      and @next_id == result + 1
  } else {
    any at in 0..=old @children.size {
      @children == (old @children)[..at] + [Child { ..child, id: result }] + (old @children)[at..]
    }
  }

  if @next_id == Int.max_value() {
    id = spare_id(@children.map(other => other.id))
    position = @children.find_where(other => other.id > id) else @children.size
    @children.insert(position, Child { ..child, id })
    return id
  }

  @children.push(Child { ..child, id: @next_id })
  @next_id += 1
  @next_id - 1
}

// For Undo and Redo. The ids that have been given out since `step` stay used.
pub fn Roster.restored_to(self, take step: Roster) -> Roster {
  claim identical(result, Roster { ..old step, next_id: result.next_id })
  claim result.next_id >= @next_id

  Roster { ..step, next_id: max(step.next_id, @next_id) }
}

// The other roster's children get new ids, since its own may mean someone else to an open form.
pub fn Roster.replaced_by(self, other: Roster) -> Roster {
  claim result.youngest_months == other.youngest_months and result.rooms == other.rooms
  claim result.children.size == other.children.size and result.next_id >= @next_id
  claim if @next_id + other.children.size <= Int.max_value() {
    every i, child in other.children {
      identical(result.children[i], Child { ..child, id: @next_id + i })
    }
  }

  var roster = Roster { ..other, children: [], next_id: @next_id }
  for at, child in other.children {
    invariant if @next_id + other.children.size <= Int.max_value() {
      roster.next_id == @next_id + at and every i in 0..at {
        identical(roster.children[i], Child { ..other.children[i], id: @next_id + i })
      }
    }

    roster.add(child)
  }

  roster
}

// Replaces the child who has the same id, and nobody else.
pub fn Roster.update(edit self, changed: Child) {
  claim @children.size == old @children.size
  claim every i, child in old @children {
    identical(@children[i], if child.id == changed.id { changed } else { child })
  }

  // So each count changes by that child's place alone.
  claim @rooms == old @rooms
  claim if (old self).child(changed.id) is some(was) {
    every room: Size {
      every day: Day {
        @heads(room, day) - Int(changed.takes_a_place(@rooms, room, day))
          == (old self).heads(room, day) - Int(was.takes_a_place(@rooms, room, day))
      }
    }
  }

  position = @children.find_where(child => child.id == changed.id) else return
  @children[position] = changed
}

pub fn Roster.remove(edit self, id: Int) {
  claim @children == old @children.filter(child => child.id != id)

  position = @children.find_where(child => child.id == id) else return
  _ = @children.remove(position)
}

pub fn Roster.set_rooms(edit self, youngest_months: Months, rooms: List<Room>) {
  require are_in_order(rooms)
  claim @rooms == rooms and @youngest_months == youngest_months

  // Every child is kept, with the dates that were set by hand for the rooms that remain.
  claim @children.size == old @children.size
  claim every i, child in old @children {
    @children[i] == Child { ..child, chosen_moves: @children[i].chosen_moves }
      and every room in rooms {
        @children[i].chosen_moves.get(room.id) == child.chosen_moves.get(room.id)
      }
  }

  // A room that's added later may get a removed one's id, and mustn't inherit its dates.
  for edit child in @children {
    child.chosen_moves.retain((room_id, _) => rooms.any(room => room.id == room_id))
  }

  @youngest_months = youngest_months
  @rooms = rooms
}
