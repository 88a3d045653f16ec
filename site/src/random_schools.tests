// Random schools and edits, for the tests that compare the page with the plain model.
import random
import test_tabs { BrowserTab, css, in_row }
import time { Date }
import ./calendar { Weekday }
import ./child { Child }
import ./fixtures
import ./page_steps {
  cell, fill_room, go_to, is_marked, set_cell, set_last_day, set_room, toggle_at,
}
import ./plain_model { today, weekday_number }
import ./room { Room }
import ./roster { Roster }

pub type Age = Int where 0 <= it <= 1900
pub type Ahead = Int where 0 <= it <= 500

pub data Drawn {
  age: Age,
  days_off: List<Weekday>,
  is_waiting: Bool,
  starts_in: Ahead,
  stays_for: Age?,
  moves_in: [Ahead?; 3],
  changes_in: List<(Ahead, Bool)>,
}

// Every room has one place, so that most changes overflow one.
pub fn crowded_school(children: [Drawn]) -> Roster {
  var roster = Roster(3, fixtures.rooms.map(room => Room { ..room, capacity: 1 }))
  for i, drawn in children {
    start = today + drawn.starts_in
    var child = Child {
      name: "Child {i}",
      birthday: today - drawn.age,
      weekdays: Weekday.all.filter(weekday => not drawn.days_off.has(weekday)),
      is_enrolled: not drawn.is_waiting,
      start,
    }

    if drawn.stays_for is some(days) { child.last_day = start + days }
    for room, move in drawn.moves_in {
      if move is some(days) { child.chosen_moves[roster.rooms[room].id] = today + days }
    }

    for (days, comes) in drawn.changes_in {
      if child.is_enrolled and weekday_number(today + days) <= 5 {
        child.planned[today + days] = comes
      }
    }

    roster.add(child)
  }

  roster
}

pub fn draw_school(edit chance: random.Rng) -> Roster {
  crowded_school(List.filled_by(5, _ => Drawn {
    age: chance.below(1900),
    days_off: List.filled_by(3, _ => Weekday.all[chance.below(5)]),
    is_waiting: chance.below(3) == 0,
    starts_in: chance.below(200),
    stays_for: if chance.below(3) == 0 { chance.below(1900) } else { none },
    moves_in: [none, if chance.below(3) == 0 { chance.below(500) } else { none }, none],
    changes_in: List.filled_by(
      3 * chance.below(3),
      _ => (Ahead(chance.below(500)), chance.below(2) == 0),
    ),
  }))
}

pub type Edit =
  | birthday
  | start
  | room
  | move
  | usual_move
  | weekday
  | dated_weekday
  | fewer_changes
  | paste
  | last_day
  | limits
  | new_room
  | fewer_rooms

// This leaves the rooms' form open and unsaved.
pub fn Edit.make(self, tab: BrowserTab, edit chance: random.Rng) {
  name = "Child {chance.below(5)}"
  past = "{Date.from_day_number(today - chance.below(1500))}"
  future = "{Date.from_day_number(today + chance.below(900))}"
  has_left = tab.count(cell(name, "move")) == 0
  if self is :limits | :new_room | :fewer_rooms { tab.click("Rooms and limits") }
  match self {
    :room | :move | :usual_move if has_left => {}
    :birthday => set_cell(tab, name, "birthday", past)
    :start => set_cell(tab, name, "start", past)
    :room => set_room(tab, name, fixtures.rooms[chance.below(3)].name)
    :move => set_cell(tab, name, "move", future)
    :usual_move => {
      tab.click(cell(name, "move"))
      tab.press("delete")
    }
    :weekday => tab.click(in_row(name, css("td:nth-child({7 + chance.below(5)}) .toggle")))
    :dated_weekday => {
      toggle_at(tab, future, name, Weekday.all[chance.below(5)])
      go_to(tab, "2027-03-01")
    }
    :fewer_changes => {
      tab.click(cell(name, "name"))
      if is_marked(tab, name) { tab.click(css(".planned li:first-child button")) }
    }
    :paste => {
      tab.click(cell(name, "birthday"))
      tab.paste("Roster", "{past}\n{past}")
    }
    :last_day => set_last_day(tab, name, if chance.below(2) == 0 { "2033-06-03" } else { "" })
    :limits => fill_room(tab, 2, ["Twos", "{10 + chance.below(7) * 9}", "{chance.below(3)}"])
    :new_room => {
      tab.click("Add a room")
      fill_room(tab, 4, ["New", "{20 + chance.below(4) * 9}", "{chance.below(2)}", "1"])
    }
    :fewer_rooms => tab.click(css("[aria-label='Room {1 + chance.below(4)}'] button"))
  }
}
