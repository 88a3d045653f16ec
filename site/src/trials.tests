// The proofs stop at the rules, and allow a refusal. So these tests compare the page itself with a
// plain model, which shares none of the rules' code.
import random
import test_tabs { BrowserTab, css, in_row }
import time { Date }
import ./calendar { Weekday }
import ./fixtures
import ./page_steps {
  cell, figures, fill_room, go_to, is_marked, messages, open_school, planned, saved_roster,
  set_cell, set_last_day, set_room, toggle_at, week_lines,
}
import ./room { Room }

const today = fixtures.day("2027-03-01")

type Age = Int where 0 <= it <= 1900
type Ahead = Int where 0 <= it <= 500

data Drawn {
  age: Age,
  days_off: List<Weekday>,
  is_waiting: Bool,
  starts_in: Ahead,
  stays_for: Age?,
  moves_in: [Ahead?; 3],
  changes_in: List<(Ahead, Bool)>,
}

// Every room has one place, so that most changes overflow one.
fn crowded_school(children: [Drawn]) -> Roster {
  var roster = Roster(3, fixtures.rooms.map(room => Room { ..room, capacity: 1 }))
  for i, drawn in children {
    start = today + drawn.starts_in
    var child = Child {
      name: "Child {i}",
      birthday: today - drawn.age,
      weekdays: Weekday.all.filter(weekday => not drawn.days_off.has(weekday)),
      is_enrolled: not drawn.is_waiting,
      start,
    }

    if drawn.stays_for is some(days) { child.last_day = start + days }
    for room, move in drawn.moves_in {
      if move is some(days) { child.chosen_moves[roster.rooms[room].id] = today + days }
    }

    for (days, comes) in drawn.changes_in {
      if child.is_enrolled and weekday_number(today + days) <= 5 {
        child.planned[today + days] = comes
      }
    }

    roster.add(child)
  }

  roster
}

fn months_after(day: Day, months: Int) -> Day {
  (Date.from_day_number(day).plus_months(months) else panic("too far ahead")).day_number()
}

fn weekday_number(day: Day) -> Int { Date.from_day_number(day).weekday() }

fn in_words(date: Date) -> Text {
  weekday = "Mon Tue Wed Thu Fri".words().list()[date.weekday() - 1]
  month = "Jan Feb Mar Apr May Jun Jul Aug Sep Oct Nov Dec".words().list()[date.month - 1]
  "{weekday}, {month} {date.day}, {date.year}"
}

fn plain_room(child: Child, day: Day, rooms: [Room] = fixtures.rooms) -> Size? {
  if day < child.start or day > (child.last_day else day) { return none }
  for position, room in rooms {
    var usual = months_after(child.birthday, room.until_months)
    while weekday_number(usual) != 1 { usual += 1 }
    if day < (child.chosen_moves.get(room.id) else usual) { return position }
  }

  if child.last_day is none { none } else { rooms.size - 1 }
}

fn plainly_comes(child: Child, day: Day) -> Bool {
  var comes = child.weekdays.any(weekday => Int(weekday) + 1 == weekday_number(day))
  for date in child.planned.keys().sorted() {
    if date <= day and (day - date) % 7 == 0 { comes = child.planned.get(date) == true }
  }

  comes
}

fn plain_heads(roster: Roster, room: Size, day: Day) -> Int {
  roster.children.count(
    child => child.is_enrolled
      and plainly_comes(child, day)
      and plain_room(child, day, roster.rooms) == room
  )
}

fn plain_excess(roster: Roster, id: Int, day: Day) -> Int {
  room = roster.rooms.find_where(it => it.id == id) else return 0
  max(0, plain_heads(roster, room, day) - roster.rooms[room].capacity)
}

fn plain_warning(before: Roster, after: Roster) -> Text? {
  for day in today..today + 2500 {
    for room in after.rooms {
      if plain_excess(after, room.id, day) > plain_excess(before, room.id, day) {
        return "{room.name} on {in_words(Date.from_day_number(day))}"
      }
    }
  }

  none
}

// The child as held back or enrolled, or none if that has to be refused.
fn plain_next_step(take child: Child, day: Day) -> Child? {
  var date = max(day, child.start)
  if not child.is_enrolled {
    while date < months_after(child.birthday, 3) or weekday_number(date) > 5 { date += 1 }
    week = List.filled_by(7, i => date + i)
    _ = try plain_room(child, try week.first_where(visit => plainly_comes(child, visit)))
    return Child { ..child, is_enrolled: true, start: date, asked_start: child.start }
  }

  room = try plain_room(child, date)
  while plain_room(child, date) == room { date += 1 }
  if child.last_day == date - 1 { return none }
  child.chosen_moves[fixtures.rooms[room].id] = months_after(date, 1)
  child
}

test "a hold or an enrollment is refused only if the model refuses it" (
  drawn: Drawn,
  ahead: Ahead,
) {
  (roster, day) = (crowded_school([drawn]), today + ahead)
  changed = {
    trial = if drawn.is_waiting {
      try_enrolling(roster, 1, day)
    } else {
      try_holding_back(roster, 1, day)
    }

    some(trial.child)
  } catch _ {
    none
  }

  expect changed == plain_next_step(roster.children[0], day)
}

fn draw_school(edit chance: random.Rng) -> Roster {
  crowded_school(List.filled_by(5, _ => Drawn {
    age: chance.below(1900),
    days_off: List.filled_by(3, _ => Weekday.all[chance.below(5)]),
    is_waiting: chance.below(3) == 0,
    starts_in: chance.below(200),
    stays_for: if chance.below(3) == 0 { chance.below(1900) } else { none },
    moves_in: [none, if chance.below(3) == 0 { chance.below(500) } else { none }, none],
    changes_in: List.filled_by(
      3 * chance.below(3),
      _ => (Ahead(chance.below(500)), chance.below(2) == 0),
    ),
  }))
}

// A page is slow to open, so this has forty fixed schools in place of hundreds of generated ones.
test "what the bar promises, saves and then counts agrees with a plain model" with test_tabs {
  set_time_limit(120s)
  var chance = random.new(each(0..40))
  before = draw_school(edit chance)
  day = today + chance.below(500)
  tab = open_school(before)
  go_to(tab, "{Date.from_day_number(day)}")
  tab.click(cell("Child 0", "name"))
  next_step = css(".child-bar button.primary.small")
  changed = plain_next_step(before.children[0], day) else {
    expect tab.count(next_step) == 0
    return
  }

  advice = tab.texts(css(".advice"))[0]
  tab.click(next_step)
  after = saved_roster(tab)
  expect after.children == [changed] + before.children[1..]
  if plain_warning(before, after) is some(place) {
    step = if before.children[0].is_enrolled { "A further month" } else { "That" }
    expect advice == "{step} would overflow {place}."
    expect tab.has_text(css(".toast"), "That overflows {place}.")
  } else {
    expect advice.starts_with("There's a place")
    expect tab.has_text(css(".toast"), "There's room for that.")
  }

  week = List.filled_by(7, i => day + i).sorted_by(weekday_number)
  for room in 0..3 {
    expect figures(tab, room, "heads")
      == week[..5].map(date => "{plain_heads(after, room, date)}").join(", ")
  }
}

// The days on which a request brings the first child to a room that's already full.
fn plain_clashes(roster: Roster, request: Request) -> List<Day> {
  child = roster.children[0]
  List
    .filled_by(2500, i => request.from + i)
    .filter(
      day => day <= (request.through else day)
        and request.weekdays.any(weekday => Int(weekday) + 1 == weekday_number(day))
        and not plainly_comes(child, day)
        and plain_room(child, day) is some(room)
        and plain_heads(roster, room, day) >= roster.rooms[room].capacity
    )
}

test "the form's refusals, warning and offer agree with a plain model" (
  children: [Drawn; 4],
  days_off: List<Weekday>,
  ahead: Ahead,
  length: Ahead?,
) {
  roster = crowded_school(children.map(it => Drawn { ..it, is_waiting: false }))
  (child, from) = (roster.children[0], today + ahead)
  request = Request {
    weekdays: Weekday.all.filter(weekday => not days_off.has(weekday)),
    from,
    through: length.map(days => EnteredDay(from + days)),
  }

  if plain_room(child, max(from, child.start)) is none {
    expect try_changing_days(roster, 1, request, today) fails Refusal.has_left
    return
  }

  clashes = plain_clashes(roster, request)
  clash = try_changing_days(roster, 1, request, today).clash
  expect clash.map(load => (load.day, some(load.room)))
    == clashes.first().map(day => (day, plain_room(child, day)))
  if clash is none { return }
  expect first_fitting_monday(roster, 1, request, today)
    == List
      .filled_by(2500, i => from + i)
      .first_where(
        day => weekday_number(day) == 1
          and day <= (request.through else day)
          and plain_room(child, day) is not none
          and clashes.all(full => full < day)
      )
}

type Edit =
  | birthday
  | start
  | room
  | move
  | usual_move
  | weekday
  | dated_weekday
  | fewer_changes
  | paste
  | last_day
  | limits
  | new_room
  | fewer_rooms

// This leaves the rooms' form open and unsaved.
fn Edit.make(self, tab: BrowserTab, edit chance: random.Rng) {
  name = "Child {chance.below(5)}"
  past = "{Date.from_day_number(today - chance.below(1500))}"
  future = "{Date.from_day_number(today + chance.below(900))}"
  has_left = tab.count(cell(name, "move")) == 0
  if self is :limits | :new_room | :fewer_rooms { tab.click("Rooms and limits") }
  match self {
    :room | :move | :usual_move if has_left => {}
    :birthday => set_cell(tab, name, "birthday", past)
    :start => set_cell(tab, name, "start", past)
    :room => set_room(tab, name, fixtures.rooms[chance.below(3)].name)
    :move => set_cell(tab, name, "move", future)
    :usual_move => {
      tab.click(cell(name, "move"))
      tab.press("delete")
    }
    :weekday => tab.click(in_row(name, css("td:nth-child({7 + chance.below(5)}) .toggle")))
    :dated_weekday => {
      toggle_at(tab, future, name, Weekday.all[chance.below(5)])
      go_to(tab, "2027-03-01")
    }
    :fewer_changes => {
      tab.click(cell(name, "name"))
      if is_marked(tab, name) { tab.click(css(".planned li:first-child button")) }
    }
    :paste => {
      tab.click(cell(name, "birthday"))
      tab.paste("Roster", "{past}\n{past}")
    }
    :last_day => set_last_day(tab, name, if chance.below(2) == 0 { "2033-06-03" } else { "" })
    :limits => fill_room(tab, 2, ["Twos", "{10 + chance.below(7) * 9}", "{chance.below(3)}"])
    :new_room => {
      tab.click("Add a room")
      fill_room(tab, 4, ["New", "{20 + chance.below(4) * 9}", "{chance.below(2)}", "1"])
    }
    :fewer_rooms => tab.click(css("[aria-label='Room {1 + chance.below(4)}'] button"))
  }
}

test "every kind of edit reports the overflow that a plain model finds, and no other"
    with test_tabs {
  set_time_limit(120s)
  var chance = random.new(each(0..12))
  tab = open_school(draw_school(edit chance))
  for kind in Edit.all {
    before = saved_roster(tab)
    kind.make(tab, edit chance)
    if tab.count(css("dialog")) > 0 { tab.click("Save") }
    said = messages(tab).first_where(it => it.contains("That overflows")) else ""
    expect said.cut_text("That overflows ").1
      == plain_warning(before, saved_roster(tab)).map(place => "{place}.")
  }
}

fn plain_first_change(before: Roster, after: Roster, until: Day) -> Text? {
  for day in today..until {
    if [0, 1, 2].any(room => plain_heads(before, room, day) != plain_heads(after, room, day)) {
      return in_words(Date.from_day_number(day))
    }
  }

  none
}

test "a chosen room or the waiting list asks just if it changes an earlier count or a plan"
    with test_tabs {
  set_time_limit(120s)
  var chance = random.new(each(0..8))
  tab = open_school(draw_school(edit chance))
  for turn in 0..10 {
    (name, day) = ("Child {turn % 5}", today + chance.below(400))
    (before, room) = (saved_roster(tab), fixtures.rooms[chance.below(3)].name)
    go_to(tab, "{Date.from_day_number(day)}")
    tab.click(in_row(name, css("td:nth-child(5)")))
    listed = planned(tab)
    if turn > 6 and before.children[turn % 5].is_enrolled {
      tab.click("Put back on the waiting list")
    } else if turn % 2 == 0 and tab.count(cell(name, "room-name")) > 0 {
      set_room(tab, name, room)
    } else {
      tab.paste("Roster", room)
    }

    question = tab.texts(css("dialog p")).last()
    if question is not none {
      expect saved_roster(tab) == before
      tab.click("Go ahead")
    }

    after = saved_roster(tab)
    var reasons = List<Text>()
    if after.children[turn % 5].planned != before.children[turn % 5].planned {
      reasons.push("That removes what's planned: {listed.join("; ")}.")
    }

    if plain_first_change(before, after, day) is some(first) {
      reasons.push("That also changes headcounts before the table's date, starting on {first}.")
    }

    expect question == if reasons.is_empty() { none } else { some(reasons.join(" ")) }
  }
}

test "the rooms' form names just the children that a plain model regroups" with test_tabs {
  set_time_limit(120s)
  var chance = random.new(each(0..6))
  drawn = draw_school(edit chance)
  var started = copy drawn
  for child in drawn.children[1..] { started.update(Child { ..child, start: today }) }
  tab = open_school(started)
  for kind in [Edit.limits, :new_room, :fewer_rooms] {
    before = saved_roster(tab)
    kind.make(tab, edit chance)
    named = tab.texts(css(".regrouped b"))
    tab.click("Save")
    after = saved_roster(tab)
    expect named
      == before.children
        .filter(
          child => child.is_enrolled
            and plain_room(child, today, before.rooms).map(room => before.rooms[room].id)
              != plain_room(child, today, after.rooms).map(room => after.rooms[room].id)
        )
        .map(child => child.name)
  }
}

// The lines of the week's file after its first, with the table in its usual order.
fn plain_week(roster: Roster, day: Day) -> List<Text> {
  week =
    List.filled_by(7, i => day + i).sorted_by(weekday_number).filter(it => weekday_number(it) <= 5)
  by_name = roster.children.filter(child => child.is_enrolled).sorted_by(child => child.name[..])
  var lines = List<Text>()
  for position, room in roster.rooms {
    var added = List<Text>()
    for child in by_name {
      marks = week.map(
        date => if plain_room(child, date) == position and plainly_comes(child, date) {
          "x"
        } else {
          ""
        }
      )
      line = "{room.name},{child.name},{marks.join(",")}"
      if plain_room(child, day) == position {
        lines.push(line)
      } else if marks.has("x") {
        added.push(line)
      }
    }

    heads = week.map(date => plain_heads(roster, position, date))
    ratio = room.children_per_teacher
    lines += added + [
      "{room.name},Heads,{heads.map(n => "{n}").join(",")}",
      "{room.name},Spare,{heads.map(n => "{room.capacity - n}").join(",")}",
      "{room.name},Teachers,{heads.map(n => "{(n + ratio - 1) / ratio}").join(",")}",
    ]
  }

  lines
}

test "the week's file agrees with a plain model, in the weeks when someone starts or moves"
    with test_tabs {
  set_time_limit(120s)
  var chance = random.new(each(0..4))
  roster = draw_school(edit chance)
  tab = open_school(roster)
  for child in roster.children {
    var move: Day = child.start
    while move < today + 1900 and plain_room(child, move) == plain_room(child, child.start) {
      move += 1
    }

    for change in [child.start, move] {
      day = max(today, change - chance.below(8))
      go_to(tab, "{Date.from_day_number(day)}")
      expect week_lines(tab)[1..] == plain_week(roster, day)
    }
  }
}

test "a child who's offered an opening is never refused" (
  children: [Drawn; 3],
  ahead: Ahead,
  weekday: Weekday,
) {
  (roster, day) = (crowded_school(children), today + ahead)
  forecast = Forecast(roster)
  for room in 0..3 {
    for child in roster.children {
      if not Opening { room, weekdays: [weekday] }.fits(child, roster, forecast, day) { continue }
      enrolled = try_enrolling(roster, child.id, day).child
      var visit: Day = enrolled.start
      while weekday_number(visit) != Int(weekday) + 1 { visit += 1 }
      expect plain_room(enrolled, visit) == room
    }
  }
}

test "the last days of the century are answered or refused, and never panic" {
  last = fixtures.day("2099-12-31")
  baby = Child { ..fixtures.waiting("Zed", "2099-09-30"), start: last }
  enrolled = try_enrolling(fixtures.school([baby]), 1, last)
  expect enrolled.clash is none
  expect try_holding_back(enrolled.after, 1, last) fails Refusal.out_of_range
  newborn = Child { ..baby, birthday: last }
  expect try_enrolling(fixtures.school([newborn]), 1, last) fails Refusal.out_of_range
}
