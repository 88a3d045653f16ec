// An invented school. Its birthdays are counted back from the current week, so that it tells the
// same story whenever it's opened: Toddlers has no Tuesdays or Thursdays for another eight weeks.
import ./calendar { Day, EnteredDay, Weekday }
import ./child { Child }
import ./room { Room }
import ./roster { Roster }
import ./weekday_edits { Request }

const youngest_months = 3

const infants = Room {
  id: 1,
  name: "Infants",
  until_months: 18,
  capacity: 8,
  children_per_teacher: 4,
}

const toddlers = Room {
  id: 2,
  name: "Toddlers",
  until_months: 36,
  capacity: 12,
  children_per_teacher: 5,
}

const preschool = Room {
  id: 3,
  name: "Preschool",
  until_months: 48,
  capacity: 10,
  children_per_teacher: 8,
}

const pre_k = Room {
  id: 4,
  name: "Pre-K",
  until_months: 60,
  capacity: 12,
  children_per_teacher: 10,
}

// Each child's name, room, weeks left in that room, and weekdays.
const enrolled: List<(Text, Room, Int, Text)> = [
  ("Theo Marsh", infants, 4, "MTWTF"),
  ("Imani Okafor", infants, 13, "M-W-F"),
  ("Luca Ferrari", infants, 17, "MTWTF"),
  ("Wren Halloran", infants, 24, "MTWT-"),
  ("Mateo Ruiz", infants, 30, "M-W-F"),
  ("Suki Tanaka", infants, 37, "MTWTF"),
  ("Ezra Feldman", infants, 43, "-T-T-"),
  ("Nola Baptiste", infants, 52, "-T-T-"),
  ("Arjun Mehta", infants, 58, "MTWTF"),
  ("Clara Lindqvist", infants, 62, "MTWTF"),
  ("Maya Chen", toddlers, 3, "MTWTF"),
  ("Oscar Dunn", toddlers, 8, "-T-T-"),
  ("Zara Haddad", toddlers, 11, "MTWTF"),
  ("Finn Gallagher", toddlers, 16, "M-W-F"),
  ("Lucia Ortega", toddlers, 20, "MTWTF"),
  ("Kofi Mensah", toddlers, 26, "MTWTF"),
  ("Hazel Whitaker", toddlers, 29, "MTWTF"),
  ("Jonah Park", toddlers, 35, "MTWTF"),
  ("Anika Rao", toddlers, 41, "M-W-F"),
  ("Milo Novak", toddlers, 47, "MTW--"),
  ("Esme Laurent", toddlers, 54, "MTWTF"),
  ("Idris Bello", toddlers, 60, "-T-T-"),
  ("Poppy Sutton", toddlers, 66, "-T-T-"),
  ("Diego Salazar", toddlers, 71, "--WTF"),
  ("Talia Weiss", toddlers, 76, "MTWTF"),
  ("Ruby Nakamura", preschool, 2, "MTWT-"),
  ("Amir Farouk", preschool, 7, "MTWTF"),
  ("Willa Brennan", preschool, 10, "MTWTF"),
  ("Santiago Cruz", preschool, 15, "MTWTF"),
  ("Nia Thompson", preschool, 21, "MTWTF"),
  ("Felix Hartmann", preschool, 25, "-T-T-"),
  ("Leilani Kealoha", preschool, 28, "MTWTF"),
  ("Owen Pryce", preschool, 33, "MTWTF"),
  ("Priya Nair", preschool, 38, "M-W-F"),
  ("Gus Kowalski", preschool, 42, "MTWTF"),
  ("Ines Carvalho", preschool, 46, "M-W-F"),
  ("Caleb Freeman", preschool, 50, "-T-T-"),
  ("Ada Osei", pre_k, 2, "MTW--"),
  ("Henry Vogel", pre_k, 5, "-T-T-"),
  ("Camila Reyes", pre_k, 9, "MTWTF"),
  ("Jasper Quinn", pre_k, 14, "MTWTF"),
  ("Linh Tran", pre_k, 18, "MTWTF"),
  ("Eli Rosen", pre_k, 22, "M-W-F"),
  ("Freya Nilsen", pre_k, 24, "MTWTF"),
  ("Malik Johnson", pre_k, 27, "MTWTF"),
  ("Sofia Petrova", pre_k, 31, "MTWTF"),
  ("Rowan Ellis", pre_k, 36, "-T-T-"),
  ("Yara Mansour", pre_k, 40, "MTWTF"),
  ("Beau Thibodeaux", pre_k, 45, "MTWTF"),
  ("June Abernathy", pre_k, 49, "MTWTF"),
]

// As above, and then in how many weeks the family would like to start.
const waiting: List<(Text, Room, Int, Text, Int)> = [
  ("Nora Castillo", toddlers, 62, "-T-T-", 8),
  ("Sam Adeyemi", toddlers, 44, "MTWTF", 0),
  ("Ivy Donnelly", toddlers, 57, "M-W-F", 2),
  ("Hugo Lambert", toddlers, 33, "---TF", 4),
  ("Alma Vasquez", infants, 68, "MTWTF", 6),
  ("Kai Sorensen", infants, 49, "-T-T-", 0),
  ("Mina Darzi", infants, 60, "M-W-F", 4),
  ("Otis Greene", infants, 73, "MTWT-", 13),
  ("Bea Marchetti", preschool, 30, "M-W-F", 0),
  ("Tomas Silva", preschool, 44, "-T-T-", 8),
  ("Lena Fischer", pre_k, 34, "--WTF", 0),
  ("Noah Kimani", pre_k, 47, "----F", 0),
]

// A child's name, their other weekdays, in how many weeks those begin, and for how many they last.
const requests: List<(Text, Text, Int, Int?)> = [
  ("Luca Ferrari", "-----", 19, 6),
  ("Wren Halloran", "MTWTF", 6, none),
]

pub fn empty_school() -> Roster {
  Roster(youngest_months, [infants, toddlers, preschool, pre_k])
}

pub fn school(today: Day) -> Roster {
  monday = calendar.monday_of(today)
  var roster = empty_school()
  for (name, room, weeks_left, pattern) in enrolled {
    roster.add(with_request(invent(name, room, monday, weeks_left, pattern), monday))
  }

  for (name, room, weeks_left, pattern, weeks_to_start) in waiting {
    child = invent(name, room, monday, weeks_left, pattern)
    roster.add(Child { ..child, is_enrolled: false, start: monday + 7 * weeks_to_start })
  }

  roster
}

fn invent(name: Str, room: Room, monday: Day, weeks_left: Int, pattern: Str) -> Child {
  // The name's length stands in for chance, to vary the birthdays and the first days.
  outgrown = monday + 7 * weeks_left - name.size % 4
  birthday = calendar.plus_months(outgrown, -room.until_months)
  joined = calendar.plus_months(birthday, youngest_months + name.size % (room.until_months / 6))
  Child {
    name,
    birthday,
    weekdays: weekdays_in(pattern),
    is_enrolled: true,
    start: min(Weekday.monday.on_or_after(joined), monday),
  }
}

fn with_request(child: Child, monday: Day) -> Child {
  (_, pattern, weeks_ahead, weeks) =
    requests.first_where(it => it.0 == child.name) else return child
  from = monday + 7 * weeks_ahead
  through = weeks.map(count => EnteredDay(from + 7 * count - 1))
  weekday_edits.with_days(child, Request { weekdays: weekdays_in(pattern), from, through })
}

fn weekdays_in(pattern: Str) -> List<Weekday> {
  Weekday.all.filter(weekday => pattern[Int(weekday)] != '-')
}
