// A room, and the limits that the director sets for it.
import ./calendar { Day, Weekday }

pub type Name = Text where not it.is_blank(), "can't be blank"
pub type Months = Int where 0 <= it <= 216, "Enter an age from 0 to 216 months."
pub type Capacity = Int where 0 <= it <= 999, "Enter from 0 to 999 places."
pub type Ratio = Int where 1 <= it <= 999, "Enter from 1 to 999 children for each teacher."

pub data Room {
  key id: Int,
  name: Name,
  until_months: Months,
  capacity: Capacity,
  children_per_teacher: Ratio,
  // Whether a child who outgrows the room stays until the next school year.
  waits_for_september: Bool = false,
}

// The first day that a child is no longer in this room, unless the director chooses another.
pub fn Room.usual_move(self, birthday: Day) -> Day {
  spec of_age = calendar.plus_months(birthday, @until_months)
  claim if @waits_for_september {
    result == calendar.september_first_on_or_after(of_age)
  } else {
    of_age <= result < of_age + 7 and calendar.weekday_of(result) == :monday
  }

  outgrown = calendar.plus_months(birthday, @until_months)
  if @waits_for_september { return calendar.september_first_on_or_after(outgrown) }
  Weekday.monday.on_or_after(outgrown)
}

pub fn Room.teachers_for(self, heads: Size) -> Int {
  // No teacher has too many children, and one teacher fewer wouldn't do.
  claim (result - 1) * @children_per_teacher < heads <= result * @children_per_teacher

  heads.ceil_div(@children_per_teacher)
}
