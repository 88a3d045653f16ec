// Why the page refuses a change. words.stet has what she's told of each.
import ./calendar { Day }

pub type Refusal =
  | no_such_room
  | out_of_range
  | starts_before_birth
  | ends_before_start
  | no_from
  | before_today
  | through_before_from
  | has_left
  | in_another_room
  | child_gone
  | not_enrolled
  | not_waiting
  | no_weekdays
  | advice_changed
  | plan_changed
  | unreadable_roster
  | before_arrival(arrival: Day)
  | after_last_day(last_day: Day)
  | set_by_last_day(last_day: Day)
