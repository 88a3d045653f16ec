import ./fixtures { day }
import ./forecast { Forecast }
import ./openings
import ./plan_lines

test "whenever it's opened, nothing overflows, and Nora first fits in eight weeks" {
  today = day("2027-01-08") + 53 * each(0..14)
  roster = school(today)
  forecast = Forecast(roster)
  expect roster.children.size == 62 and forecast.first_overflow(today) is none
  lines = roster.children.flat_map(child => plan_lines.to_come(child, today))
  expect lines is [:away(_), :change(change)] and change.comes

  nora = Child { ..roster.children[50], start: today }.schedule(roster.rooms)
  expect openings.first_lasting_start(forecast, nora) == calendar.monday_of(today) + 56
}
