import ./fixtures { day }
import ./forecast { Forecast }
import ./openings { Opening }
import ./plan_lines

test "whenever it's opened, nothing overflows, and Nora first fits in eight weeks" {
  today = day("2027-01-08") + 53 * each(0..14)
  roster = school(today)
  forecast = Forecast(roster)
  expect roster.children.size == 62 and forecast.first_overflow(today) is none
  lines = roster.children.flat_map(child => plan_lines.to_come(child, today))
  expect lines is [:away(_), :change(change)] and change.comes

  nora = Child { ..roster.children[50], start: today }.schedule(roster.rooms)
  expect openings.first_lasting_start(forecast, nora) == calendar.monday_of(today) + 56
}

// README.md's example rests on this. The days fall on every weekday, through a leap year.
test "whenever it's opened, the Toddlers' Tuesdays and Thursdays open up for Nora alone" {
  today = day("2027-01-08") + 11 * each(0..100)
  (roster, opening) = (school(today), Opening { room: 1, weekdays: [:tuesday, :thursday] })
  (forecast, opens) = (Forecast(roster), calendar.monday_of(today) + 56)
  expect opening.first_free(forecast, today) == opens
  expect opening.next_full_day(forecast, opens) is none
  expect not roster.children.any(child => opening.fits(child, roster, forecast, today))
  fitting = roster.children.filter(child => opening.fits(child, roster, forecast, opens))
  expect fitting.map(child => child.name) == ["Nora Castillo"]
}
