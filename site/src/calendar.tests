import ./fixtures { day, days }

test "weekdays agree with the standard calendar" (entered: EnteredDay) {
  expect weekday_of(entered) == Weekday.all.get(date_of(entered).weekday() - 1)
  expect date_of(monday_of(entered)) == date_of(entered).monday()
}

test "only this century's dates can be entered" {
  expect entered_day(date_of(day("2000-01-01") - 1)) is none
  expect entered_day(date_of(day("2099-12-31") + 1)) is none
}

expect plus_months(day("2027-01-31"), 1) == day("2027-02-28")
expect september_first_on_or_after(day("2027-09-01")) == day("2027-09-01")
expect september_first_on_or_after(day("2027-09-02")) == day("2028-09-01")
expect september_first_on_or_after(day("2027-01-31")) == day("2027-09-01")
expect toggled(days("-T-T-"), :monday) == days("MT-T-")
expect toggled(days("-T-T-"), :thursday) == days("-T---")
