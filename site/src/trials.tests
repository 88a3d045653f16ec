import random
import test_tabs { css }
import time { Date }
import ./calendar { Weekday }
import ./fixtures
import ./openings { Opening }
import ./page_steps { cell, figures, go_to, open_school, saved_roster }
import ./plain_model {
  plain_clashes, plain_heads, plain_next_step, plain_room, plain_warning, today, weekday_number,
}
import ./random_schools { Ahead, Drawn, crowded_school, draw_school }

test "a hold or an enrollment is refused only if the model refuses it" (
  drawn: Drawn,
  ahead: Ahead,
) {
  (roster, day) = (crowded_school([drawn]), today + ahead)
  changed = {
    trial = if drawn.is_waiting {
      try_enrolling(roster, 1, day)
    } else {
      try_holding_back(roster, 1, day)
    }

    some(trial.child)
  } catch _ {
    none
  }

  expect changed == plain_next_step(roster.children[0], day)
}

// A page is slow to open, so this has forty fixed schools in place of hundreds of generated ones.
test "what the bar promises, saves and then counts agrees with a plain model" with test_tabs {
  set_time_limit(120s)
  var chance = random.new(each(0..40))
  before = draw_school(edit chance)
  day = today + chance.below(500)
  tab = open_school(before)
  go_to(tab, "{Date.from_day_number(day)}")
  tab.click(cell("Child 0", "name"))
  next_step = css(".child-bar button.primary.small")
  changed = plain_next_step(before.children[0], day) else {
    expect tab.count(next_step) == 0
    return
  }

  advice = tab.texts(css(".advice"))[0]
  tab.click(next_step)
  after = saved_roster(tab)
  expect after.children == [changed] + before.children[1..]
  if plain_warning(before, after) is some(place) {
    step = if before.children[0].is_enrolled { "A further month" } else { "That" }
    expect advice == "{step} would overflow {place}."
    expect tab.has_text(css(".toast"), "That overflows {place}.")
  } else {
    expect advice.starts_with("There's a place")
    expect tab.has_text(css(".toast"), "There's room for that.")
  }

  week = List.filled_by(7, i => day + i).sorted_by(weekday_number)
  for room in 0..3 {
    expect figures(tab, room, "heads")
      == week[..5].map(date => "{plain_heads(after, room, date)}").join(", ")
  }
}

test "the form's refusals, warning and offer agree with a plain model" (
  children: [Drawn; 4],
  days_off: List<Weekday>,
  ahead: Ahead,
  length: Ahead?,
) {
  roster = crowded_school(children.map(it => Drawn { ..it, is_waiting: false }))
  (child, from) = (roster.children[0], today + ahead)
  request = Request {
    weekdays: Weekday.all.filter(weekday => not days_off.has(weekday)),
    from,
    through: length.map(days => EnteredDay(from + days)),
  }

  if plain_room(child, max(from, child.start)) is none {
    expect try_changing_days(roster, 1, request, today) fails Refusal.has_left
    return
  }

  clashes = plain_clashes(roster, request)
  clash = try_changing_days(roster, 1, request, today).clash
  expect clash.map(load => (load.day, some(load.room)))
    == clashes.first().map(day => (day, plain_room(child, day)))
  if clash is none { return }
  expect first_fitting_monday(roster, 1, request, today)
    == List
      .filled_by(2500, i => from + i)
      .first_where(
        day => weekday_number(day) == 1
          and day <= (request.through else day)
          and plain_room(child, day) is not none
          and clashes.all(full => full < day)
      )
}

test "a child who's offered an opening is never refused" (
  children: [Drawn; 3],
  ahead: Ahead,
  weekday: Weekday,
) {
  (roster, day) = (crowded_school(children), today + ahead)
  forecast = Forecast(roster)
  for room in 0..3 {
    for child in roster.children {
      if not Opening { room, weekdays: [weekday] }.fits(child, roster, forecast, day) { continue }
      enrolled = try_enrolling(roster, child.id, day).child
      var visit: Day = enrolled.start
      while weekday_number(visit) != Int(weekday) + 1 { visit += 1 }
      expect plain_room(enrolled, visit) == room
    }
  }
}

test "the last days of the century are answered or refused, and never panic" {
  last = fixtures.day("2099-12-31")
  baby = Child { ..fixtures.waiting("Zed", "2099-09-30"), start: last }
  enrolled = try_enrolling(fixtures.school([baby]), 1, last)
  expect enrolled.clash is none
  expect try_holding_back(enrolled.after, 1, last) fails Refusal.out_of_range
  newborn = Child { ..baby, birthday: last }
  expect try_enrolling(fixtures.school([newborn]), 1, last) fails Refusal.out_of_range
}
