// What the waiting list's heading says while an opening filters it.
import ./openings { Opening }
import ./outlook
import ./store
import ./words

pub view OpeningSummary(opening: Opening) {
  live waiting = store.roster.children.filter(child => not child.is_enrolled)
  live fitting = outlook.listed.count(child => not child.is_enrolled)
  live right_age = @waiting.count(child => opening.is_right_age(child, store.roster, outlook.day))

  <span class="about opening" role="status">
    <b>
      "{store.rooms[opening.room].name} on {words.weekdays(opening.weekdays)}: {how_long(opening)}"
    </b>
    <span>"{@waiting.size} waiting · {@right_age} the right age · {@fitting} whose days fit"</span>
  </span>
  if opening.first_free(outlook.counts, outlook.day) is some(day) and day > outlook.day {
    <button class="primary small" on.click={outlook.go_to(day)}>
      "Opens up {words.date(day)}"
    </button>
  }
  <button class="small" on.click={outlook.clear_opening()}>"Show everyone"</button>
}

fn how_long(opening: Opening) -> Text {
  full = opening.next_full_day(outlook.counts, outlook.day) else return "stays free"
  if full < outlook.day + 7 {
    "full on {words.short_date(full)}"
  } else {
    "free before {words.date(full)}"
  }
}
