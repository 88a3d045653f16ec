// What the director can do to a child. A change that's refused says why, and changes nothing.
//
// An edit finds its child with `Roster.newest`, since another tab may have replaced them while it
// waited. Only a weekday, a hold and an enrollment go by the id alone, as they act at once on a
// row.
import locale
import extra/data_table/grid
import widgets/dialog
import widgets/toasts
import ./calendar { Day, Weekday }
import ./changes
import ./child { Child }
import ./clock
import ./effects
import ./forecast { Load }
import ./outlook
import ./plan_lines { Line }
import ./refusal { Refusal }
import ./roster { Roster }
import ./row_edits { RowEdit }
import ./rows { Row }
import ./store
import ./trials
import ./weekday_edits
import ./words

pub fn explain(reason: Refusal) { toasts.show(words.refusal(reason), kind: :error) }

fn caution(text: Str) { toasts.show(text, kind: :warning, duration: 10s) }

// Saves an edit, and reports the first overflow that it adds.
pub fn save<E>(make_change: fn(edit Roster) fails E | Refusal) fails E | Refusal {
  save_and_tell(roster => {
    make_change(edit roster)
    none
  })
}

// `make_change` returns any news of what it did, which shares a message with its overflow.
pub fn save_and_tell<E>(make_change: fn(edit Roster) -> Text? fails E | Refusal) fails E | Refusal {
  var news: Text? = none
  if store.change(clock.today, roster => news = make_change(edit roster)) is some(load) {
    warn(news.map(text => "{text} ") else "", load)
  } else if news is some(text) {
    toasts.show(text)
  }
}

fn save_child(chosen: Child, changed: fn(Child) -> Child fails Refusal) {
  save(it => it.update(changed(it.newest(chosen.identity())))) catch reason { explain(reason) }
}

// `dropped` has the planned changes that she must agree to lose.
data Outcome { question: Text? = none, dropped: List<Line> = [], news: Text? = none }

data MustAsk { question: Text, detail: Text }

// `make_change` gives the question to ask if it would change a headcount before `table_day`, or
// drop planned changes. After a yes it's made again, on the newest roster, and she's asked again if
// that gives another day or other changes. Returns whether the change was saved.
fn save_or_ask(table_day: Day, make_change: fn(edit Roster) -> Outcome fails Refusal) -> Bool {
  var agreed: Text? = none
  loop {
    save_and_tell(roster => {
      before = copy roster
      outcome = make_change(edit roster)
      question = outcome.question else return outcome.news
      first_change = effects.first_changed_count(before, roster, clock.today, table_day)
      detail = words.side_effects(outcome.dropped, first_change)
      if detail != "" and detail != agreed { fail MustAsk { question, detail } }
      outcome.news
    }) catch failure {
      match failure {
        Refusal(reason) => explain(reason)
        MustAsk(it) => if await dialog.confirm(it.question, detail: it.detail, accept: "Go ahead") {
          agreed = it.detail
          continue
        }
      }

      return false
    }

    return true
  }
}

pub action edit_rows(edits: List<grid.Edit<Row>>, pasted: List<Text>) {
  overlap if running

  day = outlook.day
  var aged_out = List<Text>()
  is_saved = await save_or_ask(day, roster => {
    aged_out.clear()
    var moved_down = List<Text>(), dated = List<effects.DatedEdit>()
    for change in edits {
      cells = RowEdit { before: change.before, after: change.after, pasted }
      child = roster.newest(cells.before.identity())
      if cells.moves_down(child, roster.rooms, day) { moved_down.push(child.name) }

      edited = cells.applied_to(child, roster.rooms, clock.today, day)
      if [clock.today, day].any(date => effects.ages_out(child, edited, roster.rooms, date)) {
        aged_out.push(edited.name)
      }

      dated += effects.dated_edits(child, edited, clock.today, day)
      roster.update(edited)
    }

    news = words.dated_edits(dated)
    if moved_down.is_empty() { return Outcome { news } }
    Outcome { news, question: "Move {locale.list(moved_down)} to a younger room?" }
  })

  if not is_saved or aged_out.is_empty() { return }
  cause = if aged_out.size == 1 { "That birthday sends" } else { "Those birthdays send" }
  caution("{cause} {locale.list(aged_out)} to “Moved on”. Undo takes it back.")
}

pub fn toggle_weekday(id: Int, weekday: Weekday) {
  (today, day) = (clock.today, outlook.day)
  save_and_tell(roster => {
    child = roster.child(id) else fail Refusal.child_gone
    toggled = weekday_edits.toggled(child, today, day, weekday)
    roster.update(toggled)
    words.dated_edits(effects.dated_edits(child, toggled, today, day))
  }) catch reason {
    explain(reason)
  }
}

pub fn remove_changes(chosen: Child, line: Line) {
  save_child(chosen, child => plan_lines.without(child, line))
}

pub fn hold_back(id: Int) {
  if store.roster.child(id)?.is_enrolled != true { return }
  trial = store.carry_out(roster => trials.try_holding_back(roster, id, outlook.day)) catch reason {
    return explain(reason)
  }

  room = store.rooms[trial.stay.room].name
  report("{trial.child.name} stays in {room} {words.through(trial.stay)}.", trial.clash)
}

pub fn enroll(id: Int) {
  if store.roster.child(id)?.is_enrolled != false { return }
  trial = store.carry_out(roster => trials.try_enrolling(roster, id, outlook.day)) catch reason {
    return explain(reason)
  }

  outlook.clear_opening()
  room = store.rooms[trial.stay.room].name
  report("{trial.child.name} starts in {room} on {words.date(trial.stay.from)}.", trial.clash)
}

// One button enrolls and then holds back, so the second half of a double click mustn't count.
pub fn take_next_step(child: Child, click: PointerEvent) {
  if click.click_count > 1 { return }
  if child.is_enrolled { hold_back(child.id) } else { enroll(child.id) }
}

pub fn report(done: Str, clash: Load?) {
  load = clash else return toasts.show("{done} There's room for that.", kind: :success)
  warn("{done} ", load)
}

// An overflow is the director's to allow, so it's reported and not refused.
action warn(preface: Text, load: Load) {
  overlap if running

  warning = "{preface}That overflows {words.room_on_day(store.rooms, load)}."
  if await toasts.show_with_button(warning, "Show that day", kind: :warning) {
    outlook.go_to(load.day)
  }
}

pub action return_to_waiting(chosen: Child) {
  skip if running

  var notice: Text? = none
  is_saved = await save_or_ask(outlook.day, roster => {
    child = roster.newest(chosen.identity())
    waiting = changes.back_to_waiting(child, clock.today)
    roster.update(waiting)
    notice = if child.asked_start is some(asked) and asked != waiting.start {
      "{child.name} keeps this start, since {words.date(asked)} no longer fits their birthday or last day."
    } else {
      none
    }

    Outcome {
      question: "Put {child.name} back on the waiting list?",
      dropped: plan_lines.to_come(child, clock.today),
    }
  })

  if is_saved and notice is some(text) { caution(text) }
}

pub fn set_last_day(chosen: Child, last_day: Day?) {
  save_child(chosen, child => changes.with_last_day(child, last_day))
}

pub action remove(child: Child) {
  skip if running

  detail = "If they're leaving on a later date, give them a last day instead."
  if await dialog.confirm(
    "Remove {child.name}?",
    detail: detail,
    accept: "Remove",
    is_destructive: true,
  ) {
    save(roster => roster.remove(roster.newest(child.identity()).id)) catch reason {
      explain(reason)
    }
  }
}
