// What the director can do to a child. A change that's refused says why, and changes nothing.
//
// An edit finds its child with `Roster.newest`, since another tab may have replaced them while it
// waited. Only a weekday, a hold and an enrollment go by the id alone, as each acts at once.
import locale
import extra/data_table/grid
import widgets/dialog
import ./calendar { Day, Weekday }
import ./changes
import ./child { Child }
import ./clock
import ./effects
import ./outlook
import ./plan_lines { PlanLine }
import ./refusal { Refusal }
import ./room { Room }
import ./roster { Roster }
import ./row_edits { RowEdit }
import ./rows { Row }
import ./saving { Outcome, Proposal, explain }
import ./store
import ./trials
import ./weekday_edits
import ./words

data EditedChild { before: Child, after: Child, moves_down: Bool }

pub action edit_rows(edits: List<grid.Edit<Row>>, pasted: List<Text>) {
  overlap if running

  day = outlook.day
  await saving.save_or_ask(day, roster => {
    var edited = List<EditedChild>()
    for it in edits {
      edited.push(
        edit_row(edit roster, RowEdit { before: it.before, after: it.after, pasted }, day)
      )
    }

    Proposal {
      question: younger_room_question(edited),
      outcome: Outcome {
        news: weekday_news(edited, day),
        caution: birthday_caution(edited, roster.rooms, day),
      },
    }
  })
}

fn edit_row(edit roster: Roster, cells: RowEdit, day: Day) -> EditedChild {
  before = roster.newest(cells.before.identity())
  after = cells.applied_to(before, roster.rooms, clock.today, day)
  roster.update(after)
  EditedChild { before, after, moves_down: cells.moves_down(before, roster.rooms, day) }
}

fn younger_room_question(edited: [EditedChild]) -> Text? {
  names = edited.filter(it => it.moves_down).map(it => it.before.name)
  if names.is_empty() { none } else { "Move {locale.list(names)} to a younger room?" }
}

fn weekday_news(edited: [EditedChild], day: Day) -> Text? {
  words.dated_edits(
    edited.flat_map(it => effects.dated_edits(it.before, it.after, clock.today, day))
  )
}

fn birthday_caution(edited: [EditedChild], rooms: [Room], day: Day) -> Text? {
  names = edited
    .filter(
      it => [clock.today, day].any(date => effects.ages_out(it.before, it.after, rooms, date))
    )
    .map(it => it.after.name)
  if names.is_empty() { return none }
  cause = if names.size == 1 { "That birthday sends" } else { "Those birthdays send" }
  "{cause} {locale.list(names)} to “Moved on”. Undo takes it back."
}

pub fn toggle_weekday(id: Int, weekday: Weekday) {
  (today, day) = (clock.today, outlook.day)
  saving.save(roster => {
    child = roster.child(id) else fail Refusal.child_gone
    toggled = weekday_edits.toggled(child, today, day, weekday)
    roster.update(toggled)
    Outcome { news: words.dated_edits(effects.dated_edits(child, toggled, today, day)) }
  }) catch reason {
    explain(reason)
  }
}

pub fn remove_changes(chosen: Child, line: PlanLine) {
  saving.save(roster => {
    roster.update(plan_lines.without(roster.newest(chosen.identity()), line))
    Outcome {}
  }) catch reason {
    explain(reason)
  }
}

pub fn hold_back(id: Int) {
  if store.roster.child(id)?.is_enrolled != true { return }
  saving.save_trial(
    roster => trials.try_holding_back(roster, id, outlook.day),
    words.hold,
  ) catch reason {
    explain(reason)
  }
}

pub fn enroll(id: Int) {
  if store.roster.child(id)?.is_enrolled != false { return }
  saving.save_trial(
    roster => trials.try_enrolling(roster, id, outlook.day),
    words.enrollment,
  ) catch reason {
    return explain(reason)
  }

  outlook.clear_opening()
}

// One button enrolls and then holds back, so the second half of a double click mustn't count.
pub fn take_next_step(child: Child, click: PointerEvent) {
  if click.click_count > 1 { return }
  if child.is_enrolled { hold_back(child.id) } else { enroll(child.id) }
}

pub action return_to_waiting(chosen: Child) {
  skip if running

  await saving.save_or_ask(outlook.day, roster => {
    child = roster.newest(chosen.identity())
    waiting = changes.back_to_waiting(child, clock.today)
    roster.update(waiting)
    Proposal {
      question: "Put {child.name} back on the waiting list?",
      dropped: plan_lines.to_come(child, clock.today),
      outcome: Outcome { caution: start_caution(child, waiting) },
    }
  })
}

fn start_caution(child: Child, waiting: Child) -> Text? {
  asked = try child.asked_start
  if asked == waiting.start { return none }
  "{child.name} keeps this start, since {words.date(asked)} no longer fits their birthday or last day."
}

pub fn set_last_day(chosen: Child, last_day: Day?) {
  saving.save(roster => {
    roster.update(changes.with_last_day(roster.newest(chosen.identity()), last_day))
    Outcome {}
  }) catch reason {
    explain(reason)
  }
}

pub action remove(chosen: Child) {
  skip if running

  is_confirmed = await dialog.confirm(
    "Remove {chosen.name}?",
    detail: "If they're leaving on a later date, give them a last day instead.",
    accept: "Remove",
    is_destructive: true,
  )
  if not is_confirmed { return }
  saving.save(roster => {
    roster.remove(roster.newest(chosen.identity()).id)
    Outcome {}
  }) catch reason {
    explain(reason)
  }
}
