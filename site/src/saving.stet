// How an edit is saved and reported. Each of these makes its change on the newest roster, as one
// step for Undo, and tells her of any overflow. If the change is refused, nothing is saved.
//
// A new edit uses `save`, unless:
// - it may change what's before the table's date, or drop planned changes. Use `save_or_ask`.
// - she was told beforehand whether there's a place, by a Trial. Use `save_trial`.
import widgets/dialog
import widgets/toasts
import ./calendar { Day }
import ./clock
import ./effects
import ./forecast { Load }
import ./outlook
import ./plan_lines { PlanLine }
import ./refusal { Refusal }
import ./roster { Roster }
import ./store
import ./trials { Trial }
import ./words

// What she's told once an edit has been saved. `news` shares a message with any overflow, and
// `caution` is a warning of its own.
pub data Outcome { news: Text? = none, caution: Text? = none }

pub fn save<E>(make_change: fn(edit Roster) -> Outcome fails E | Refusal) fails E | Refusal {
  (outcome, overflow) = store.change(clock.today, roster => make_change(edit roster))
  if overflow is some(load) {
    warn(outcome.news, load)
  } else if outcome.news is some(news) {
    toasts.show(news)
  }

  if outcome.caution is some(caution) { toasts.show(caution, kind: :warning, duration: 10s) }
}

// An edit that may need a yes. Without a `question` it never does. `dropped` has the planned
// changes that she must agree to lose.
pub data Proposal { question: Text?, dropped: List<PlanLine> = [], outcome: Outcome }

data MustAsk { question: Text, detail: Text }

// Asks the proposal's question if it would change a headcount before `table_day`, or drop planned
// changes. After a yes the change is made again, on the newest roster, and she's asked again if
// that gives another day or other changes. No form is open to show a refusal, so this explains it.
pub fn save_or_ask(table_day: Day, make_change: fn(edit Roster) -> Proposal fails Refusal) {
  var agreed: Text? = none
  loop {
    save(roster => {
      before = copy roster
      proposal = make_change(edit roster)
      question = proposal.question else return proposal.outcome
      first_change = effects.first_changed_count(before, roster, clock.today, table_day)
      detail = words.side_effects(proposal.dropped, first_change)
      if detail != "" and detail != agreed { fail MustAsk { question, detail } }
      proposal.outcome
    }) catch failure {
      match failure {
        Refusal(reason) => explain(reason)
        MustAsk(it) => if await dialog.confirm(it.question, detail: it.detail, accept: "Go ahead") {
          agreed = it.detail
          continue
        }
      }
    }

    return
  }
}

// `describe` says what was done. She's then told of the trial's overflow, or that there's room.
pub fn save_trial(
  try_change: fn(Roster) -> Trial fails Refusal,
  describe: fn(Trial) -> Text fails Refusal,
) fails Refusal {
  trial = store.carry_out(roster => try_change(roster))
  news = describe(trial)
  load = trial.clash else return toasts.show("{news} There's room for that.", kind: :success)
  warn(news, load)
}

pub fn explain(reason: Refusal) { toasts.show(words.refusal(reason), kind: :error) }

// An overflow is the director's to allow, so it's reported and not refused.
action warn(news: Text?, load: Load) {
  overlap if running

  preface = news.map(text => "{text} ") else ""
  warning = "{preface}That overflows {words.room_on_day(store.rooms, load)}."
  if await toasts.show_with_button(warning, "Show that day", kind: :warning) {
    outlook.go_to(load.day)
  }
}
