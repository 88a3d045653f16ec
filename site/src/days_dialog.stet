// The form that changes an enrolled child's weekdays from a date. It says whether there's a place
// while it's being filled in.
import time { Date }
import widgets/dialog
import ./calendar { Day, Weekday, date_of }
import ./changes
import ./child { Child }
import ./clock
import ./outlook
import ./plan_lines
import ./refusal { Refusal }
import ./roster { Roster }
import ./saving
import ./store
import ./trials { Trial }
import ./weekday_choices { WeekdayChoices }
import ./weekday_edits { Request }
import ./words

// What the form says of a request that it would accept.
data Advice { overflow: Text?, replaced: List<Text> }

type Answer = accepted(Advice) | refused(Refusal)

pub view DaysDialog(child: Child, on.close) {
  var weekdays = child.weekdays_at(outlook.day)
  var from: Date? = date_of(outlook.day)
  var through: Date? = none
  var problem: Refusal? = none

  fn request() -> Request {
    first = @from else fail Refusal.no_from
    Request {
      weekdays: @weekdays,
      from: changes.entered(first.day_number()),
      through: @through.map(last => changes.entered(last.day_number())),
    }
  }

  fn try_on(roster: Roster) -> Trial {
    trials.try_changing_days(roster, roster.newest(child.identity()).id, request(), clock.today)
  }

  live answer: Answer = Answer.accepted(advice_for(try_on(store.roster))) catch reason {
    :refused(reason)
  }

  fn fits_from() -> Day? {
    trials.first_fitting_monday(store.roster, child.id, request(), clock.today) catch _ { none }
  }

  // The button goes with the warning, so the focus needs somewhere else to be.
  fn take_offer(monday: Day) {
    @from = date_of(monday)
    @problem = none
    Window.focus("days-from")
  }

  // The newest roster may not be the one that she was advised on.
  fn try_as_advised(roster: Roster, shown: Answer) -> Trial {
    trial = try_on(roster)
    if shown != :accepted(advice_for(trial)) { fail Refusal.advice_changed }
    trial
  }

  fn save() {
    shown = copy @answer
    saving.save_trial(
      roster => try_as_advised(roster, shown),
      trial => words.request(trial.child.name, request()),
    )
    on.close()
  }

  <dialog.Dialog class="days" aria-label="Change {child.name}'s days" on.close={on.close()}>
    <form on.submit={save() catch reason { @problem = reason }} on.input={@problem = none}>
      <h2>"Change {child.name}'s days"</h2>
      <WeekdayChoices weekdays={edit @weekdays}/>
      <div class="pair">
        <label>
          "From" <input id="days-from" type="date" max="2099-12-31" value={edit @from}/>
        </label>
        <label>"Through" <input type="date" max="2099-12-31" value={edit @through}/></label>
      </div>
      <small class="muted">
        "Leave “Through” blank if it's for good. Tick no days for a time away."
      </small>
      <div class="stack days-advice" role="status">
        match @answer {
          :refused(reason) => <p class="alert danger">{words.refusal(reason)}</p>
          :accepted(advice) => {
            if advice.overflow is some(place) {
              <p class="alert warning">"That would overflow {place}."</p>
              if fits_from() is some(monday) {
                <button type="button" class="link" on.click={take_offer(monday)}>
                  "Fits from {words.date(monday)}"
                </button>
              }
            } else {
              <p class="alert success">"There's a place in every room on the way."</p>
            }
            if not advice.replaced.is_empty() {
              <p>"This replaces what's planned: {advice.replaced.join("; ")}."</p>
            }
          }
        }
      </div>
      if @problem is some(reason) and @answer != :refused(reason) {
        <p class="alert danger" role="alert">{words.refusal(reason)}</p>
      }
      <footer>
        <button type="button" on.click={on.close()}>"Cancel"</button>
        <button class="primary">"Save"</button>
      </footer>
    </form>
  </dialog.Dialog>
}

fn advice_for(trial: Trial) -> Advice {
  was = trial.before.child(trial.child.id)
    else panic("a trial is about one of the roster's children")
  Advice {
    overflow: trial.clash.map(load => words.room_on_day(trial.after.rooms, load)),
    replaced: plan_lines.replaced(was, trial.child).map(words.planned),
  }
}
