// The bar under the table. For the child that the cursor is on, it shows the rooms ahead, and what
// holding them back or enrolling them would do.
import icons { Icon }
import time { Date }
import widgets/menus
import ./actions
import ./calendar { Day }
import ./child { Child }
import ./child_cells { RoomName }
import ./clock
import ./commands
import ./folds
import ./icon_button { IconButton }
import ./openings
import ./outlook
import ./plan_lines
import ./refusal { Refusal }
import ./saving
import ./sheet
import ./store
import ./trials { Trial }
import ./words

type Advice = possible(Trial) | refused(Refusal)

pub view ChildBar() {
  <footer class="child-bar" tabindex="-1">
    if sheet.current_row is some(row) and store.roster.child(row.id) is some(child) {
      <div><Path child={child}/></div>
      <PlannedChanges child={child} key={child.id}/>
      <div>
        <NextStep child={child}/>
        <div class="tools"><OtherChanges child={child} key={child.id}/></div>
      </div>
    } else {
      <p><b>"Roll the date forward"</b>" to see which weekdays open up."</p>
      <p>
        <b>"Select a weekday"</b>
        " in a room's heading to see who could take it, or "
        <b>"select a child"</b>
        " to edit, hold back or enroll."
      </p>
    }
  </footer>
}

view Path(child: Child) {
  <strong>{child.name}</strong>
  <ol class="path">
    for stay in child.schedule(store.rooms).stays_from(outlook.day) {
      <li><RoomName room={stay.room}/>" {words.through(stay)}"</li>
    }
  </ol>
}

view PlannedChanges(child: Child) {
  lines = plan_lines.to_come(child, clock.today)

  if lines.is_empty() { return }

  <ul class="planned" aria-label="Planned changes">
    for line in lines key line.from() {
      <li>
        {words.planned(line)}
        // The next line takes this one's place, so the second half of a double click mustn't count.
        <button
          class="ghost icon small"
          aria-label="Remove: {words.planned(line)}"
          data-tip="Remove this change"
          on.click={if event.click_count <= 1 { actions.remove_changes(child, line) }}
        >
          <Icon name={icons.x}/>
        </button>
      </li>
    }
  </ul>
}

fn advice_for(child: Child) -> Advice {
  {
    if child.is_enrolled {
      return :possible(trials.try_holding_back(store.roster, child.id, outlook.day))
    }

    Advice.possible(trials.try_enrolling(store.roster, child.id, outlook.day))
  } catch reason {
    :refused(reason)
  }
}

// By then the child may not fit the selected opening, which would hide their row.
fn follow(child: Child, day: Day) {
  outlook.go_to(day)
  if outlook.opening is not none { folds.show_child(child.id) }
}

view NextStep(child: Child) {
  match advice_for(child) {
    :refused(reason) => <span class="advice muted">{words.refusal(reason)}</span>
    :possible(trial) => {
      <button class="primary small" on.click={actions.take_next_step(child, event)}>
        if child.is_enrolled {
          "Hold back a month"
        } else {
          "Enroll from {words.date(trial.child.start)}"
        }
      </button>
      if trial.clash is some(load) {
        <span class="advice is-over">
          <Icon name={icons.triangle_alert}/>
          if child.is_enrolled { "A further month" } else { "That" }
          " would overflow {words.room_on_day(store.rooms, load)}."
        </span>
      } else {
        <span class="advice is-open">
          <Icon name={icons.circle_check}/>
          if child.is_enrolled {
            "There's a place for a further month."
          } else {
            "There's a place in every room on the way."
          }
        </span>
      }
      if trial.later_start(outlook.counts) is some(day) {
        <button class="link" on.click={follow(child, day)}>"Fits from {words.date(day)}"</button>
      }
    }
  }
}

view OtherChanges(child: Child) {
  if child.is_enrolled {
    <button class="ghost small" on.click={commands.open(:days(child))}>"Change days…"</button>
  }
  <menus.Popover class="ghost small other-changes" popup_label="When {child.name} leaves">
    view label() {
      if child.last_day is some(day) { "Last day {words.date(day)}" } else { "Last day…" }
    }
    <LastDayForm child={child}/>
  </menus.Popover>
  if child.is_enrolled {
    <IconButton
      label="Put back on the waiting list"
      icon={icons.hourglass}
      class="small"
      on.click={actions.return_to_waiting(child)}
    />
  }
  <IconButton
    label="Remove from the roster"
    icon={icons.trash_2}
    class="small"
    on.click={actions.remove(child)}
  />
}

view LastDayForm(child: Child) {
  var opened_for = child
  var date: Date? = child.last_day.map(day => calendar.date_of(day))

  // If another tab takes the child away, this form goes with the rest of their bar.
  task tell_if_the_child_goes {
    leaving =
      on_exit(() => if store.roster.child(@opened_for.id) is none { saving.explain(:child_gone) })
    await until false
  }

  fn save() {
    actions.set_last_day(@opened_for, @date?.day_number())
    menus.close_popover()
  }

  <form on.submit={save()}>
    <label>"Last day" <input type="date" value={edit @date}/></label>
    <small class="muted">
      "Leave this blank if they'll stay until they outgrow the oldest room."
    </small>
    <footer><button class="primary">"Save"</button></footer>
  </form>
}
