// The form for a new child. It answers the parent's question while it's being filled in.
import time { Date }
import widgets/dialog
import ./calendar { Weekday }
import ./changes
import ./child { Child }
import ./clock
import ./openings
import ./outlook
import ./refusal { Refusal }
import ./saving { Outcome }
import ./store
import ./trials
import ./weekday_choices { WeekdayChoices }
import ./words

pub view AddDialog(on.close, on.add: Int) {
  var name = ""
  var birthday: Date? = none
  var start: Date? = calendar.date_of(outlook.day)
  var weekdays: List<Weekday> = []
  var problem: Text? = none

  fn add() {
    (some(born), some(starts)) = (@birthday, @start) else return
    if @name.is_blank() or @weekdays.is_empty() {
      @problem = "Give the child's name, and choose at least one weekday."
      return
    }

    child = new_child(@name.trim(), born, starts, @weekdays)
    var id = 0
    saving.save(roster => {
      id = roster.add(child)
      Outcome {}
    })

    on.add(id)
  }

  <dialog.Dialog class="add" aria-label="New child" on.close={on.close()}>
    <form
      on.submit={add() catch reason { @problem = words.refusal(reason) }}
      on.input={@problem = none}
    >
      <h2>"New child"</h2>
      <label>"Name" <input required value={edit @name}/></label>
      <div class="pair">
        <label>"Birthday or due date" <input type="date" required value={edit @birthday}/></label>
        <label>"Wants to start" <input type="date" required value={edit @start}/></label>
      </div>
      <WeekdayChoices weekdays={edit @weekdays}/>
      <p class="alert answer" class.danger={@problem is not none} role="status">
        {@problem else answer(@birthday, @start, @weekdays)}
      </p>
      <footer>
        <button type="button" on.click={on.close()}>"Cancel"</button>
        <button class="primary">"Add to the waiting list"</button>
      </footer>
    </form>
  </dialog.Dialog>
}

fn new_child(name: Str, born: Date, starts: Date, weekdays: [Weekday]) -> Child {
  (birthday, start) = (changes.entered(born.day_number()), changes.entered(starts.day_number()))
  if start < birthday { fail Refusal.starts_before_birth }
  Child { name, birthday, start, weekdays, is_enrolled: false }
}

fn answer(birthday: Date?, start: Date?, weekdays: [Weekday]) -> Text {
  if birthday is some(born) and start is some(starts) and not weekdays.is_empty() {
    return availability(new_child("Anyone", born, starts, weekdays)) catch reason {
      words.refusal(reason)
    }
  }

  "Give a birthday and some weekdays to see whether there's a place."
}

fn availability(child: Child) -> Text {
  var with_child = copy store.roster
  id = with_child.add(child)
  trial = trials.try_enrolling(with_child, id, clock.today)
  room = store.rooms[trial.stay.room].name
  clash = trial.clash
    else return "There's a place in {room} from {words.date(trial.stay.from)}, and in every room after it."

  problem = "That would overflow {words.room_on_day(store.rooms, clash)}."
  later = trial.later_start(outlook.counts) else return problem
  "{problem} There's a lasting place from {words.date(later)}."
}
