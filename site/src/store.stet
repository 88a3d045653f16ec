// The roster, which is saved in the browser. Every change to it goes through this file, which an
// edit reaches by way of saving.stet.
import storage
import extra/undo { History }
import ./calendar { Day }
import ./clock
import ./effects
import ./forecast { Load }
import ./refusal { Refusal }
import ./roster { Roster }
import ./sample
import ./trials { Trial }
import ./warnings

const saved_key = "roster"

var history = History<Roster>.new(max_steps: 200)

// Undo would erase another tab's work, so that tab's changes end it.
live saved =
  storage.slot(saved_key, sample.school(clock.today), on.outside_change: @history.clear())

// The slot shows a replacement even if it couldn't be saved, but the warning says it's the sample.
pub live roster = if @is_unreadable { sample.school(clock.today) } else { @saved.value }
pub live rooms = @roster.rooms
pub live is_sample = @saved.found is none
pub live is_unreadable = @saved.is_unreadable
pub live has_save_failed = @saved.has_failed
pub live can_undo = @history.can_undo()
pub live can_redo = @history.can_redo()

// Only `replace` may save over a roster that can't be read, so every other change begins here.
fn read_newest() {
  @saved.read_again()
  if @is_unreadable { fail Refusal.unreadable_roster }
}

// Makes a change as one step for Undo. If it fails, none of it is kept. Returns the result
// of `make_change`, and the first overflow that it adds.
pub fn change<T, E>(today: Day, make_change: fn(edit Roster) -> T fails E | Refusal) -> (T, Load?)
    fails E | Refusal {
  claim if succeeds {
    any save(was, now) returned _ { warnings.is_first_overflow(was, now, today, result.1) }
  }

  read_newest()
  before = @roster
  var changed = copy before
  outcome = make_change(edit changed)
  save(before, changed)
  (outcome, effects.new_overflow(before, changed, today))
}

// The trial is made on the newest roster, so its warning is about the one that's saved.
pub fn carry_out<E>(try_change: fn(Roster) -> Trial fails E | Refusal) -> Trial fails E | Refusal {
  claim if succeeds {
    any save(was, now) returned _ { warnings.is_true_warning(was, now, result.clash) }
  }

  read_newest()
  trial = try_change(@roster)
  save(trial.before, trial.after)
  trial
}

fn save(before: Roster, after: Roster) {
  if after == before { return }
  @history.record(before)
  @saved.set(after)
}

// The sample only stood in for an unreadable roster, so Undo has nothing to go back to.
pub fn replace(replacement: fn(Roster) -> Roster) {
  @saved.read_again()
  next = @roster.replaced_by(replacement(@roster))
  if @is_unreadable { @saved.set(next) } else { save(@roster, next) }
}

pub fn saved_text() -> Text? { Storage.get(:local, saved_key) }

pub fn undo() {
  read_newest() catch :unreadable_roster { return }
  var earlier = copy @roster
  if @history.undo(edit earlier) { @saved.set(@roster.restored_to(earlier)) }
}

pub fn redo() {
  read_newest() catch :unreadable_roster { return }
  var later = copy @roster
  if @history.redo(edit later) { @saved.set(@roster.restored_to(later)) }
}
