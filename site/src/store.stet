// The roster, which is saved in the browser. Every change to it goes through this file.
import storage
import extra/undo { History }
import ./child { Child }
import ./clock
import ./roster { Roster }
import ./sample
import ./trials { Trial }

var history = History<Roster>.new(max_steps: 200)

// Undo would erase another tab's work, so that tab's changes end it.
live saved = storage.slot("roster", sample.school(clock.today), on.outside_change: @history.clear())

pub live roster = @saved.value
pub live rooms = @roster.rooms
pub live is_sample = @saved.found is none
pub live is_unreadable = @saved.is_unreadable
pub live has_save_failed = @saved.has_failed
pub live can_undo = @history.can_undo()
pub live can_redo = @history.can_redo()

// Makes a change as one step for Undo. If it fails, none of it is kept.
pub fn change<E>(make_change: fn(edit Roster) fails E) fails E {
  @saved.read_again()
  var changed = copy @roster
  make_change(edit changed)
  save(@roster, changed)
}

// The trial is made on the newest roster, so its warning is about the one that's saved.
pub fn carry_out<E>(try_change: fn(Roster) -> Trial fails E) -> Trial fails E {
  claim if succeeds {
    any save(was, now) returned _ { trials.is_true_warning(was, now, result.clash) }
  }

  @saved.read_again()
  trial = try_change(@roster)
  save(trial.before, trial.after)
  trial
}

fn save(before: Roster, after: Roster) {
  if after == before { return }
  @history.record(before)
  @saved.set(after)
}

pub fn change_child<E>(id: Int, changed: fn(Child) -> Child fails E) fails E {
  change(it => if it.child(id) is some(child) { it.update(changed(child)) })
}

pub fn undo() {
  @saved.read_again()
  var earlier = copy @roster
  if @history.undo(edit earlier) { @saved.set(earlier) }
}

pub fn redo() {
  @saved.read_again()
  var later = copy @roster
  if @history.redo(edit later) { @saved.set(later) }
}
