// The roster, which is saved in the browser.
import storage
import ./clock
import ./sample

live saved = storage.slot("roster", sample.school(clock.today))

pub live roster = @saved.value
pub live rooms = @roster.rooms
