// Today's date, which stays right if the page is left open overnight.
import locale
import ./calendar { Day }

pub var today = read_today()

fn read_today() -> Day {
  (locale.local_date(Clock.now()) else panic("a device knows its own time zone")).day_number()
}

task follow_the_clock {
  loop {
    await sleep(1m)
    @today = read_today()
  }
}
