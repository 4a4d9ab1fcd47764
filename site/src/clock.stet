// Which day it is, in the browser's own time zone.
import locale
import ./rules/deal { Day }

pub var today = read_today()

fn read_today() -> Day {
  date = locale.local_date(Clock.now()) else panic("the clock gives a date")
  date.day_number()
}

// A board that's left open overnight moves on to the new day.
task follow_calendar {
  loop {
    await sleep(1m)
    @today = read_today()
  }
}
