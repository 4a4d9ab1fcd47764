// The page's state: the saved board, and what follows from it.
import locale
import storage
import ./rules/deal { Day }
import ./rules/forecast { Forecast }
import ./rules/sample
import ./rules/troubles { find_all }

pub var today = read_today()

// The sample is dated once, so that its deals stay put as the days go by.
var first_board = sample.board(read_today())
live saved = storage.slot("board", @first_board)

pub live board = @saved.value
pub live outlook = Forecast(@board, @today)
pub live problems = find_all(@outlook)

fn read_today() -> Day {
  date = locale.local_date(Clock.now()) else panic("the clock gives a date")
  date.day_number()
}

// A board that's left open overnight moves on to the new day.
task follow_calendar {
  loop {
    await sleep(1m)
    @today = read_today()
  }
}
