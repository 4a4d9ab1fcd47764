// The day that a deal closed, as the closing and correction forms both ask for it.
import time { Date }
import ../clock
import ../rules/board { Refusal }
import ../rules/deal { Day }
import ../rules/entry { day_of }
import ../saved
import ../words
import ./inputs { DateInput }

pub view ClosingDayField(edit date: Date?) {
  <label>"Day it closed" <DateInput date={edit @date}/></label>
}

// Why the form can't be saved with this date, if it can't. `check` asks the board about the day.
pub fn obstacle(date: Date?, check: fn(Day) fails Refusal) -> Text? {
  day = day_of(date) else return words.unfit_closing_day(date)
  check(day) catch refusal { return words.refusal(saved.board, refusal, clock.today) }
  none
}
