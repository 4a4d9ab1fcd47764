// The day that a deal closed, as it's asked for in both forms. Today is March 1, 2027.
import test_tabs { BrowserTab, css, role }
import ../rules/helpers { anns_move, today }
import ./pages { open_board }

with test_tabs

const too_early = "Enter a date in 2000 or later."
const too_late = "Enter today's date or an earlier one."

type Form = closing | correction

fn open_form(form: Form) -> BrowserTab {
  var board = anns_move(day: today)
  if form == :correction { board.close(1, today, today) }
  tab = open_board(board)
  tab.click("1 Elm Street")
  tab.click(role(:button, if form == :closing { "Closed" } else { "Correct" }))
  tab
}

fn answer_to(tab: BrowserTab, day: Str) -> Text {
  tab.type("Day it closed", day)
  tab.texts(css("form .alert")).join(" ")
}

test "a day that's too early is told so, and so is one that's too late or missing" {
  tab = open_form(Form.all[each(0..2)])
  expect ["1999-12-31", "0027-02-25", "2027-03-02", ""].map(day => answer_to(tab, day))
    == [too_early, too_early, too_late, too_late]
}

test "a year that's keyed in as 27 is too early" {
  tab = open_form(Form.all[each(0..2)])
  tab.focus("Day it closed")
  for key in "0 2 2 5 2 7".words() { tab.press(key) }
  expect tab.value("Day it closed") == "0027-02-25" and tab.texts(css("form .alert")) == [too_early]
}

// The years are of every length that the field takes, and on both sides of each limit.
test "both forms give each day the answer that points toward the days that they accept" {
  set_time_limit(120s)
  tab = open_form(Form.all[each(0..2)])
  for year in [
    1, 27, 99, 100, 202, 999, 1000, 1969, 1999, 2000, 2026, 2027, 2199, 2200, 9999, 20270,
  ] {
    for (month, day) in [(1, 1), (3, 1), (3, 2), (12, 31)] {
      expect answer_to(tab, "{year.zero_pad(4)}-{month.zero_pad(2)}-{day.zero_pad(2)}")
        == if year < 2000 {
          too_early
        } else if (year, month, day) > (2027, 3, 1) {
          too_late
        } else {
          ""
        }
    }
  }
}
