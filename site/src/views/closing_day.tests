// The day that a deal closed, as it's asked for in both forms. Today is March 1, 2027.
import test_tabs { BrowserTab, css, role }
import ../rules/helpers { anns_deals_today, board_of, today }
import ./pages { open_board }

with test_tabs

const too_early = "Enter a date in 2000 or later."
const too_late = "Enter today's date or an earlier one."

type Form = closing | correction

fn open_form(form: Form) -> BrowserTab {
  var board = board_of(anns_deals_today(), [(1, 2)])
  if form == :correction { board.close(1, today, today) }
  tab = open_board(board)
  tab.click("1 Elm Street")
  tab.click(role(:button, if form == :closing { "Closed" } else { "Correct" }))
  tab
}

fn answer_to(tab: BrowserTab, day: Str) -> Text {
  tab.type("Day it closed", day)
  tab.texts(css("form .alert")).join(" ")
}

test "a day that's too early is told so, and so is one that's too late or missing" {
  tab = open_form(Form.all[each(0..2)])
  expect ["1999-12-31", "0027-02-25", "2027-03-02", ""].map(day => answer_to(tab, day))
    == [too_early, too_early, too_late, too_late]
}

test "a year that's keyed in as 27 is too early" {
  tab = open_form(Form.all[each(0..2)])
  tab.focus("Day it closed")
  for key in "0 2 2 5 2 7".words() { tab.press(key) }
  expect tab.value("Day it closed") == "0027-02-25" and tab.texts(css("form .alert")) == [too_early]
}
