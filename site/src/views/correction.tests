// Correcting a closing. Today is Monday, March 1, 2027.
import json
import test_tabs { BrowserTab, css, role }
import ../rules/board { Board }
import ../rules/deal { Day, Deal }
import ../rules/helpers { elm, february, oak, today, wired }
import ./pages {
  deal_dates, findings, go_through_backup, open_board, payments, save_unheard, set_stage, status,
}

with test_tabs

const day_field = "Day it closed"
const payoff_field = "Mortgage payoff and costs"

// It had been agreed for February 24, and its proceeds take two days to reach 2 Oak Road.
fn elm_closed(day: Day = february(26)) -> Board {
  var board = wired([elm(day: february(24)), oak(day: today)], [(1, 2, 2)])
  board.close(1, day, today)
  board
}

fn both_closed() -> Board {
  var board = elm_closed(day: february(22))
  board.close(2, february(26), today)
  board
}

// Stages has every deal, even those of a chain that has left the timeline.
fn show(tab: BrowserTab, address: Str) {
  if tab.count(css(".details")) > 0 { tab.click("Done") }
  tab.click("Stages")
  tab.click(address)
}

fn open_form(board: Board, address: Str = "1 Elm Street") -> BrowserTab {
  tab = open_board(board)
  show(tab, address)
  tab.click("Correct")
  tab
}

fn save(tab: BrowserTab, day: Str? = none, payoff: Str? = none) {
  if day is some(text) { tab.type(day_field, text) }
  if payoff is some(text) { tab.type(payoff_field, text) }
  tab.click("Save correction")
}

fn is_open(tab: BrowserTab) -> Bool { tab.count(css("dialog.correction")) == 1 }
fn typed(tab: BrowserTab) -> List<Text> { [tab.value(day_field), tab.value(payoff_field)] }
fn alerts(tab: BrowserTab) -> List<Text> { tab.texts(css(".correction [role=alert]")) }
fn proceeds(tab: BrowserTab) -> List<Text> { tab.texts(css(".seller .number")) }

// Closing order's day, condition and outlook for 2 Oak Road.
fn next_closing(tab: BrowserTab) -> List<Text> {
  if tab.count(css(".details")) > 0 { tab.click("Done") }
  tab.click("Closing order")
  tab.texts(css(".order .day, .order .after, .order .outlook"))
}

const as_it_was: List<Text> = ["Mar 2", "After 1 Elm Street", "Waits 1 day for 1 Elm Street"]

test "a closed deal's form opens as recorded, and saving it so leaves nothing to undo" {
  tab = open_form(elm_closed())
  expect typed(tab) == ["2027-02-26", "280,000.00"] and alerts(tab) == []
  save(tab)
  expect not is_open(tab) and tab.is_visible("Correct")
  show(tab, "2 Oak Road")
  expect not tab.is_visible("Correct")
  expect next_closing(tab) == as_it_was and tab.is_disabled("Undo")
}

test "an earlier day brings the wire and the purchase forward, and one Undo takes it back" {
  tab = open_form(elm_closed())
  save(tab, day: "2027-02-25")
  expect tab.is_visible("The closing is corrected.") and deal_dates(tab) == ["Closed on Feb 25"]
  show(tab, "2 Oak Road")
  expect payments(tab) == ["Arrives Mar 1"]
  expect next_closing(tab) == ["Mar 1", "No sale to wait for", "On schedule"]
  expect findings(tab)
    == ["Nowhere to stay for 4 nights from Feb 25, before moving into 2 Oak Road"]
  tab.click("Undo")
  expect next_closing(tab) == as_it_was and tab.is_disabled("Undo")
  show(tab, "1 Elm Street")
  expect deal_dates(tab) == ["Closed on Feb 26"]
}

test "a later day, even a Saturday, moves the wire and the nights" {
  (day, arrives, waits, nights) = each(
    ("2027-02-27", "Mar 2", "1 day", "3 nights from Feb 27"),
    ("2027-03-01", "Mar 3", "2 days", "2 nights from Mar 1"),
  )
  tab = open_form(elm_closed())
  save(tab, day: day)
  show(tab, "2 Oak Road")
  expect payments(tab) == ["Arrives {arrives}"]
  expect status(tab) == "Waits {waits} for 1 Elm Street"
  expect findings(tab) == ["Nowhere to stay for {nights}, before moving into 2 Oak Road"]
}

test "the day for keys follows a correction, even to a holiday" {
  var board = wired([Deal { ..elm(), stay_days: 10 }], [])
  board.close(1, today, today)
  tab = open_form(board)
  save(tab, day: "2027-02-15")
  expect deal_dates(tab) == ["Closed on Feb 15", "Keys handed over Feb 25"]
}

test "a new payoff changes what's left over and who is short, and moves no date" {
  (payoff, left_over, short) = each(
    ("301,250.37", "$0.00", "$1,250.37 short of the cash to buy 2 Oak Road"),
    ("275,000", "$25,000.00", ""),
    ("", "$300,000.00", ""),
  )
  tab = open_form(elm_closed())
  save(tab, payoff: payoff)
  expect proceeds(tab).last() == left_over and deal_dates(tab) == ["Closed on Feb 26"]
  expect findings(tab).filter(line => line.contains("short")).join("; ") == short
  expect next_closing(tab)[0] == "Mar 2"
}

const bad_day = "Enter today's date or an earlier one."
const bad_sum = "Enter dollars and cents from $0 to $10 billion, such as 1,250.50."

test "a mistake is explained and saves neither field, and Cancel or Escape drops it at once" {
  set_time_limit(120s)
  (day, payoff, reason) = each(
    ("2027-03-02", "275,000", bad_day),
    ("", "275,000", bad_day),
    ("1999-12-31", "275,000", "Enter a date in 2000 or later."),
    ("2027-02-25", "12x", bad_sum),
    ("2027-02-25", "400,000.01", "The seller of 1 Elm Street owes $0.01 more than its price."),
  )
  tab = open_form(elm_closed())
  for uses_escape in [false, true] {
    save(tab, day: day, payoff: payoff)
    expect alerts(tab) == [reason] and typed(tab) == [day, payoff]
    if uses_escape { tab.press("escape") } else { tab.click("Cancel") }
    expect not is_open(tab) and tab.stored(:local, "board") == json.encode(elm_closed())
    tab.click("Correct")
    expect typed(tab) == ["2027-02-26", "280,000.00"] and alerts(tab) == []
  }
}

test "a day that's only half typed counts as empty" {
  tab = open_form(elm_closed())
  tab.press_in(day_field, "backspace")
  save(tab, payoff: "275,000")
  expect alerts(tab) == [bad_day] and tab.stored(:local, "board") == json.encode(elm_closed())
}

fn expect_both_corrected(tab: BrowserTab) {
  show(tab, "1 Elm Street")
  expect deal_dates(tab) == ["Closed on Feb 19"]
  expect proceeds(tab) == ["$400,000.00", "-$285,500.25", "-$100,000.00", "$14,499.75"]
  show(tab, "2 Oak Road")
  expect deal_dates(tab) == ["Closed on Feb 26"]
  expect tab.texts(css(".buyer .number")) == ["$100,000.00", "$0.00", "-$100,000.00", "$0.00"]
  tab.click("Done")
}

test "a sale is corrected behind its closed purchase, in one step that lasts" {
  set_time_limit(120s)
  tab = open_form(both_closed())
  save(tab, day: "2027-02-19", payoff: "285,500.25")
  expect_both_corrected(tab)
  tab.click("Undo")
  expect tab.stored(:local, "board") == json.encode(both_closed())
  tab.click("Redo")
  tab.reload()
  expect_both_corrected(tab)

  go_through_backup(tab)
  expect_both_corrected(tab)

  show(tab, "2 Oak Road")
  tab.click("Correct")
  save(tab, day: "2027-02-25")
  expect deal_dates(tab) == ["Closed on Feb 25"]
}

test "a corrected deal reopens on its agreed day, with the new payoff" {
  tab = open_form(elm_closed())
  save(tab, day: "2027-02-25", payoff: "275,000")
  set_stage(tab, "Financed")
  expect deal_dates(tab)[0] == "Agreed for Feb 24" and status(tab) == "5 days overdue"
  expect proceeds(tab)[1] == "-$275,000.00"
}

test "a correction that would break another closing says which, and changes nothing" {
  (address, day, payoff, reason) = each(
    ("1 Elm Street", "2027-02-27", "5", "That's after 2 Oak Road closed with linked proceeds."),
    (
      "1 Elm Street",
      "2027-02-25",
      "5",
      "The proceeds wouldn't arrive until Mar 1, after 2 Oak Road closed.",
    ),
    (
      "1 Elm Street",
      "2027-02-19",
      "300,000.01",
      "Proceeds were spent on 2 Oak Road, so the payoff can't be over $300,000.00.",
    ),
    ("2 Oak Road", "2027-02-21", "5", "That's before the sale of 1 Elm Street closed."),
    ("2 Oak Road", "2027-02-23", "5", "The proceeds of 1 Elm Street don't arrive until Feb 24."),
  )
  tab = open_form(both_closed(), address: address)
  save(tab, day: day, payoff: payoff)
  expect alerts(tab) == [reason] and typed(tab) == [day, payoff]
  expect tab.stored(:local, "board") == json.encode(both_closed())
}

test "a circle's form says that all of it gets the day" {
  var board = wired([elm(), oak()], [(1, 2, 2), (2, 1, 2)])
  board.close(1, today, today)
  tab = open_form(board)
  expect tab.is_visible("The 2 deals in its circle closed together, so all get this day.")
  save(tab, day: "2027-02-25")
  expect tab.texts(css(".stage-closed .figures"))
    == ["Feb 25 · $400,000.00", "Feb 25 · $500,000.00"]
}

test "a form warns of another tab's correction, and can't correct what that tab has reopened" {
  (first, second) = (open_form(elm_closed()), open_form(elm_closed()))
  save(first, payoff: "275,000")
  expect alerts(second) == [words.changed_elsewhere] and typed(second)[1] == "280,000.00"
  first.click(role(:button, "Financed"))
  reopened = first.stored(:local, "board")
  save(second, day: "2027-02-25")
  expect alerts(second) == ["1 Elm Street is no longer closed."]
  expect second.stored(:local, "board") == reopened
}

test "a payoff can't take back what was spent by a tab that this one hasn't heard from" {
  var board = elm_closed(day: february(22))
  tab = open_form(board)
  board.close(2, today, today)
  save_unheard(tab, board)
  save(tab, payoff: "301,250.37")
  expect alerts(tab)
    == ["Proceeds were spent on 2 Oak Road, so the payoff can't be over $300,000.00."]
  expect tab.stored(:local, "board") == json.encode(board)
}
