// Closings on business days, and the wires between them. Today is Monday, March 1, 2027.
import test_tabs { BrowserTab, css, role, wait }
import time { Date }
import ../rules/board { Board }
import ../rules/deal { Day, Deal }
import ../rules/helpers { anns_purchase, anns_sale, board_of, march, today, wired }
import ./pages { open_board }

with test_tabs

fn on(date: Str) -> Day { (Date.parse(date) else panic("it's a date")).day_number() }

fn elm() -> Deal { anns_sale() }

fn oak() -> Deal {
  Deal { ..anns_purchase(), price: 500_000, cash_needed: 100_000 }
}

fn elm_and_oak(day: Day, deadline: Day? = none) -> Board {
  board_of([Deal { ..elm(), day }, Deal { ..oak(), day, deadline }], [(1, 2)])
}

fn dates(tab: BrowserTab) -> List<Text> { tab.texts(css(".marker")) }
fn findings(tab: BrowserTab) -> List<Text> { tab.texts(css(".households li p")) }
fn status(tab: BrowserTab) -> Text { tab.texts(css(".details .status"))[0] }
fn slip(tab: BrowserTab) -> Text { tab.texts(css(".control small"))[0] }
fn verdict(tab: BrowserTab) -> Text { tab.texts(css(".trial-bar strong"))[0] }

test "a Friday sale with a Sunday deadline behind it can't slip at all" {
  tab = open_board(elm_and_oak(march(5), deadline: march(7)))
  expect slip(tab) == "Any delay leaves someone worse off."
  tab.type("Days of delay", "1")
  expect tab.texts(css(".control output")) == ["Mar 8, 3 days later"]
  expect verdict(tab) == "2 closings move · 1 household worse off"
  expect findings(tab) == ["1 day past the deadline to buy 2 Oak Road"]
  tab.click("Keep changes")
  tab.click("1 Elm Street")
  expect tab.texts(css(".dates div")) == ["Agreed for Mar 8"]
  tab.click("Done")
  tab.press_in(css("#track-1 .marker"), "left")
  expect tab.is_visible("Not saved. Supposing 1 Elm Street is set for Mar 5.")
}

test "a Thursday sale with a Sunday deadline behind it can slip a day" {
  tab = open_board(elm_and_oak(march(4), deadline: march(7)))
  expect slip(tab) == "It can slip 1 day with nobody worse off."
}

const moved = "Moved to the next business day"

test "a deal that's agreed for a weekend or a holiday is moved, and keeps its agreed day" {
  (agreed, shown, standing) = each(
    ("2027-02-27", "Agreed for Feb 27; Expected Mar 1", moved),
    ("2027-03-06", "Agreed for Mar 6; Expected Mar 8", moved),
    ("2027-05-29", "Agreed for May 29; Expected Jun 1", moved),
    ("2027-07-03", "Agreed for Jul 3; Expected Jul 6", moved),
    ("2027-11-25", "Agreed for Nov 25, 2027; Expected Nov 26, 2027", moved),
    ("2027-06-18", "Agreed for Jun 18", "On schedule"),
    ("2027-12-24", "Agreed for Dec 24, 2027", "On schedule"),
    ("2027-02-26", "Agreed for Feb 26; Expected Mar 1", "3 days overdue"),
    ("2027-02-21", "Agreed for Feb 21; Expected Mar 1", "8 days overdue"),
  )
  tab = open_board(board_of([Deal { ..elm(), day: on(agreed) }], []))
  tab.click("1 Elm Street")
  expect tab.texts(css(".dates div")).join("; ") == shown and status(tab) == standing
}

test "on a Saturday, Friday's deal is a day overdue, and can't be moved to before Monday" {
  tab = open_board(board_of([elm()], []))
  wait(120h)
  expect dates(tab) == ["Mar 8"] and tab.texts(css(".note")) == ["1 day overdue"]
  tab.press_in(css(each(".marker", "#delay")), "left")
  expect dates(tab) == ["Mar 8"] and tab.count(css(".trial-bar")) == 0
}

// 1 Elm Street closed on Friday, February 26.
fn after_the_sale(wire_days: Int) -> BrowserTab {
  var board = wired([elm(), Deal { ..oak(), day: today }], [(1, 2, wire_days)])
  board.close(1, today - 3, today)
  tab = open_board(board)
  tab.click("2 Oak Road")
  tab
}

test "a purchase waits for the wire from a sale that has closed" {
  tab = after_the_sale(2)
  expect dates(tab) == ["Feb 26", "Mar 2"] and status(tab) == "Waits 1 day for 1 Elm Street"
}

test "a closing is refused until its proceeds arrive" {
  (wire_days, date, refusal) = each(
    (2, "2027-03-01", "The proceeds of 1 Elm Street don't arrive until Mar 2."),
    (2, "2027-02-25", "That's before the sale of 1 Elm Street closed."),
    (1, "2027-02-27", "The proceeds of 1 Elm Street don't arrive until Mar 1."),
  )
  tab = after_the_sale(wire_days)
  tab.click(role(:button, "Closed"))
  tab.type("Day it closed", date)
  expect tab.texts(css(".closing .alert")) == [refusal] and tab.is_disabled("Close the deal")
}

test "a closing is accepted once its proceeds are in, even on a weekend" {
  (wire_days, date, shown) = each((1, "2027-03-01", "Mar 1"), (0, "2027-02-27", "Feb 27"))
  tab = after_the_sale(wire_days)
  tab.click(role(:button, "Closed"))
  tab.type("Day it closed", date)
  tab.click("Close the deal")
  expect tab.texts(css(".dates div")) == ["Closed on {shown}"] and tab.count(css(".terms")) == 0
}
