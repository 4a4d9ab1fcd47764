// Closings on business days, and the wires between them. Today is Monday, March 1, 2027.
import test_tabs { BrowserTab, css, wait }
import time { Date }
import ../rules/board { Board }
import ../rules/deal { Day, Deal }
import ../rules/helpers { anns_move, board_of, elm, lost, march, oak, today, wired }
import ./pages {
  badges, click_each, deal_dates, enter, findings, go_through_backup, has_what_if, limits, markers,
  open_board, open_stored, set_stage, status, verdict,
}

with test_tabs

fn on(date: Str) -> Day { (Date.parse(date) else panic("it's a date")).day_number() }

fn with_sunday_deadline(day: Day) -> Board {
  board_of([elm(day: day), Deal { ..oak(day: day), deadline: march(7) }], [(1, 2)])
}

test "a Friday sale with a Sunday deadline behind it can't slip at all" {
  tab = open_board(with_sunday_deadline(march(5)))
  expect limits(tab)[0] == "Any delay leaves someone worse off."
  tab.type("Days of delay", "1")
  expect tab.texts(css(".control output")) == ["Mar 8, 3 days later"]
  expect verdict(tab) == "2 closings move · 1 household worse off"
  expect findings(tab) == ["1 day past the deadline to buy 2 Oak Road"]
  tab.click("Keep changes")
  tab.click("1 Elm Street")
  expect deal_dates(tab) == ["Agreed for Mar 8"]
  tab.click("Done")
  tab.press_in(css("#track-1 .marker"), "left")
  expect tab.is_visible("Not saved. Supposing 1 Elm Street is set for Mar 5.")
}

test "a Thursday sale with a Sunday deadline behind it can slip a day" {
  tab = open_board(with_sunday_deadline(march(4)))
  expect limits(tab)[0] == "It can slip 1 day with nobody worse off."
}

const moved = "Moved to the next business day"

test "a deal that's agreed for a weekend or a holiday is moved, and keeps its agreed day" {
  (agreed, shown, standing) = each(
    ("2027-02-27", "Agreed for Feb 27; Expected Mar 1", moved),
    ("2027-03-06", "Agreed for Mar 6; Expected Mar 8", moved),
    ("2027-05-29", "Agreed for May 29; Expected Jun 1", moved),
    ("2027-07-03", "Agreed for Jul 3; Expected Jul 6", moved),
    ("2027-11-25", "Agreed for Nov 25, 2027; Expected Nov 26, 2027", moved),
    ("2027-06-18", "Agreed for Jun 18", "On schedule"),
    ("2027-12-24", "Agreed for Dec 24, 2027", "On schedule"),
    ("2027-02-26", "Agreed for Feb 26; Expected Mar 1", "3 days overdue"),
    ("2027-02-21", "Agreed for Feb 21; Expected Mar 1", "8 days overdue"),
  )
  tab = open_board(board_of([elm(day: on(agreed))], []))
  tab.click("1 Elm Street")
  expect deal_dates(tab).join("; ") == shown and status(tab) == standing
}

test "on a Saturday, Friday's deal is a day overdue, and can't be moved to before Monday" {
  tab = open_board(board_of([elm()], []))
  wait(120h)
  expect markers(tab) == ["Mar 8"] and tab.texts(css(".note")) == ["1 day overdue"]
  tab.press_in(css(each(".marker", "#delay")), "left")
  expect markers(tab) == ["Mar 8"] and not has_what_if(tab)
}

// 1 Elm Street closed on Friday, February 26.
fn after_the_sale(wire_days: Int) -> BrowserTab {
  var board = wired([elm(), oak(day: today)], [(1, 2, wire_days)])
  board.close(1, today - 3, today)
  tab = open_board(board)
  tab.click("2 Oak Road")
  tab
}

test "a purchase waits for the wire from a sale that has closed" {
  tab = after_the_sale(2)
  expect markers(tab) == ["Feb 26", "Mar 2"] and status(tab) == "Waits 1 day for 1 Elm Street"
}

test "a closing is refused until its proceeds arrive" {
  (wire_days, date, refusal) = each(
    (2, "2027-03-01", "The proceeds of 1 Elm Street don't arrive until Mar 2."),
    (2, "2027-02-25", "That's before the sale of 1 Elm Street closed."),
    (1, "2027-02-27", "The proceeds of 1 Elm Street don't arrive until Mar 1."),
  )
  tab = after_the_sale(wire_days)
  set_stage(tab, "Closed")
  tab.type("Day it closed", date)
  expect tab.texts(css(".closing .alert")) == [refusal] and tab.is_disabled("Close the deal")
}

test "a closing is accepted once its proceeds are in, even on a weekend" {
  (wire_days, date, shown) = each((1, "2027-03-01", "Mar 1"), (0, "2027-02-27", "Feb 27"))
  tab = after_the_sale(wire_days)
  set_stage(tab, "Closed")
  tab.type("Day it closed", date)
  tab.click("Close the deal")
  expect deal_dates(tab) == ["Closed on {shown}"] and tab.count(css(".terms")) == 0
}

fn fir() -> Deal {
  Deal { ..oak(), address: "3 Fir Lane", seller: "Di Orr", buyer: "Cy Fox" }
}

fn three_moves() -> Board {
  wired([elm(), oak(), Deal { ..fir(), deadline: march(12) }], [(1, 2, 1), (2, 3, 2)])
}

fn payments(tab: BrowserTab) -> List<Text> { tab.texts(css(".payment")) }

test "wires add up along a chain" {
  tab = open_board(three_moves())
  expect markers(tab) == ["Mar 5", "Mar 8", "Mar 10"]
  expect tab.texts(css(".note"))
    == ["Waits 3 days for 1 Elm Street", "Waits 5 days for 1 Elm Street"]
  expect tab.texts(css(".households h3")) == ["Ann Lee", "Cy Fox"]
  expect findings(tab) == [
    "Nowhere to stay for 3 nights from Mar 5, before moving into 2 Oak Road",
    "Nowhere to stay for 2 nights from Mar 8, before moving into 3 Fir Lane",
  ]
  expect tab.texts(css(".totals dd"))[0] == "$0.00"
  tab.click("2 Oak Road")
  expect payments(tab) == ["Arrives Mar 8"]
}

test "a delay can shorten one wire's nights, and lengthen another's" {
  tab = open_board(three_moves())
  expect limits(tab)[0] == "It can slip 4 days with nobody worse off."
  tab.type("Days of delay", "3")
  expect markers(tab) == ["Mar 8", "Mar 9", "Mar 11"]
  expect verdict(tab) == "3 closings move · Nobody is worse off"
  expect findings(tab)[0] == "Nowhere to stay for 1 night from Mar 8, before moving into 2 Oak Road"
  expect badges(tab) == ["better"]

  tab.type("Days of delay", "5")
  expect markers(tab) == ["Mar 10", "Mar 11", "Mar 15"]
  expect verdict(tab) == "3 closings move · 1 household worse off"
  expect findings(tab) == [
    "3 days past the deadline to buy 3 Fir Lane",
    "Nowhere to stay for 4 nights from Mar 11, before moving into 3 Fir Lane",
    "Nowhere to stay for 1 night from Mar 10, before moving into 2 Oak Road",
  ]
  expect badges(tab) == ["new", "worse", "better"]
}

const wire_from_elm = "Days to wire from 1 Elm Street"

fn date_of(tab: BrowserTab, id: Int) -> Text { tab.texts(css("#track-{id} .marker"))[0] }

test "a circle is paid at the table, and its wires count once it's broken" {
  ash = Deal { ..elm(), address: "4 Ash Court", seller: "Cy Fox", buyer: "Eve Wu" }
  tab = open_board(wired([Deal { ..elm(), buyer: "Cy Fox" }, oak(), ash], [(1, 2, 3), (2, 1, 3)]))
  expect date_of(tab, 1) == "Mar 5" and date_of(tab, 2) == "Mar 5"
  tab.click("2 Oak Road")
  expect payments(tab) == ["Paid at the table"]
  tab.click("Done")
  tab.click("1 Elm Street")
  expect payments(tab) == ["Paid at the table"]

  tab.click("Link them")
  expect tab.value("Days to wire from 4 Ash Court") == "0" and payments(tab).size == 1
  enter(tab, "Days to wire from 4 Ash Court", "1")
  expect payments(tab) == ["Paid at the table", "Arrives Mar 8"]
  expect date_of(tab, 1) == "Mar 8" and date_of(tab, 2) == "Mar 8"

  tab.click("Unlink 2 Oak Road")
  expect date_of(tab, 1) == "Mar 8" and date_of(tab, 2) == "Mar 11"
}

test "a link says nothing of its wire while its sale has no date" {
  tab = open_board(wired([elm(), lost(oak()), fir()], [(1, 2, 1), (2, 1, 1), (1, 3, 1)]))
  tab.click(each("2 Oak Road", "3 Fir Lane"))
  expect tab.value(wire_from_elm) == "1" and payments(tab) == []
}

fn at_oak() -> BrowserTab {
  tab = open_board(anns_move())
  tab.click("2 Oak Road")
  tab
}

const mistake = "Enter from 0 to 10 days."

test "days to wire that aren't from 0 to 10 change nothing, and stay marked until they're mended" {
  tab = at_oak()
  saved = tab.stored(:local, "board")
  enter(tab, wire_from_elm, each("11", "-1", "1.5", "two"))
  tab.press("tab")
  expect tab.is_visible(mistake) and markers(tab) == ["Mar 5", "Mar 5"]
  expect tab.stored(:local, "board") == saved
  enter(tab, wire_from_elm, " 2 ")
  expect not tab.is_visible(mistake) and tab.value(wire_from_elm) == "2"
  enter(tab, wire_from_elm, "")
  expect tab.value(wire_from_elm) == "0" and markers(tab) == ["Mar 5", "Mar 5"]
}

test "days to wire can be undone" {
  tab = at_oak()
  enter(tab, wire_from_elm, "10")
  expect markers(tab) == ["Mar 5", "Mar 19"]
  tab.click("Done")
  tab.click("Undo")
  expect markers(tab) == ["Mar 5", "Mar 5"]
}

test "days to wire outlast the link's other terms, a reload, a backup and new dates" {
  tab = at_oak()
  tab.type(wire_from_elm, "1")
  tab.click("Lives at 1 Elm Street")
  enter(tab, "Most to take from 1 Elm Street", "0")
  tab.reload()
  expect markers(tab) == ["Mar 5", "Mar 8"]

  go_through_backup(tab)
  expect markers(tab) == ["Mar 5", "Mar 8"]

  for address in ["1 Elm Street", "2 Oak Road"] {
    click_each(tab, [address, "Edit"])
    tab.type("Closing date", "2027-05-28")
    click_each(tab, ["Save deal", "Done"])
  }

  expect markers(tab) == ["May 28", "Jun 1"]
}

// The page wrote this before it had wires. Day 20,877 is Sunday, February 28.
const older_board = `{"deals":[`
  + `[1,{"address":"1 Elm Street","seller":"Ann Lee","buyer":"Bob Ray","stage":"closed",`
  + `"has_collapsed":false,"day":20877,"agreed_day":20882,"price":400000.00,"payoff":300000.00,`
  + `"stay_days":0,"cash_needed":0.00,"own_cash":0.00}],`
  + `[2,{"address":"2 Oak Road","seller":"Cy Fox","buyer":"Ann Lee","stage":"closed",`
  + `"has_collapsed":false,"day":20877,"agreed_day":20882,"price":500000.00,"payoff":200000.00,`
  + `"stay_days":0,"cash_needed":100000.00,"own_cash":0.00}]],`
  + `"links":[{"sale":1,"purchase":2,"is_move":true,"amount":100000.00}],"next_id":3}`

test "an older board opens with its Sunday closings, and its link has no days to wire" {
  tab = open_stored(older_board)
  tab.click("Stages")
  expect tab.texts(css(".stage-closed .figures"))
    == ["Feb 28 · $400,000.00", "Feb 28 · $500,000.00"]
  tab.click("2 Oak Road")
  set_stage(tab, "Financed")
  expect tab.value(wire_from_elm) == "0" and payments(tab) == []
}
