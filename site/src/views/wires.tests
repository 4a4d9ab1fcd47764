// A purchase waits for its sales' proceeds to arrive. Today is Monday, March 1, 2027.
import test_tabs { BrowserTab, css }
import ../rules/board { Board }
import ../rules/deal { Deal }
import ../rules/helpers { elm, lost, march, oak, today, wired }
import ./pages {
  badges, deal_dates, enter, findings, limits, markers, open_board, payments, set_stage, status,
  verdict,
}

with test_tabs

// 1 Elm Street closed on Friday, February 26.
fn after_the_sale(wire_days: Int) -> BrowserTab {
  var board = wired([elm(), oak(day: today)], [(1, 2, wire_days)])
  board.close(1, today - 3, today)
  tab = open_board(board)
  tab.click("2 Oak Road")
  tab
}

test "a purchase waits for the wire from a sale that has closed" {
  tab = after_the_sale(2)
  expect markers(tab) == ["Feb 26", "Mar 2"] and status(tab) == "Waits 1 day for 1 Elm Street"
}

test "a closing is refused until its proceeds arrive" {
  (wire_days, date, refusal) = each(
    (2, "2027-03-01", "The proceeds of 1 Elm Street don't arrive until Mar 2."),
    (2, "2027-02-25", "That's before the sale of 1 Elm Street closed."),
    (1, "2027-02-27", "The proceeds of 1 Elm Street don't arrive until Mar 1."),
  )
  tab = after_the_sale(wire_days)
  set_stage(tab, "Closed")
  tab.type("Day it closed", date)
  expect tab.texts(css(".closing .alert")) == [refusal] and tab.is_disabled("Close the deal")
}

test "a closing is accepted once its proceeds are in, even on a weekend" {
  (wire_days, date, shown) = each((1, "2027-03-01", "Mar 1"), (0, "2027-02-27", "Feb 27"))
  tab = after_the_sale(wire_days)
  set_stage(tab, "Closed")
  tab.type("Day it closed", date)
  tab.click("Close the deal")
  expect deal_dates(tab) == ["Closed on {shown}"] and tab.count(css(".terms")) == 0
}

fn fir() -> Deal {
  Deal { ..oak(), address: "3 Fir Lane", seller: "Di Orr", buyer: "Cy Fox" }
}

fn three_moves() -> Board {
  wired([elm(), oak(), Deal { ..fir(), deadline: march(12) }], [(1, 2, 1), (2, 3, 2)])
}

test "wires add up along a chain" {
  tab = open_board(three_moves())
  expect markers(tab) == ["Mar 5", "Mar 8", "Mar 10"]
  expect tab.texts(css(".note"))
    == ["Waits 3 days for 1 Elm Street", "Waits 5 days for 1 Elm Street"]
  expect tab.texts(css(".households h3")) == ["Ann Lee", "Cy Fox"]
  expect findings(tab) == [
    "Nowhere to stay for 3 nights from Mar 5, before moving into 2 Oak Road",
    "Nowhere to stay for 2 nights from Mar 8, before moving into 3 Fir Lane",
  ]
  expect tab.texts(css(".totals dd"))[0] == "$0.00"
  tab.click("2 Oak Road")
  expect payments(tab) == ["Arrives Mar 8"]
}

test "a delay can shorten one wire's nights, and lengthen another's" {
  tab = open_board(three_moves())
  expect limits(tab)[0] == "It can slip 4 days with nobody worse off."
  tab.type("Days of delay", "3")
  expect markers(tab) == ["Mar 8", "Mar 9", "Mar 11"]
  expect verdict(tab) == "3 closings move · Nobody is worse off"
  expect findings(tab)[0] == "Nowhere to stay for 1 night from Mar 8, before moving into 2 Oak Road"
  expect badges(tab) == ["better"]

  tab.type("Days of delay", "5")
  expect markers(tab) == ["Mar 10", "Mar 11", "Mar 15"]
  expect verdict(tab) == "3 closings move · 1 household worse off"
  expect findings(tab) == [
    "3 days past the deadline to buy 3 Fir Lane",
    "Nowhere to stay for 4 nights from Mar 11, before moving into 3 Fir Lane",
    "Nowhere to stay for 1 night from Mar 10, before moving into 2 Oak Road",
  ]
  expect badges(tab) == ["new", "worse", "better"]
}

fn date_of(tab: BrowserTab, id: Int) -> Text { tab.texts(css("#track-{id} .marker"))[0] }

test "a circle is paid at the table, and its wires count once it's broken" {
  ash = Deal { ..elm(), address: "4 Ash Court", seller: "Cy Fox", buyer: "Eve Wu" }
  tab = open_board(wired([Deal { ..elm(), buyer: "Cy Fox" }, oak(), ash], [(1, 2, 3), (2, 1, 3)]))
  expect date_of(tab, 1) == "Mar 5" and date_of(tab, 2) == "Mar 5"
  tab.click("2 Oak Road")
  expect payments(tab) == ["Paid at the table"]
  tab.click("Done")
  tab.click("1 Elm Street")
  expect payments(tab) == ["Paid at the table"]

  tab.click("Link them")
  expect tab.value("Days to wire from 4 Ash Court") == "0" and payments(tab).size == 1
  enter(tab, "Days to wire from 4 Ash Court", "1")
  expect payments(tab) == ["Paid at the table", "Arrives Mar 8"]
  expect date_of(tab, 1) == "Mar 8" and date_of(tab, 2) == "Mar 8"

  tab.click("Unlink 2 Oak Road")
  expect date_of(tab, 1) == "Mar 8" and date_of(tab, 2) == "Mar 11"
}

test "a link says nothing of its wire while its sale has no date" {
  tab = open_board(wired([elm(), lost(oak()), fir()], [(1, 2, 1), (2, 1, 1), (1, 3, 1)]))
  tab.click(each("2 Oak Road", "3 Fir Lane"))
  expect tab.value("Days to wire from 1 Elm Street") == "1" and payments(tab) == []
}
