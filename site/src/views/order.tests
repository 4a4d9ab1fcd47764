import test_tabs { css, open_tab, wait }
import ../rules/helpers { board_of, home, today, wired }
import ./pages { enter, open_board }

with test_tabs

test "the order runs across all chains, and a joint closing is one step" {
  tab = open_tab("/")
  tab.click("Closing order")
  expect tab.texts(css(".step")) == ["1", "2", "3", "4", "5", "6", "7", "7", "7", "8"]
  expect tab.texts(css(".order .day")).join(" ").replace("Mar ", "")
    == "8 9 11 15 18 19 23 23 23 25"
  expect tab.texts(css(".order .address"))[..3]
    == ["14 Alder Lane", "12 Canal Walk", "220 Harbor View"]
  expect tab.texts(css(".used"))[..3] == ["$102,300.00", "$0.00", "$181,480.25"]
  conditions = tab.texts(css(".after"))
  expect conditions[0] == "No sale to wait for"
  expect conditions[8..] == ["Joint closing", "After 12 Canal Walk and 86 Birch Terrace"]
}

test "two circles on one day are two steps, and one may wait for the other" {
  deals = ["Ash", "Elm", "Fir", "Oak"].map(address => home(address: address))
  tab = open_board(board_of(deals, [(1, 3), (3, 1), (2, 4), (4, 2), (4, 1)]))
  expect tab.count(css(".joint-flag")) == 2 and tab.count(css(".ring")) == 2
  tab.click("Closing order")
  expect tab.texts(css(".order .address")) == ["Elm", "Oak", "Ash", "Fir"]
  expect tab.texts(css(".step")) == ["1", "1", "2", "2"]
  expect tab.texts(css(".after"))[2..] == ["Joint closing, after Oak", "Joint closing"]
}

test "the order follows a what-if, and stalled deals go to the end" {
  tab = open_tab("/")
  tab.click("Closing order")
  tab.click("…falls through")
  expect tab.texts(css(".order .address"))[0] == "12 Canal Walk"
  expect tab.texts(css(".outlook"))[5..8]
    == ["$1,849.75 short", "Fell through", "Stalled by 14 Alder Lane"]
}

test "a search finds both of a household's deals" {
  tab = open_tab("/")
  tab.click("Closing order")
  enter(tab, "Find a home or a household", "bergstrom")
  expect tab.texts(css(".order .address")) == ["14 Alder Lane", "220 Harbor View"]
}

test "a closed sale is listed until the day that its proceeds arrive" {
  var board = wired([home(), home(address: "2 Oak Rd")], [(1, 2, 2)])
  board.close(1, today - 3, today)
  tab = open_board(board)
  tab.click("Closing order")
  expect tab.texts(css(".after")) == ["After 1 Elm St"]
  wait(24h)
  expect tab.texts(css(".after")) == ["No sale to wait for"]
}

test "a circle lists the open sales and those still being wired, and not one that has paid" {
  deals = ["Ash", "Elm", "Fir", "Oak", "Yew"].map(address => home(address: address))
  var board = wired(deals, [(1, 4, 1), (2, 4, 2), (3, 4, 0), (4, 5, 3), (5, 4, 3)])
  board.close(1, today - 3, today)
  board.close(2, today - 3, today)
  tab = open_board(board)
  tab.click("Closing order")
  expect tab.texts(css(".after"))
    == ["No sale to wait for", "Joint closing, after Elm and Fir", "Joint closing"]
}

test "a sale that a wrong clock closed tomorrow is listed, even with no days to wire" {
  var board = board_of([home(), home(address: "2 Oak Rd")], [(1, 2)])
  board.close(1, today + 1, today + 1)
  tab = open_board(board)
  tab.click("Closing order")
  expect tab.texts(css(".after")) == ["After 1 Elm St"]
}
