import test_tabs { css, open_tab }
import ../rules/board { Board }
import ../rules/deal { Deal, StayDays }
import ../rules/helpers { april, board_of, elm, lost, march, oak, purchase, today }
import ./pages { add_deal, badges, findings, open_board, suppose_collapse }

with test_tabs

// They need $140,100, and have $9,000 of their own, $57,689.50 from one sale and $71,560.75 from
// the other. The second sale is on March 19, and their purchase on March 25.
test "the sample has one household in trouble" {
  tab = open_tab("/")
  expect tab.texts(css(".totals dd")) == ["$1,849.75", "0", "1 household", "1"]
  expect tab.texts(css(".households h3")) == ["Sam and Jo"]
  expect findings(tab) == [
    "$1,849.75 short of the cash to buy 5 Larkspur Hill",
    "Nowhere to stay for 6 nights from Mar 19, before moving into 5 Larkspur Hill",
  ]
}

fn renting(deal: Deal) -> Deal { Deal { ..deal, housed_until: march(31) } }
fn oak_road(buyer: Str) -> Deal { purchase(buyer, "2 Oak Road", march(19)) }

fn after_elm_street(next: Deal) -> Board {
  board_of([lost(renting(purchase("Ann Lee", "1 Elm Street", march(5)))), next], [])
}

test "a buyer whose second try comes in time isn't at risk, before or after it closes" {
  var board = after_elm_street(renting(oak_road("Ann Lee")))
  if each(false, true) { board.close(2, today, today) }
  tab = open_board(board)
  expect findings(tab) == [] and tab.count(css(".gap")) == 0
  expect tab.texts(css(".totals dd"))[2] == "0 households"
}

test "the lease on a purchase that fell through still limits the next one" {
  tab = open_board(after_elm_street(oak_road("ann lee")))
  expect tab.is_visible("It can slip 12 days with nobody worse off.")
  tab.type("Days of delay", "18")
  expect tab.is_visible("1 closing moves · 1 household worse off")
  expect findings(tab)
    == ["Nowhere to stay for 6 nights from Mar 31, before moving into 2 Oak Road"]
  expect badges(tab) == ["new"]
}

test "when no purchase can close, the one added last has the line and the bar" {
  tab = open_board(after_elm_street(renting(oak_road("Ann Lee"))))
  tab.click("…falls through")
  expect findings(tab)
    == ["Can no longer buy 2 Oak Road", "Nowhere to stay from Mar 31, since 2 Oak Road can't close"]
  expect badges(tab) == ["new", "new"]
  expect tab.count(css(".gap")) == 1 and tab.texts(css("#track-2 .gap")) == ["Nowhere to stay"]
}

test "another household's home is no help" {
  tab = open_board(after_elm_street(renting(oak_road("Bo Lee"))))
  expect tab.texts(css(".households h3")) == ["Ann Lee"]
  expect findings(tab) == ["Nowhere to stay from Mar 31, since 1 Elm Street can't close"]
}

fn home_and_cabin(stay_days: StayDays) -> Board {
  deals = [
    Deal { ..purchase("Cy Dunn", "3 Fir Lane", march(5)), seller: "The Parks" },
    Deal { ..purchase("The Parks", "4 Ash Court", march(5)), stay_days },
    purchase("The Parks", "5 Lake Trail", april(5)),
  ]
  board_of(deals, [(1, 2), (1, 3)])
}

const three_nights = "Nowhere to stay for 3 nights from Mar 5, before moving into 4 Ash Court"

test "a household that has moved in isn't waiting for its cabin" {
  expect findings(open_board(home_and_cabin(0))) == []
}

test "a gap is compared by its nights, even when it moves to another purchase" {
  tab = open_board(home_and_cabin(3))
  expect findings(tab) == [three_nights]
  expect tab.count(css(".gap")) == 1 and tab.texts(css("#track-2 .gap")) == ["3 nights"]
  suppose_collapse(tab, "4 Ash Court")
  expect findings(tab) == [
    "Can no longer buy 4 Ash Court",
    "Nowhere to stay for 31 nights from Mar 5, before moving into 5 Lake Trail",
  ]
  expect badges(tab) == ["new", "worse"]
  expect tab.is_visible("1 deal can't close · 1 household worse off")
  expect tab.count(css(".gap")) == 1 and tab.texts(css("#track-3 .gap")) == ["31 nights"]
}

test "the home that a household is selling isn't one to move into" {
  var board = home_and_cabin(3)
  january_8_2026 = today - 417
  bought = board.add(purchase("The Parks", each("3 Fir Lane", "3 FIR lane"), january_8_2026))
  board.close(bought, january_8_2026, today)
  expect findings(open_board(board)) == [three_nights]
}

test "a purchase that has closed keeps its row for as long as it has a bar" {
  var board = after_elm_street(Deal { ..oak_road("Ann Lee"), stay_days: 34 })
  board.close(2, today, today)
  tab = open_board(board)
  expect findings(tab)
    == ["Nowhere to stay for 4 nights from Mar 31, before moving into 2 Oak Road"]
  expect tab.texts(css(".gap")) == ["4 nights"] and tab.count(css("#track-2 .gap")) == 1
  tab.click("1 Elm Street")
  tab.click("Remove")
  expect findings(tab) == [] and tab.count(css(".track")) == 0
}

test "selling sooner, with no home to go to, leaves a household worse off" {
  sale = Deal { ..purchase("Bo Lee", "3 Fir Lane", march(25)), seller: "Ann Lee" }
  tab = open_board(board_of([sale, lost(oak_road("Ann Lee"))], [(1, 2)]))
  tab.type("Days of delay", "-20")
  expect findings(tab) == ["Nowhere to stay from Mar 5, since 2 Oak Road can't close"]
  expect badges(tab) == ["worse"]
  expect tab.is_visible("1 closing moves · 1 household worse off")
}

test "a doubled space in a buyer's name doesn't make another household" {
  tab = open_board(board_of([elm(), oak(day: march(25))], [(1, 2)]))
  expect findings(tab)
    == ["Nowhere to stay for 20 nights from Mar 5, before moving into 2 Oak Road"]
  add_deal(tab, Deal { ..purchase("Ann  Lee", "3 Fir Lane", march(5)), seller: "Di Orr" })
  tab.click("Done")
  expect tab.is_visible("Everyone has the money, the time and somewhere to stay.")
}
