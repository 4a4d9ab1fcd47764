import test_tabs { BrowserTab, css, open_tab }
import ../rules/deal { Deal }
import ../rules/helpers { anns_move, board_of, elm, lost, oak }
import ../rules/links { Link }
import ./pages { click_each, enter, findings, go_through_backup, markers, open_board, status }

with test_tabs

// The Bergstroms' purchase leaves $6,269.35 of the proceeds of 14 Alder Lane.
test "a second purchase gets only what the first left" {
  tab = open_tab("/")
  tab.click("5 Larkspur Hill")
  tab.click("Unlink 12 Canal Walk")
  enter(tab, "Link a sale", "alder")
  expect tab.texts(css(".buyer .number"))
    == ["$140,100.00", "-$9,000.00", "-$71,560.75", "-$6,269.35", "$53,269.90"]
}

test "a stalled purchase keeps its share of a sale until it's unlinked" {
  fir = lost(Deal { ..elm(), address: "3 Fir Lane", seller: "Di Orr", buyer: "Eve Wu" })
  lake = Deal { ..oak(cash_needed: 50_000), address: "5 Lake Trail", seller: "Gus Hart" }
  var board = board_of([elm(), oak(), fir, lake], [(1, 2), (3, 2), (1, 4)])
  board.revise_link(Link { sale: 3, purchase: 2, is_move: false })
  board.revise_link(Link { sale: 1, purchase: 4, is_move: false })
  tab = open_board(board)
  expect findings(tab) == ["$30,000.00 short of the cash to buy 5 Lake Trail"]
  expect tab.texts(css(".chain > header p")) == ["4 deals, 2 can't close"]
  tab.type("Deal to try", "2 Oak Road")
  expect tab.is_visible("This deal is stalled already, by a sale that fell through.")
  tab.click("2 Oak Road")
  expect status(tab) == "Stalled by 3 Fir Lane"
  expect tab.is_visible("Nothing is paid unless this closes")
  tab.click("Unlink 1 Elm Street")
  expect findings(tab) == ["$100,000.00 short of the cash to buy 2 Oak Road"]
}

test "a link's limit and whether it's a move both count" {
  tab = open_tab("/")
  tab.click("5 Larkspur Hill")
  tab.type("Most to take from 12 Canal Walk", "50000")
  tab.click("Lives at 86 Birch Terrace")
  tab.click("Done")
  expect tab.texts(css(".households strong"))
    == ["$9,539.25 short", "Nowhere to stay for 16 nights"]
}

test "a link that completes a circle is flagged" {
  tab = open_tab("/")
  tab.click("12 Canal Walk")
  enter(tab, "Link a sale", "finch")
  tab.click("Done")
  expect tab.texts(css(".joint-flag"))[1]
    == "Needs a joint closing. 12 Canal Walk and 5 Larkspur Hill fund each other, so none can go first."
  expect tab.texts(css(".chain:last-of-type .marker")) == ["Mar 19", "Mar 25", "Mar 25"]
}

test "a household that's both selling and buying is offered the link" {
  tab = open_tab("/")
  tab.click("3 Millpond Way")
  expect tab.count(css(".suggestion")) == 0
  tab.click("Unlink 58 Juniper Street")
  expect tab.texts(css(".suggestion p"))
    == ["The Nguyens: selling 58 Juniper Street to buy 3 Millpond Way?"]

  // It's offered from the sale's side too.
  tab.click("Done")
  tab.click("58 Juniper Street")
  tab.click("Link them")
  tab.click(css(".details .address", text: "3 Millpond Way"))
  expect status(tab) == "On schedule"
}

test "on a phone, Unlink comes after the days to wire, and on their line" {
  set_time_limit(120s)
  tab = open_tab("/")
  tab.resize(each(320, 390), 800)
  tab.click("5 Larkspur Hill")
  (field, button) = ("Days to wire from 12 Canal Walk", "Unlink 12 Canal Walk")
  for typed in ["0", "2", "22"] {
    tab.type(field, typed)
    tab.press("tab")
    expect tab.is_focused(button)
    (days, unlink) = (tab.bounding_box(field), tab.bounding_box(button))
    expect unlink.x >= days.x + days.width
    expect days.y < unlink.y + unlink.height / 2.0 < days.y + days.height
  }
}

const wire_from_elm = "Days to wire from 1 Elm Street"

fn at_oak() -> BrowserTab {
  tab = open_board(anns_move())
  tab.click("2 Oak Road")
  tab
}

const mistake = "Enter from 0 to 10 days."

test "days to wire that aren't from 0 to 10 change nothing, and stay marked until they're mended" {
  tab = at_oak()
  saved = tab.stored(:local, "board")
  enter(tab, wire_from_elm, each("11", "-1", "1.5", "two"))
  tab.press("tab")
  expect tab.is_visible(mistake) and markers(tab) == ["Mar 5", "Mar 5"]
  expect tab.stored(:local, "board") == saved
  enter(tab, wire_from_elm, " 2 ")
  expect not tab.is_visible(mistake) and tab.value(wire_from_elm) == "2"
  enter(tab, wire_from_elm, "")
  expect tab.value(wire_from_elm) == "0" and markers(tab) == ["Mar 5", "Mar 5"]
}

test "days to wire can be undone" {
  tab = at_oak()
  enter(tab, wire_from_elm, "10")
  expect markers(tab) == ["Mar 5", "Mar 19"]
  tab.click("Done")
  tab.click("Undo")
  expect markers(tab) == ["Mar 5", "Mar 5"]
}

test "days to wire outlast the link's other terms, a reload, a backup and new dates" {
  tab = at_oak()
  tab.type(wire_from_elm, "1")
  tab.click("Lives at 1 Elm Street")
  enter(tab, "Most to take from 1 Elm Street", "0")
  tab.reload()
  expect markers(tab) == ["Mar 5", "Mar 8"]

  go_through_backup(tab)
  expect markers(tab) == ["Mar 5", "Mar 8"]

  for address in ["1 Elm Street", "2 Oak Road"] {
    click_each(tab, [address, "Edit"])
    tab.type("Closing date", "2027-05-28")
    click_each(tab, ["Save deal", "Done"])
  }

  expect markers(tab) == ["May 28", "Jun 1"]
}
