import json
import test_tabs { BrowserTab, css, open_tab }
import ../rules/backup
import ../rules/board { Board }
import ../rules/deal { Deal, DealId }
import ../rules/helpers { anns_move, anns_short_move, board_of, elm, oak, today, with_sellers }
import ./pages {
  add_deal, enter, fill_in_deal, findings, open_backup, open_board, saved_board, set_stage,
}

with test_tabs

const already_there = "The sale of 1 Elm Street by Ann Lee is already on the board."
const more_than_once = "The sale of 1 Elm Street by Ann Lee is on the board more than once."
const anns_shortfall = "$80,000.00 short of the cash to buy 2 Oak Road"

fn warnings(tab: BrowserTab) -> List<Text> { tab.texts(css(".repeat")) }
fn open_deal(tab: BrowserTab, id: Int) { tab.click(css("li:has(#track-{id}) .address")) }

fn sale_to_eve(address: Str, seller: Str) -> Deal {
  Deal { ..elm(), address, seller, buyer: "Eve Wu" }
}

test "a sale can't be added again, or made by an edit, whether it's open or closed" {
  var board = anns_move()
  if each(false, true) { board.close(1, today, today) }
  tab = open_board(board)
  add_deal(tab, sale_to_eve("1 elm street", "ann lee"))
  expect saved_board(tab) == board
  expect tab.texts(css("form .alert")) == [already_there]
  expect ["Address", "Closing date", "Seller", "Buyer"].map(field => tab.value(field))
    == ["1 elm street", "2027-03-05", "ann lee", "Eve Wu"]

  tab.type("Seller", "Bob Ray")
  tab.click("Save deal")
  expect saved_board(tab).deals.size == 3
  tab.click("Edit")
  tab.type("Seller", "ANN LEE")
  tab.click("Save deal")
  expect tab.texts(css("form .alert")) == [already_there] and tab.value("Seller") == "ANN LEE"
  expect saved_board(tab).deal(3).seller == "Bob Ray"
}

test "a sale that fell through can be replaced, and isn't back on until the other has gone" {
  tab = open_board(anns_move())
  open_deal(tab, 1)
  tab.click("It fell through")
  tab.click("Done")
  add_deal(tab, sale_to_eve("1 Elm Street", "Ann Lee"))
  tab.click("Done")
  open_deal(tab, 1)
  tab.click("It's back on")
  expect saved_board(tab).deal(1).has_collapsed and tab.is_visible(already_there)
  tab.click("Done")
  open_deal(tab, 3)
  tab.click("Remove")
  open_deal(tab, 1)
  tab.click("It's back on")
  expect saved_board(tab).deals.values() == [elm(), oak()]
}

// Deals 1 and 3 are the same sale. Both are linked to deal 2, and Ann is short without the second.
fn entered_twice(
  address: Str = "1 ELM STREET",
  seller: Str = "ann lee",
  closed: [DealId] = [],
) -> Board {
  var board = anns_short_move()
  board.link(board.add(Deal { ..elm(), address, seller: "Someone" }), 2)
  for id in closed { board.close(id, today, today) }
  with_sellers(board, ["Ann Lee", "Cy Fox", seller])
}

fn expect_no_closing(tab: BrowserTab, id: Int) {
  open_deal(tab, id)
  set_stage(tab, "Closed")
  expect tab.texts(css(".closing .alert")) == [more_than_once] and tab.is_disabled("Close the deal")
  tab.click("Cancel")
  tab.click("Done")
}

test "a board that has a sale twice opens with a warning, and waits for one to be removed" {
  tab = open_board(entered_twice())
  for id in 1..=3 { expect_no_closing(tab, id) }
  expect tab.texts(css(".totals dd"))[0] == "$0.00"
  for screen in ["Stages", "Closing order", "Chains"] {
    tab.click(screen)
    expect warnings(tab) == [more_than_once]
  }

  open_deal(tab, 3)
  tab.click("Edit")
  tab.type("Sale price", "390,000")
  tab.click("Save deal")
  expect saved_board(tab).deal(3).price == 390_000
  tab.click("Remove")
  expect warnings(tab) == []
  expect findings(tab) == [anns_shortfall]
  open_deal(tab, 1)
  set_stage(tab, "Closed")
  tab.click("Close the deal")
  expect saved_board(tab).deal(1).is_closed()
}

test "a purchase can't close on a sale that has closed twice" {
  tab = open_board(entered_twice(closed: [1, 3]))
  expect_no_closing(tab, 2)
  expect warnings(tab) == [more_than_once]
}

test "a backup opens with its warning, even if both entries' proceeds have been spent" {
  board = entered_twice(closed: [1, 3, 2])
  tab = open_tab("/")
  open_backup(tab, backup.write(board).bytes)
  expect saved_board(tab) == board and warnings(tab) == [more_than_once]
}

test "the warning goes when an entry has fallen through, and not when that's only supposed" {
  tab = open_board(entered_twice())
  tab.click("…falls through")
  expect warnings(tab) == [more_than_once]
  tab.click("Keep changes")
  expect warnings(tab) == []
}

test "two tabs can't both add the same sale" {
  first = open_board(board_of([oak()], []))
  second = open_tab("/")
  for tab in [first, second] {
    tab.click("Add deal")
    fill_in_deal(tab, elm())
  }

  for tab in [first, second] { tab.click("Save deal") }
  expect saved_board(first).deals.size == 2 and second.texts(css("form .alert")) == [already_there]
}

test "a refusal is in sight on a phone, even from the top of the form" {
  tab = open_board(anns_move())
  tab.resize(390, 600)
  open_deal(tab, 2)
  tab.click("Edit")
  tab.type("Seller", "Ann Lee")
  enter(tab, "Address", "1 Elm Street")
  (form, message) = (tab.bounding_box(css(".deal-form")), tab.bounding_box(css("form .alert")))
  expect form.y <= message.y and message.y + message.height <= form.y + form.height
}

test "a sale can't be added again with other spaces, or with characters that draw nothing" {
  (address, seller) = each(
    ("1  Elm Street", "Ann Lee"),
    ("1\u{a0}Elm Street", "Ann Lee"),
    ("1 Elm\u{200b} Street", "Ann Lee"),
    ("1 Elm Str\u{ad}eet", "Ann Lee"),
    ("\u{202a}1 Elm Street\u{202c}", "Ann Lee"),
    ("1 Elm Street", "Ann  Lee"),
  )
  board = anns_short_move(day: today)
  tab = open_board(board)
  add_deal(tab, sale_to_eve(address, seller))
  expect tab.texts(css("form .alert")) == [already_there] and saved_board(tab) == board
  expect findings(tab) == [anns_shortfall]
}

test "a space in another place, or another spelling, makes another sale" {
  tab = open_board(anns_short_move(day: today))
  for address in ["12 3rd Street", "1 23rd Street", "1 Elm St"] {
    add_deal(tab, sale_to_eve(address, "Ann Lee"))
    tab.click("Done")
  }

  expect saved_board(tab).deals.size == 5 and warnings(tab) == []
}

test "a board that was saved with a doubled space in a second entry has that sale twice" {
  tab = open_board(entered_twice(address: "1  Elm Street", seller: "Ann Lee"))
  expect warnings(tab) == [more_than_once]
  for id in 1..=3 { expect_no_closing(tab, id) }
  open_deal(tab, 3)
  tab.click("Remove")
  expect warnings(tab) == [] and findings(tab) == [anns_shortfall]
}
