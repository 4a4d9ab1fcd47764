import json
import test_tabs { BrowserTab, css, open_tab, role }
import ../rules/backup
import ../rules/board { Board }
import ../rules/deal { Deal, DealId }
import ../rules/helpers {
  anns_deals_today, anns_move, anns_purchase, anns_sale, board_of, today, with_sellers,
}
import ./pages { open_board }

with test_tabs

const already_there = "The sale of 1 Elm Street by Ann Lee is already on the board."
const more_than_once = "The sale of 1 Elm Street by Ann Lee is on the board more than once."

fn saved(tab: BrowserTab) -> Board {
  json.decode<Board>(tab.stored(:local, "board") else panic("the test saved a board"))
}

fn warnings(tab: BrowserTab) -> List<Text> { tab.texts(css(".repeat")) }
fn open_deal(tab: BrowserTab, id: Int) { tab.click(css("li:has(#track-{id}) .address")) }

fn add_sale_to_eve(tab: BrowserTab, address: Str, seller: Str) {
  tab.click("Add deal")
  tab.type("Address", address)
  tab.type("Closing date", "2027-03-05")
  tab.type("Seller", seller)
  tab.type("Buyer", "Eve Wu")
  tab.type("Sale price", "400,000")
  tab.click("Save deal")
}

test "a sale can't be added again, or made by an edit, whether it's open or closed" {
  var board = anns_move()
  if each(false, true) { board.close(1, today, today) }
  tab = open_board(board)
  add_sale_to_eve(tab, "1 elm street", "ann lee")
  expect saved(tab) == board
  expect tab.texts(css("form .alert")) == [already_there]
  expect ["Address", "Closing date", "Seller", "Buyer"].map(field => tab.value(field))
    == ["1 elm street", "2027-03-05", "ann lee", "Eve Wu"]

  tab.type("Seller", "Bob Ray")
  tab.click("Save deal")
  expect saved(tab).deals.size == 3
  tab.click("Edit")
  tab.type("Seller", "ANN LEE")
  tab.click("Save deal")
  expect tab.texts(css("form .alert")) == [already_there] and tab.value("Seller") == "ANN LEE"
  expect saved(tab).deal(3).seller == "Bob Ray"
}

test "a sale that fell through can be replaced, and isn't back on until the other has gone" {
  tab = open_board(anns_move())
  open_deal(tab, 1)
  tab.click("It fell through")
  tab.click("Done")
  add_sale_to_eve(tab, "1 Elm Street", "Ann Lee")
  tab.click("Done")
  open_deal(tab, 1)
  tab.click("It's back on")
  expect saved(tab).deal(1).has_collapsed and tab.is_visible(already_there)
  tab.click("Done")
  open_deal(tab, 3)
  tab.click("Remove")
  open_deal(tab, 1)
  tab.click("It's back on")
  expect saved(tab).deals.values() == [anns_sale(), anns_purchase()]
}

// Deals 1 and 3 are the same sale, and both are linked to deal 2.
fn entered_twice(closed: [DealId] = []) -> Board {
  again = Deal { ..anns_sale(), address: "1 ELM STREET", seller: "Someone" }
  var board = board_of([anns_sale(), anns_purchase(), again], [(1, 2), (3, 2)])
  for id in closed { board.close(id, today, today) }
  with_sellers(board, ["Ann Lee", "Cy Fox", "ann lee"])
}

fn expect_no_closing(tab: BrowserTab, id: Int) {
  open_deal(tab, id)
  tab.click(role(:button, "Closed"))
  expect tab.texts(css(".closing .alert")) == [more_than_once] and tab.is_disabled("Close the deal")
  tab.click("Cancel")
  tab.click("Done")
}

test "a board that has a sale twice opens with a warning, and waits for one to be removed" {
  tab = open_board(entered_twice())
  for id in 1..=3 { expect_no_closing(tab, id) }
  expect tab.texts(css(".totals dd"))[0] == "$0.00"
  for screen in ["Stages", "Closing order", "Chains"] {
    tab.click(screen)
    expect warnings(tab) == [more_than_once]
  }

  open_deal(tab, 3)
  tab.click("Edit")
  tab.type("Sale price", "390,000")
  tab.click("Save deal")
  expect saved(tab).deal(3).price == 390_000
  tab.click("Remove")
  expect warnings(tab) == []
  expect tab.texts(css(".households li p")) == ["$100,000.00 short of the cash to buy 2 Oak Road"]
  open_deal(tab, 1)
  tab.click(role(:button, "Closed"))
  tab.click("Close the deal")
  expect saved(tab).deal(1).is_closed()
}

test "a purchase can't close on a sale that has closed twice" {
  tab = open_board(entered_twice(closed: [1, 3]))
  expect_no_closing(tab, 2)
  expect warnings(tab) == [more_than_once]
}

test "a backup opens with its warning, even if both entries' proceeds have been spent" {
  board = entered_twice(closed: [1, 3, 2])
  tab = open_tab("/")
  tab.click("Board")
  tab.click("Open a backup")
  tab.add_file("closings.json", "application/json", backup.write(board).bytes)
  tab.drop_files(css(".drop-zone"), ["closings.json"])
  expect saved(tab) == board and warnings(tab) == [more_than_once]
}

test "the warning goes when an entry has fallen through, and not when that's only supposed" {
  tab = open_board(entered_twice())
  tab.click("…falls through")
  expect warnings(tab) == [more_than_once]
  tab.click("Keep changes")
  expect warnings(tab) == []
}

test "two tabs can't both add the same sale" {
  first = open_board(board_of([anns_purchase()], []))
  second = open_tab("/")
  for tab in [first, second] {
    tab.click("Add deal")
    tab.type("Address", "1 Elm Street")
    tab.type("Closing date", "2027-03-05")
    tab.type("Seller", "Ann Lee")
    tab.type("Buyer", "Bob Ray")
    tab.type("Sale price", "400,000")
  }

  for tab in [first, second] { tab.click("Save deal") }
  expect saved(first).deals.size == 2 and second.texts(css("form .alert")) == [already_there]
}

test "a refusal is in sight on a phone, even from the top of the form" {
  tab = open_board(anns_move())
  tab.resize(390, 600)
  open_deal(tab, 2)
  tab.click("Edit")
  tab.type("Seller", "Ann Lee")
  tab.type("Address", "1 Elm Street")
  tab.press("enter")
  (form, message) = (tab.bounding_box(css(".deal-form")), tab.bounding_box(css("form .alert")))
  expect form.y <= message.y and message.y + message.height <= form.y + form.height
}

const anns_shortfall = "$80,000.00 short of the cash to buy 2 Oak Road"

test "a sale can't be added again with other spaces, or with characters that draw nothing" {
  (address, seller) = each(
    ("1  Elm Street", "Ann Lee"),
    ("1\u{a0}Elm Street", "Ann Lee"),
    ("1 Elm\u{200b} Street", "Ann Lee"),
    ("1 Elm Str\u{ad}eet", "Ann Lee"),
    ("\u{202a}1 Elm Street\u{202c}", "Ann Lee"),
    ("1 Elm Street", "Ann  Lee"),
  )
  board = board_of(anns_deals_today(), [(1, 2)])
  tab = open_board(board)
  add_sale_to_eve(tab, address, seller)
  expect tab.texts(css("form .alert")) == [already_there] and saved(tab) == board
  expect tab.texts(css(".households li p")) == [anns_shortfall]
}

test "a space in another place, or another spelling, makes another sale" {
  tab = open_board(board_of(anns_deals_today(), [(1, 2)]))
  for address in ["12 3rd Street", "1 23rd Street", "1 Elm St"] {
    add_sale_to_eve(tab, address, "Ann Lee")
    tab.click("Done")
  }

  expect saved(tab).deals.size == 5 and warnings(tab) == []
}

test "a board that was saved with a doubled space in a second entry has that sale twice" {
  again = Deal { ..anns_deals_today()[0], address: "1  Elm Street", seller: "Someone" }
  board = board_of(anns_deals_today() + [again], [(1, 2), (3, 2)])
  tab = open_board(with_sellers(board, ["Ann Lee", "Cy Fox", "Ann Lee"]))
  expect warnings(tab) == [more_than_once]
  for id in 1..=3 { expect_no_closing(tab, id) }
  open_deal(tab, 3)
  tab.click("Remove")
  expect warnings(tab) == [] and tab.texts(css(".households li p")) == [anns_shortfall]
}
