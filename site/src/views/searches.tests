// A search compares names too, so it finds what reads the same as what was typed.
import random
import test_tabs { css, role }
import ../rules/deal { Deal }
import ../rules/helpers { board_of, elm, home, oak }
import ../rules/spelling { disguised }
import ./pages { enter, open_board }

with test_tabs

test "a sale is found by its seller or its address, however either side is spaced" {
  set_time_limit(120s)
  var dice = random.new(each(0..6))
  sale = Deal {
    ..home(address: disguised("1 Elm Street", edit dice)),
    seller: disguised("Ann Lee", edit dice),
  }

  tab = open_board(board_of([sale, home(address: "2 Oak Road"), home(address: "3 Fir Lane")], []))
  searches = ["Ann Lee", "Elm Street"].flat_map(name => [name, disguised(name, edit dice)])
  tab.click("Closing order")
  for search in searches {
    enter(tab, "Find a home or a household", search)
    expect tab.count(css(".order .address")) == 1
  }

  tab.click("Chains")
  tab.click("2 Oak Road")
  for search in searches {
    tab.type("Link a sale", search)
    expect tab.count(css(".details [role=option]")) == 1
  }
}

test "the closing order's search also finds the purchase that waits for an oddly spelled sale" {
  deals = [
    home(address: "1 Elm Str\u{ad}\u{200b}\u{202c}eet"),
    home(address: "2 Oak Road"),
    home(address: "3 Fir"),
  ]
  tab = open_board(board_of(deals, [(1, 2)]))
  tab.click("Closing order")
  enter(tab, "Find a home or a household", "Street")
  expect tab.texts(css(".order .address")) == [deals[0].address, "2 Oak Road"]
}

test "a search ignores accents, and a sort ignores a doubled space" {
  deals = [Deal { ..elm(), seller: "René Roy" }, oak(), home(address: "1  Fir Lane")]
  tab = open_board(board_of(deals, []))
  tab.click("Closing order")
  enter(tab, "Find a home or a household", "rene")
  expect tab.texts(css(".order .address")) == ["1 Elm Street"]
  enter(tab, "Find a home or a household", "")
  tab.click(role(:button, "Home"))
  expect tab.texts(css(".order .address")) == ["1 Elm Street", "1 Fir Lane", "2 Oak Road"]

  tab.click("2 Oak Road")
  tab.type("Link a sale", "rene")
  expect tab.texts(css(".details [role=option]")) == ["1 Elm Street, sold by René Roy"]
  tab.type("Link a sale", "zzz")
  expect tab.is_visible("No other sale matches.")
}
