import json
import test_tabs { BrowserTab, css, open_tab, wait }
import ../rules/deal { Deal }
import ../rules/helpers { board_of, home, needing, today }
import ./pages { deal_dates, open_board, save_unheard, set_stage, status }

with test_tabs

fn obstacles(tab: BrowserTab) -> List<Text> { tab.texts(css(".closing .alert")) }

test "a purchase can't be closed ahead of its sale" {
  tab = open_tab("/")
  tab.click("220 Harbor View")
  set_stage(tab, "Financed")
  set_stage(tab, "Closed")
  expect obstacles(tab) == ["The sale of 14 Alder Lane has to close first."]
  expect tab.is_disabled("Close the deal")
}

test "a closing is dated between its sale and today, and then locks what it spent" {
  tab = open_tab("/")
  tab.click("14 Alder Lane")
  set_stage(tab, "Closed")
  expect tab.texts(css(".closing small")) == ["Spends $102,300.00 from 7 Foundry Loft"]
  tab.type("Day it closed", "2027-02-25")
  expect obstacles(tab) == ["That's before the sale of 7 Foundry Loft closed."]
  tab.type("Day it closed", "2027-03-02")
  expect obstacles(tab) == ["Enter today's date or an earlier one."]
  tab.type("Day it closed", "2027-02-27")
  tab.click("Close the deal")
  expect tab.texts(css(".dates dd"))[0] == "Feb 27" and tab.count(css(".terms")) == 0
  tab.click(css(".details .address", text: "7 Foundry Loft"))
  set_stage(tab, "Financed")
  expect tab.is_visible("14 Alder Lane has closed with linked proceeds. Reopen it first.")
}

test "tomorrow's closing can be recorded once tomorrow has come" {
  tab = open_board(board_of([home()], []))
  tab.click("1 Elm St")
  set_stage(tab, "Closed")
  tab.type("Day it closed", "2027-03-02")
  expect tab.is_disabled("Close the deal")
  wait(24h)
  tab.click("Close the deal")
  expect tab.texts(css(".dates dd"))[0] == "Mar 2"
}

test "a board from a clock that's a day ahead still opens, and its purchase has to wait" {
  var board = board_of([home(), home(address: "2 Oak Rd")], [(1, 2)])
  board.close(1, today + 1, today + 1)
  tab = open_board(board)
  tab.click("2 Oak Rd")
  set_stage(tab, "Closed")
  expect obstacles(tab) == ["That's before the sale of 1 Elm St closed."]
}

test "a circle closes together once all of it is financed, and reopens together" {
  tab = open_tab("/")
  tab.click("3 Millpond Way")
  set_stage(tab, "Closed")
  expect obstacles(tab) == ["410 Summit Avenue isn't financed yet."]
  tab.click("Cancel")
  tab.click(css(".details .address", text: "410 Summit Avenue"))
  set_stage(tab, "Financed")
  set_stage(tab, "Closed")
  tab.click("Close 3 deals together")
  expect tab.count(css(".chain")) == 2 and tab.count(css(".joint-flag")) == 0
  set_stage(tab, "Inspected")
  expect tab.count(css(".joint-flag")) == 1
  expect tab.is_visible("The closing on Mar 1 was taken back, for its whole circle.")
  expect tab.texts(css(".chain:nth-of-type(2) .marker")) == ["Mar 23", "Mar 23", "Mar 23"]
}

test "two tabs can't both close the same deal" {
  (first, second) = (open_tab("/"), open_tab("/"))
  for tab in [first, second] {
    tab.click("14 Alder Lane")
    set_stage(tab, "Closed")
  }

  first.click("Close the deal")
  expect obstacles(second) == ["14 Alder Lane has closed. Reopen it to change it."]
}

test "proceeds can't be spent again by a tab that hasn't yet heard of another's closing" {
  deals = [home(), Deal { ..needing(60_000), address: "2 Oak Rd" }, needing(60_000)]
  var board = board_of(deals, [(1, 2), (1, 3)])
  board.close(1, today, today)
  tab = open_board(board)
  tab.click("2 Oak Rd")
  set_stage(tab, "Closed")

  // The other tab lets the third deal go first.
  board.unlink(1, 2)
  board.close(3, today, today)
  board.link(1, 2)
  save_unheard(tab, board)
  expect obstacles(tab) == []
  tab.click("Close the deal")
  expect obstacles(tab) == ["The buyer of 2 Oak Rd is $20,000.00 short."]
  expect tab.stored(:local, "board") == json.encode(board)
}

test "a statement and a closing show the saved figures during a what-if" {
  deals = [needing(5), Deal { ..needing(100_000), address: "2 Oak Rd" }]
  tab = open_board(board_of(deals, [(1, 2), (2, 1)]))
  tab.type("Price cut in dollars", "1000")
  expect tab.texts(css(".totals dd"))[0] == "$1,000.00"
  tab.click("2 Oak Rd")
  statement: List<Text> = ["$100,000.00", "$0.00", "-$100,000.00", "$0.00"]
  expect tab.texts(css(".buyer .number")) == statement
  set_stage(tab, "Closed")
  expect tab.texts(css(".closing small"))
    == ["Spends $5.00 from 2 Oak Rd", "Spends $100,000.00 from 1 Elm St"]
  tab.click("Close 2 deals together")
  expect tab.texts(css(".buyer .number")) == statement
}

test "a closing that's taken back leaves the deal on the day that was agreed" {
  tab = open_board(board_of([Deal { ..home(), deadline: today + 5 }], []))
  tab.click("1 Elm St")
  set_stage(tab, "Closed")
  tab.click("Close the deal")
  tab.reload()
  tab.click("Stages")
  tab.click("1 Elm St")
  set_stage(tab, "Financed")
  expect deal_dates(tab) == ["Agreed for Mar 11", "Deadline Mar 6"]
  expect status(tab) == "5 days past its deadline"
  expect tab.is_visible("The closing on Mar 1 was taken back.")
}
