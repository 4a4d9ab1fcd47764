import test_tabs { css, open_tab }
import ../rules/deal { Deal, DealId }
import ../rules/helpers {
  board_of, elm, home, lost, march, needing, purchase, today, with_own_buyers,
}
import ./pages { click_each, markers, open_backup, open_board, saved_board, set_stage }

with test_tabs

test "an empty board says what to do, and a backup fills it again" {
  tab = open_tab("/")
  click_each(tab, ["Board", "Download a backup"])
  tab.click("Start your own")
  expect tab.is_visible("No deals yet")
  open_backup(tab, tab.downloads()[0].body)
  expect tab.is_visible("5 deals, done by Mar 18")
}

test "a file that isn't a backup, or that spends proceeds twice, is refused" {
  // The Okafors spend $102,300, and the file then says that their sale brought far less.
  var spent = sample.board(today)
  spent.close(2, today, today)
  overspent = backup.write(spent).replace("198420.18", "298420.18")
  tab = open_tab("/")
  open_backup(tab, each(`{}`, overspent).bytes)
  expect tab.is_visible("That file isn't a sound backup, so nothing has changed.")
  expect tab.stored(:local, "board") is none
}

test "only finished chains are cleared, and real work isn't replaced without asking" {
  var work = board_of(with_own_buyers([home(), needing(5), home(), needing(5)]), [(1, 2), (3, 4)])
  for id in 1..=3 { work.close(DealId(id), today, today) }
  tab = open_tab("/")
  open_backup(tab, backup.write(work).bytes)
  click_each(tab, ["Board", "Clear finished chains"])
  expect tab.is_visible("Cleared 2 closed deals.")
  click_each(tab, ["Board", "Load the sample"])
  expect tab.is_visible("Replace the 2 deals on this board?")
  tab.click("Cancel")
  expect markers(tab) == ["Mar 1", "Mar 11"]
}

test "a lone deal is cleared once it has closed, and the keys undo and redo that" {
  tab = open_board(board_of([elm()], []))
  click_each(tab, ["Board", "Clear finished chains"])
  expect tab.is_visible("No chain has finished closing yet.") and tab.is_visible("What if")
  tab.click("1 Elm Street")
  set_stage(tab, "Closed")
  click_each(tab, ["Close the deal", "Done"])
  expect tab.is_visible("Every deal has closed. You'll find them under Stages.")
  tab.click("Closing order")
  expect tab.is_visible("Nothing is waiting to close.") and not tab.is_visible("What if")
  closed = saved_board(tab)

  click_each(tab, ["Board", "Clear finished chains"])
  expect tab.is_visible("Cleared 1 closed deal.") and tab.is_visible("No deals yet")
  tab.press("ctrl+z")
  expect saved_board(tab) == closed and not tab.is_visible("No deals yet")
  tab.press("ctrl+shift+z")
  expect saved_board(tab).deals.is_empty() and tab.is_visible("No deals yet")
}

test "clearing doesn't hide a buyer who is still waiting for their keys" {
  waiting = Deal { ..purchase("Ann", "1 Elm St", march(1)), housed_until: march(10), stay_days: 20 }
  var work = board_of([waiting], [])
  work.close(1, today, today)
  tab = open_board(work)
  click_each(tab, ["Board", "Clear finished chains"])
  expect tab.texts(css(".households strong")) == ["Nowhere to stay for 11 nights"]
  expect tab.has_text(css("body"), "Kept 1 closed deal, for someone who has nowhere to stay")
}

test "clearing doesn't put out a buyer who has moved in at their second try" {
  first_try = lost(Deal { ..purchase("Ann", "1 Elm St", march(1)), housed_until: march(10) })
  var work = board_of([first_try, purchase("Ann", "2 Oak Rd", march(1))], [])
  work.close(2, today, today)
  tab = open_board(work)
  click_each(tab, ["Board", "Clear finished chains"])
  expect tab.texts(css(".households strong")) == []
}
