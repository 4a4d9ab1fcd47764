import test_tabs { BrowserTab, css, open_blank_tab, open_tab, role }
import ../rules/helpers { board_of, home, needing, today }
import ../rules/deal { DealId }

with test_tabs

fn pick(tab: BrowserTab, item: Str) {
  tab.click("Board")
  tab.click(item)
}

fn open_file(tab: BrowserTab, bytes: [u8]) {
  pick(tab, "Open a backup")
  tab.add_file("closings.json", "application/json", bytes)
  tab.drop_files(css(".drop-zone"), ["closings.json"])
}

test "an empty board says what to do, and a backup fills it again" {
  tab = open_tab("/")
  pick(tab, "Download a backup")
  tab.click("Start your own")
  expect tab.is_visible("No deals yet")
  open_file(tab, tab.downloads()[0].body)
  expect tab.is_visible("5 deals, done by Mar 18")
}

test "a file that isn't a backup, or that spends proceeds twice, is refused" {
  // The Okafors spend $102,300, and the file then says that their sale brought far less.
  var spent = sample.board(today)
  spent.close(2, today, today)
  overspent = backup.write(spent).replace("198420.18", "298420.18")
  tab = open_tab("/")
  open_file(tab, each(`{}`, overspent).bytes)
  expect tab.is_visible("That file isn't a sound backup, so nothing has changed.")
  expect tab.stored(:local, "board") is none
}

test "only finished chains are cleared, and real work isn't replaced without asking" {
  var work = board_of([home(), needing(5), home(), needing(5)], [(1, 2), (3, 4)])
  for id in 1..=3 { work.close(DealId(id), today, today) }
  tab = open_tab("/")
  open_file(tab, backup.write(work).bytes)
  pick(tab, "Clear finished chains")
  expect tab.is_visible("Cleared 2 closed deals.")
  pick(tab, "Load the sample")
  expect tab.is_visible("Replace the 2 deals on this board?")
  tab.click("Cancel")
  expect tab.texts(css(".marker")) == ["Mar 1", "Mar 11"]
}

test "a damaged save is reported" {
  tab = open_blank_tab()
  tab.store(:local, "board", "not a board")
  tab.visit("/")
  expect tab.has_text(role(:alert), "can't be read")
}
