// What the page's tests share: ways to open the page, to work it and to read it back.
import json
import test_tabs { BrowserTab, css, open_blank_tab, role }
import time { Date }
import ../rules/board { Board }
import ../rules/deal { Day, Deal }

// Opens the page in a browser that has this board saved.
pub fn open_board(board: Board) -> BrowserTab { open_stored(json.encode(board)) }

pub fn open_stored(text: Str) -> BrowserTab {
  tab = open_blank_tab()
  tab.store(:local, "board", text)
  tab.visit("/")
  tab
}

// Saves a board as another tab would, while this one is asleep.
pub fn save_unheard(tab: BrowserTab, board: Board) {
  tab.store(:local, "board", json.encode(board), is_heard: false)
}

pub fn click_each(tab: BrowserTab, targets: [Str]) {
  for target in targets { tab.click(target) }
}

pub fn enter(tab: BrowserTab, field: Str, text: Str) {
  tab.type(field, text)
  tab.press("enter")
}

// For the deal whose details are open.
pub fn set_stage(tab: BrowserTab, stage: Str) { tab.click(role(:button, stage)) }

pub fn suppose_collapse(tab: BrowserTab, address: Str) {
  tab.type("Deal to try", address)
  tab.click("…falls through")
}

// Types a deal into a new form. What the deal doesn't have is left blank.
pub fn fill_in_deal(tab: BrowserTab, deal: Deal) {
  tab.type("Address", deal.address)
  tab.type("Closing date", as_typed(deal.day))
  if deal.deadline is some(day) { tab.type("Deadline", as_typed(day)) }
  tab.type("Seller", deal.seller)
  tab.type("Buyer", deal.buyer)
  for (field, sum) in [
    ("Sale price", deal.price),
    ("Mortgage payoff and costs", deal.payoff),
    ("Cash needed to close", deal.cash_needed),
    ("Buyer's own cash", deal.own_cash),
  ] {
    if sum > 0 { tab.type(field, "{sum}") }
  }
}

fn as_typed(day: Day) -> Text { "{Date.from_day_number(day)}" }

// If the deal is accepted, its details are left open.
pub fn add_deal(tab: BrowserTab, deal: Deal) {
  tab.click("Add deal")
  fill_in_deal(tab, deal)
  tab.click("Save deal")
}

pub fn open_backup(tab: BrowserTab, bytes: [u8]) {
  click_each(tab, ["Board", "Open a backup"])
  tab.add_file("closings.json", "application/json", bytes)
  tab.drop_files(css(".drop-zone"), ["closings.json"])
}

// Downloads a backup, empties the board, and opens the backup.
pub fn go_through_backup(tab: BrowserTab) {
  click_each(tab, ["Board", "Download a backup", "Board", "Start an empty board", "Replace"])
  open_backup(tab, tab.downloads()[0].body)
}

pub fn saved_board(tab: BrowserTab) -> Board {
  json.decode<Board>(tab.stored(:local, "board") else panic("the test saved a board"))
}

// The dates that are drawn on the timelines.
pub fn markers(tab: BrowserTab) -> List<Text> { tab.texts(css(".marker")) }
pub fn first_chain(tab: BrowserTab) -> List<Text> { tab.texts(css(".chain:first-of-type .marker")) }

// The lines under "Households at risk".
pub fn findings(tab: BrowserTab) -> List<Text> { tab.texts(css(".households li p")) }
pub fn badges(tab: BrowserTab) -> List<Text> { tab.texts(css(".households .badge")) }

// What the chosen deal can slip, lose and stall.
pub fn limits(tab: BrowserTab) -> List<Text> { tab.texts(css(".control small")) }

// The two lines of the what-if's bar. Each is empty while there's no bar.
pub fn verdict(tab: BrowserTab) -> Text { tab.texts(css(".what-if-bar strong")).join("\n") }
pub fn small_print(tab: BrowserTab) -> Text { tab.texts(css(".what-if-bar small")).join("\n") }
pub fn has_what_if(tab: BrowserTab) -> Bool { tab.count(css(".what-if-bar")) > 0 }

// The top of a deal's details.
pub fn status(tab: BrowserTab) -> Text { tab.texts(css(".details .status")).join("\n") }
pub fn deal_dates(tab: BrowserTab) -> List<Text> { tab.texts(css(".dates div")) }

// What each of its links says of its wire.
pub fn payments(tab: BrowserTab) -> List<Text> { tab.texts(css(".payment")) }
