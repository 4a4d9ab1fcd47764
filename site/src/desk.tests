import json
import test_tabs { BrowserTab, css }
import ./rules/helpers { board_of, home }
import ./views/pages { open_board }

with test_tabs

// A tab that's frozen, or that the Back button returns to, isn't told of what others have saved.
fn save_unheard(tab: BrowserTab, board: Board) {
  tab.store(:local, "board", json.encode(board), is_heard: false)
}

test "Undo doesn't erase a deal that was added while this tab was asleep" {
  tab = open_board(board_of([home()], []))
  tab.type("Days of delay", "1")
  tab.click("Keep changes")
  save_unheard(tab, board_of([home(), home(address: "2 Oak Rd")], []))
  tab.click("Undo")
  tab.reload()
  expect tab.texts(css(".chain .address")) == ["1 Elm St", "2 Oak Rd"]
}
