import json
import test_tabs { BrowserTab, open_blank_tab }
import ../rules/board { Board }

// Opens the page in a browser that has this board saved.
pub fn open_board(board: Board) -> BrowserTab {
  tab = open_blank_tab()
  tab.store(:local, "board", json.encode(board))
  tab.visit("/")
  tab
}
