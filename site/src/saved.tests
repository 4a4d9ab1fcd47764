// Saving the board, opening it again, and sharing it with other tabs.
import json
import test_tabs { css, role }
import ./rules/board { Board }
import ./rules/deal { Deal }
import ./rules/helpers { anns_move, board_of, home, today }
import ./rules/sample
import ./views/pages { open_board, open_stored, payments, save_unheard, saved_board, set_stage }

with test_tabs

test "Undo doesn't erase a deal that was added while this tab was asleep" {
  tab = open_board(board_of([home()], []))
  tab.type("Days of delay", "1")
  tab.click("Keep changes")
  save_unheard(tab, board_of([home(), home(address: "2 Oak Rd")], []))
  tab.click("Undo")
  tab.reload()
  expect tab.texts(css(".chain .address")) == ["1 Elm St", "2 Oak Rd"]
}

// Each is the buttons that lead up to a save, and then the one that makes it.
const saves: List<List<Text>> = [
  ["Undo"],
  ["Undo", "Redo"],
  ["1 Elm St", "Edit", "Save deal"],
  ["1 Elm St", "Inspected"],
  ["1 Elm St", "Closed", "Close the deal"],
  ["1 Elm St", "It fell through"],
  ["1 Elm St", "Remove"],
  ["2 Oak Rd", "Lives at 1 Elm St"],
  ["2 Oak Rd", "Unlink 1 Elm St"],
  ["…falls through", "Keep changes"],
  ["Board", "Clear finished chains"],
  ["Board", "Start an empty board", "Replace"],
]

// The closed deal has a household of its own, so that it can be cleared.
fn board_at(addresses: [Str; 3]) -> Board {
  deals = addresses.map(address => Deal { ..home(address: address), buyer: "Buyer of {address}" })
  var made = board_of(deals, [(1, 2)])
  made.close(3, today, today)
  made
}

test "nothing is saved over a board that this tab hasn't shown" {
  set_time_limit(120s)
  buttons = saves[each(0..saves.size)]
  tab = open_board(board_at(["1 Elm St", "2 Oak Rd", "3 Fir Ln"]))
  tab.type("Days of delay", "1")
  tab.click("Keep changes")
  for button in buttons[..buttons.size - 1] { tab.click(button) }

  other = board_at(["4 Ash Ct", "5 Yew Way", "6 Bay Row"])
  save_unheard(tab, other)
  tab.click(buttons[buttons.size - 1])
  expect tab.stored(:local, "board") == json.encode(other)
  expect tab.is_visible("Another tab had changed the board, so that wasn't saved.")
  expect tab.texts(css(".chain .address")) == ["4 Ash Ct", "5 Yew Way"]
}

test "a tab that's returned to shows what was saved meanwhile, and can't undo it" {
  tab = open_board(board_of([home()], []))
  tab.type("Days of delay", "1")
  tab.click("Keep changes")
  tab.hide()
  save_unheard(tab, board_of([home(address: "2 Oak Rd")], []))
  tab.show()
  expect tab.texts(css(".chain .address")) == ["2 Oak Rd"] and tab.is_disabled("Undo")
}

test "a damaged save is reported" {
  tab = open_stored("not a board")
  expect tab.has_text(role(:alert), "can't be read")
}

test "a save that can't be read is left alone until the next one, and is then set aside" {
  warning = "The board that was saved in this browser can't be read, so this is the sample."
  tab = open_stored("nonsense")
  expect tab.is_visible(warning) and tab.stored(:local, "board") == "nonsense"
  tab.click("14 Alder Lane")
  set_stage(tab, "Inspected")
  var changed = sample.board(today)
  changed.revise(2, Deal { ..changed.deal(2), stage: :inspected })
  expect not tab.is_visible(warning) and saved_board(tab) == changed
  expect tab.stored(:local, "board.unread") == "nonsense"
}

test "with storage full, a change shows with a warning, and is gone after a reload" {
  stage = css(".details [aria-pressed=true]")
  tab = open_board(anns_move())
  tab.set_storage_full(true)
  tab.click("2 Oak Road")
  set_stage(tab, "Inspected")
  expect tab.texts(stage) == ["Inspected"]
  expect tab.is_visible("Your changes couldn't be saved on this device.")
  tab.reload()
  tab.click("2 Oak Road")
  expect tab.texts(stage) == ["Financed"]
}

// The page wrote this before it had wires. Day 20,877 is Sunday, February 28.
const older_board = `{"deals":[`
  + `[1,{"address":"1 Elm Street","seller":"Ann Lee","buyer":"Bob Ray","stage":"closed",`
  + `"has_collapsed":false,"day":20877,"agreed_day":20882,"price":400000.00,"payoff":300000.00,`
  + `"stay_days":0,"cash_needed":0.00,"own_cash":0.00}],`
  + `[2,{"address":"2 Oak Road","seller":"Cy Fox","buyer":"Ann Lee","stage":"closed",`
  + `"has_collapsed":false,"day":20877,"agreed_day":20882,"price":500000.00,"payoff":200000.00,`
  + `"stay_days":0,"cash_needed":100000.00,"own_cash":0.00}]],`
  + `"links":[{"sale":1,"purchase":2,"is_move":true,"amount":100000.00}],"next_id":3}`

test "an older board opens with its Sunday closings, and its link has no days to wire" {
  tab = open_stored(older_board)
  tab.click("Stages")
  expect tab.texts(css(".stage-closed .figures"))
    == ["Feb 28 · $400,000.00", "Feb 28 · $500,000.00"]
  tab.click("2 Oak Road")
  set_stage(tab, "Financed")
  expect tab.value("Days to wire from 1 Elm Street") == "0" and payments(tab) == []
}
