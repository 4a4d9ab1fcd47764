import json
import random
import test_tabs { BrowserTab, css }
import ./rules/deal { Deal }
import ./rules/helpers { board_of, home, today }
import ./views/pages { has_what_if, markers, open_board, save_unheard }

with test_tabs

test "Undo doesn't erase a deal that was added while this tab was asleep" {
  tab = open_board(board_of([home()], []))
  tab.type("Days of delay", "1")
  tab.click("Keep changes")
  save_unheard(tab, board_of([home(), home(address: "2 Oak Rd")], []))
  tab.click("Undo")
  tab.reload()
  expect tab.texts(css(".chain .address")) == ["1 Elm St", "2 Oak Rd"]
}

// Each is the buttons that lead up to a save, and then the one that makes it.
const saves: List<List<Text>> = [
  ["Undo"],
  ["Undo", "Redo"],
  ["1 Elm St", "Edit", "Save deal"],
  ["1 Elm St", "Inspected"],
  ["1 Elm St", "Closed", "Close the deal"],
  ["1 Elm St", "It fell through"],
  ["1 Elm St", "Remove"],
  ["2 Oak Rd", "Lives at 1 Elm St"],
  ["2 Oak Rd", "Unlink 1 Elm St"],
  ["…falls through", "Keep changes"],
  ["Board", "Clear finished chains"],
  ["Board", "Start an empty board", "Replace"],
]

// The closed deal has a household of its own, so that it can be cleared.
fn board_at(addresses: [Str; 3]) -> Board {
  deals = addresses.map(address => Deal { ..home(address: address), buyer: "Buyer of {address}" })
  var made = board_of(deals, [(1, 2)])
  made.close(3, today, today)
  made
}

test "nothing is saved over a board that this tab hasn't shown" {
  set_time_limit(120s)
  buttons = saves[each(0..saves.size)]
  tab = open_board(board_at(["1 Elm St", "2 Oak Rd", "3 Fir Ln"]))
  tab.type("Days of delay", "1")
  tab.click("Keep changes")
  for button in buttons[..buttons.size - 1] { tab.click(button) }

  other = board_at(["4 Ash Ct", "5 Yew Way", "6 Bay Row"])
  save_unheard(tab, other)
  tab.click(buttons[buttons.size - 1])
  expect tab.stored(:local, "board") == json.encode(other)
  expect tab.is_visible("Another tab had changed the board, so that wasn't saved.")
  expect tab.texts(css(".chain .address")) == ["4 Ash Ct", "5 Yew Way"]
}

test "a tab that's returned to shows what was saved meanwhile, and can't undo it" {
  tab = open_board(board_of([home()], []))
  tab.type("Days of delay", "1")
  tab.click("Keep changes")
  tab.hide()
  save_unheard(tab, board_of([home(address: "2 Oak Rd")], []))
  tab.show()
  expect tab.texts(css(".chain .address")) == ["2 Oak Rd"] and tab.is_disabled("Undo")
}

test "Undo brings back a deal that was removed during a what-if, and leaves the what-if" {
  tab = open_board(board_of([home(), home(address: "2 Oak Rd")], []))
  tab.type("Days of delay", "9")
  tab.click("2 Oak Rd")
  tab.click("Remove")
  tab.click("Undo")
  expect markers(tab) == ["Mar 22", "Mar 11"]
}

test "a what-if is undone before a change that was saved ahead of it" {
  tab = open_board(board_of([home(), home(address: "2 Oak Rd"), home(address: "3 Fir Ln")], []))
  for address in ["3 Fir Ln", "2 Oak Rd"] {
    tab.click(address)
    tab.click("Remove")
    if address == "3 Fir Ln" { tab.type("Days of delay", "9") }
  }

  for _ in 0..2 { tab.click("Undo") }
  expect markers(tab) == ["Mar 11", "Mar 11"]
}

type Move = suppose | edit_deal | remove_deal | undo

fn figures(tab: BrowserTab) -> List<Text> { tab.texts(css(".chain li")) }

// The what-if is about the first deal, and the saved changes are to the last.
test "Undo takes back whatever was done last" {
  set_time_limit(120s)
  var dice = random.new(u64(each(0..8)))
  moves =
    List.filled_by(12, _ => if dice.below(3) == 0 { Move.undo } else { Move.all[dice.below(4)] })
  tab = open_board(board_of(List.filled_by(13, i => home(address: "{i + 1} Elm St")), []))
  var earlier = List<List<Text>>()
  for turn, move in moves {
    if move == :undo {
      expect tab.is_disabled("Undo") == earlier.is_empty()
      was = earlier.pop() else continue
      tab.click("Undo")
      expect figures(tab) == was
      continue
    }

    // A what-if is undone whole, so a second move in it would be no step of its own.
    if move == :suppose and has_what_if(tab) { continue }
    earlier.push(figures(tab))
    if move == :suppose {
      tab.type("Days of delay", "9")
      continue
    }

    tab.click(css(".chain .address", text: "{tab.count(css(".track"))} Elm St"))
    if move == :remove_deal {
      tab.click("Remove")
    } else {
      tab.click("Edit")
      tab.type("Seller", "Seller {turn}")
      tab.click("Save deal")
      tab.click("Done")
    }
  }
}
