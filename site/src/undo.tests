// Undo and Redo, with saved changes and a what-if together.
import random { Rng }
import test_tabs { BrowserTab, css, open_tab }
import ./rules/board { Board }
import ./rules/deal { Amount }
import ./rules/helpers { anns_move, board_of, home }
import ./views/pages {
  click_each, enter, has_what_if, markers, open_board, saved_board, small_print, suppose_collapse,
}

with test_tabs

fn lofts_payoff(tab: BrowserTab) -> Amount { saved_board(tab).deal(1).payoff }

fn remove_larkspur_hill(tab: BrowserTab) {
  tab.click("5 Larkspur Hill")
  tab.click("Remove")
}

fn has_larkspur_hill(tab: BrowserTab) -> Bool {
  saved_board(tab).links.count(link => link.purchase == 11) == 2
    and tab.is_visible("5 Larkspur Hill")
}

test "Undo brings back a deal that was removed during a what-if, and leaves the what-if" {
  tab = open_board(board_of([home(), home(address: "2 Oak Rd")], []))
  tab.type("Days of delay", "9")
  tab.click("2 Oak Rd")
  tab.click("Remove")
  tab.click("Undo")
  expect markers(tab) == ["Mar 22", "Mar 11"]
}

test "a what-if is undone before a change that was saved ahead of it" {
  tab = open_board(board_of([home(), home(address: "2 Oak Rd"), home(address: "3 Fir Ln")], []))
  for address in ["3 Fir Ln", "2 Oak Rd"] {
    tab.click(address)
    tab.click("Remove")
    if address == "3 Fir Ln" { tab.type("Days of delay", "9") }
  }

  for _ in 0..2 { tab.click("Undo") }
  expect markers(tab) == ["Mar 11", "Mar 11"]
}

test "turning off part of a what-if makes the rest the latest thing, and Redo brings both back" {
  tab = open_tab("/")
  enter(tab, "Price cut", "5000")
  suppose_collapse(tab, "12 Canal Walk")
  click_each(tab, ["7 Foundry Loft", "Correct"])
  tab.type("Mortgage payoff and costs", "200,000")
  click_each(tab, ["Save correction", "Done", "…falls through", "Undo"])
  expect small_print(tab) == "" and lofts_payoff(tab) == 200_000
  tab.click("Undo")
  expect small_print(tab) == "" and lofts_payoff(tab) == 198_420.18
  tab.click("Redo")
  expect small_print(tab) == "" and lofts_payoff(tab) == 200_000
  tab.click("Redo")
  expect small_print(tab) == "Not saved. Supposing 14 Alder Lane sells for $5,000.00 less."
  expect saved_board(tab).deal(2).price == 489_000 and tab.is_disabled("Redo")
}

const alder_delayed = "Not saved. Supposing 14 Alder Lane is set for Mar 15."

test "Redo brings back the what-if that was undone, and not an older change" {
  tab = open_tab("/")
  remove_larkspur_hill(tab)
  tab.click("Undo")

  // The chain shows 50 days from February 23.
  track = css("#track-2")
  day_width = tab.bounding_box(track).width / 50.0
  tab.point_at(track, 13.5 * day_width, 36.0)
  tab.pointer_down()
  tab.point_at(track, 20.5 * day_width, 36.0)
  tab.pointer_up()
  click_each(tab, ["Undo", "Redo"])
  expect small_print(tab) == alder_delayed and tab.is_disabled("Redo") and has_larkspur_hill(tab)
  tab.reload()
  expect small_print(tab) == "" and has_larkspur_hill(tab)
}

test "a change that was saved during a what-if is undone and redone while that stands" {
  tab = open_tab("/")
  tab.type("Days of delay", "7")
  remove_larkspur_hill(tab)
  for _ in 0..2 {
    tab.click("Undo")
    expect small_print(tab) == alder_delayed and has_larkspur_hill(tab)
    tab.click("Redo")
    expect small_print(tab) == alder_delayed and not saved_board(tab).deals.has(11)
  }
}

test "the last 200 saved changes can be undone" {
  set_time_limit(120s)
  tab = open_board(anns_move())
  tab.click("2 Oak Road")
  for limit in 1..=201 { enter(tab, "Most to take from 1 Elm Street", "{limit}") }
  tab.click("Done")
  for _ in 0..200 {
    expect tab.is_enabled("Undo")
    tab.click("Undo")
  }

  expect tab.is_disabled("Undo") and saved_board(tab).links[0].limit == 1
}

test "a what-if that was undone can't be redone on another tab's board" {
  (first, second) = (open_tab("/"), open_tab("/"))
  first.type("Days of delay", "7")
  first.click("Undo")
  expect first.is_enabled("Redo")
  remove_larkspur_hill(second)
  expect first.is_disabled("Redo")
}

type Move = delay | cut | collapse | discard | keep | save_form | edit_deal | remove_deal

fn open_elm_street(homes: Size) -> BrowserTab {
  open_board(board_of(List.filled_by(homes, i => home(address: "{i + 1} Elm St")), []))
}

fn figures(tab: BrowserTab) -> List<Text> { tab.texts(css(".chain li")) }

// The what-if is about the first deal, and the saved changes are to the last. So no move ends the
// what-if, and each Undo has to draw the timeline just as it was.
test "Undo takes back whatever was done last" {
  set_time_limit(120s)
  var dice = random.new(u64(each(0..8)))
  tab = open_elm_street(13)
  var earlier = List<List<Text>>()
  for turn in 0..12 {
    roll = if dice.below(3) == 0 { 3 } else { dice.below(4) }
    move = [Move.delay, Move.edit_deal, Move.remove_deal].get(roll) else {
      expect tab.is_disabled("Undo") == earlier.is_empty()
      was = earlier.pop() else continue
      tab.click("Undo")
      expect figures(tab) == was
      continue
    }

    // A what-if is undone whole, so a second move in it would be no step of its own.
    if move == :delay and has_what_if(tab) { continue }
    earlier.push(figures(tab))
    last = css(".chain .address", text: "{tab.count(css(".track"))} Elm St")
    if move == :delay {
      tab.type("Days of delay", "9")
    } else if move == :remove_deal {
      click_each(tab, [last, "Remove"])
    } else {
      click_each(tab, [last, "Edit"])
      tab.type("Seller", "Seller {turn}")
      click_each(tab, ["Save deal", "Done"])
    }
  }
}

// The board that's saved, and the parts of the what-if.
data Sight { board: Board, parts: List<Text> }

fn look(tab: BrowserTab) -> Sight {
  sentence = small_print(tab).replace("Not saved. Supposing ", "")
  parts = sentence.strip_suffix(".").map(all => all.split_text("; ").list().map(part => "{part}"))
  Sight { board: saved_board(tab), parts: (parts else []).sorted() }
}

// There are few deals and values, so a move often empties a part, or changes nothing.
fn make_a_move(tab: BrowserTab, edit dice: Rng) {
  pending = saved_board(tab).deals.values().filter(deal => deal.is_pending())
  address = pending[dice.below(2)].address
  move = Move.all[dice.below(if dice.below(2) == 0 { 3 } else { Move.all.size })]
  tab.type("Deal to try", address)
  match move {
    :delay => tab.type("Days of delay", ["0", "7"][dice.below(2)])
    :cut => { enter(tab, "Price cut", ["", "500"][dice.below(2)]) }
    :collapse => tab.click("…falls through")
    :discard => if has_what_if(tab) { tab.click("Discard") }
    :keep => if has_what_if(tab) and pending.size > 3 { tab.click("Keep changes") }
    :remove_deal => if pending.size > 3 { click_each(tab, [address, "Remove"]) }
    :save_form | :edit_deal => {
      tab.click(pending[dice.below(3)].address)
      tab.click("Edit")
      if move == :edit_deal { tab.type("Buyer", "Buyer {dice.below(100)}") }
      click_each(tab, ["Save deal", "Done"])
    }
  }
}

// Something that Undo can take back. A saved change has the board from before it.
type Done = change(Board) | what_if

// This goes by what each move is seen to change, and not by which control made it.
test "Undo takes back the latest thing that was done, and Redo just what Undo took" {
  set_time_limit(120s)
  var dice = random.new(each(0..16))
  tab = open_elm_street(6)
  var done = List<Done>(), before_undos = List<(Sight, List<Done>)>()
  for _ in 0..40 {
    was = look(tab)
    expect tab.is_disabled("Undo") == done.is_empty()
    expect tab.is_disabled("Redo") == before_undos.is_empty()
    roll = dice.below(10)
    if roll < 3 and before_undos.pop() is some((sight, then_done)) {
      tab.click("Redo")
      expect look(tab) == sight
      done = then_done
    } else if 3 <= roll < 6 and not done.is_empty() {
      before_undos.push((was, done))
      tab.click("Undo")
      expect look(tab) == match done.pop() {
        some(:change(board)) => Sight { ..was, board }
        else => Sight { ..was, parts: [] }
      }
    } else {
      make_a_move(tab, edit dice)
      now = look(tab)
      if now == was { continue }
      before_undos.clear()
      is_saved = now.board != was.board
      if now.parts.is_empty() or not is_saved { done.retain(step => step != :what_if) }
      if is_saved {
        done.push(:change(was.board))
      } else if not now.parts.is_empty() {
        done.push(:what_if)
      }
    }
  }
}
