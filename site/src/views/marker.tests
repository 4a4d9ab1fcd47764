import json
import test_tabs { BrowserTab, css, open_blank_tab, open_tab }
import ../rules/forecast { Forecast }
import ../rules/helpers { today }
import ../rules/random_boards { random_board }
import ./pages { first_chain, has_what_if, saved_board }

with test_tabs

const track = "#track-2"

// The first chain shows 50 days from February 23, so March 1 is the seventh.
fn x_of(tab: BrowserTab, day_of_march: Int) -> F64 {
  tab.bounding_box(css(track)).width * (F64(day_of_march) + 5.5) / 50.0
}

fn hold_and_move(tab: BrowserTab, from: Int, to: Int) {
  tab.point_at(css(track), x_of(tab, from), 36.0)
  tab.pointer_down()
  tab.point_at(css(track), x_of(tab, to), 36.0)
}

test "the harm shows during a drag, and stays after it" {
  tab = open_tab("/")
  hold_and_move(tab, 8, 22)
  expect first_chain(tab) == ["Feb 26", "Mar 22", "Mar 22", "Mar 22", "Mar 22"]
  expect tab.texts(css(".deadline.missed")) == ["Deadline Mar 16", "Deadline Mar 19"]
  expect tab.texts(css(".chain:first-of-type .gap")) == ["8 nights", "2 nights"]
  tab.pointer_up()
  expect tab.is_visible("4 closings move · 4 households worse off")
}

test "the calendar keeps still under a long drag, and dragging back leaves no what-if" {
  tab = open_tab("/")
  hold_and_move(tab, 8, 41)
  tab.point_at(css(track), x_of(tab, 42), 36.0)
  expect first_chain(tab)[1] == "Apr 12"
  tab.point_at(css(track), x_of(tab, 8), 36.0)
  tab.pointer_up()
  expect first_chain(tab)[1] == "Mar 8" and not has_what_if(tab)
}

test "a closing can't be dragged into the past, and Escape puts it back" {
  tab = open_tab("/")
  hold_and_move(tab, 8, -3)
  expect first_chain(tab)[1] == "Mar 1"
  tab.press("escape")
  tab.pointer_up()
  expect first_chain(tab)[1] == "Mar 8"
}

test "a finger drags too, and an interrupted touch changes nothing" {
  tab = open_blank_tab()
  tab.add_touch_screen()
  tab.visit("/")
  tab.finger_down(css(track), x_of(tab, 8), 36.0)
  tab.finger_move(css(track), x_of(tab, 12), 36.0)
  expect first_chain(tab)[1] == "Mar 12"
  tab.cancel_touch()
  expect first_chain(tab)[1] == "Mar 8"
}

test "the arrow keys move a closing, but never to before its sale" {
  tab = open_tab("/")
  for _ in 0..5 { tab.press_in(css("#track-3 .marker"), "left") }
  expect first_chain(tab)[2] == "Mar 8"
  tab.press("right")
  expect first_chain(tab)[2] == "Mar 9" and tab.value("Days of delay") == "-2"
}

test "moving one deal of a circle moves them all" {
  tab = open_tab("/")
  tab.press_in(css("#track-6 .marker"), "right")
  expect tab.texts(css(".chain:nth-of-type(2) .marker")) == ["Mar 24", "Mar 24", "Mar 24"]
}

test "a deal that a what-if has freed can still be moved to its old day" {
  tab = open_tab("/")
  tab.type("Days of delay", "5")
  tab.click("Keep changes")
  tab.type("Days of delay", "-7")
  expect first_chain(tab)[2] == "Mar 11"
  for _ in 0..2 { tab.press_in(css("#track-3 .marker"), "right") }
  expect first_chain(tab)[2] == "Mar 15"
}

// 58 Juniper Street is agreed for March 17, and waits for its circle until the 23rd.
test "asking for a waiting deal to close sooner doesn't make its agreed day later" {
  tab = open_tab("/")
  tab.press_in(css("#track-6 .marker"), "left")
  expect tab.texts(css(".control output")) == ["Mar 23"]
  expect not has_what_if(tab)
}

fn agreed_days(tab: BrowserTab) -> List<Int> {
  saved_board(tab).deals.values().map(deal => deal.day)
}

// Each marker is tried alone, and then while another deal is supposed to be late.
test "a move to the left makes no deal later, and the panel has the day that's drawn" {
  set_time_limit(120s)
  tab = open_tab("/")
  for seed in 0..12 {
    board = random_board(u64(seed))
    moving = Forecast(board, today).closings
      .values()
      .filter(closing => closing.day is not none and board.deal(closing.id).is_pending())
      .map(closing => Int(closing.id))
    for id in moving {
      for delay in ["0", "9"] {
        tab.store(:local, "board", json.encode(board))
        (before, marker) = (agreed_days(tab), css("#track-{id} .marker"))
        tab.press_in(css("#track-{moving[0]} .marker"), "right")
        tab.type("Days of delay", delay)
        for _ in 0..2 { tab.press_in(marker, "left") }
        expect tab.texts(css(".control output"))[0].cut(',').0 == tab.texts(marker)[0]
        if has_what_if(tab) { tab.click("Keep changes") }
        if delay == "0" or id != moving[0] { expect agreed_days(tab)[id - 1] <= before[id - 1] }
      }
    }
  }
}

test "a circle closes sooner once each deal that holds it up has been moved" {
  tab = open_tab("/")
  for (id, day) in [(7, "Mar 23"), (8, "Mar 22")] {
    tab.press_in(css("#track-{id} .marker"), "left")
    expect tab.texts(css(".chain:nth-of-type(2) .marker")) == [day, day, day]
  }
}
