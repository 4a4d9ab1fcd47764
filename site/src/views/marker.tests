import test_tabs { BrowserTab, css, open_blank_tab, open_tab }

with test_tabs

const track = "#track-2"

fn dates(tab: BrowserTab) -> List<Text> { tab.texts(css(".chain:first-of-type .marker")) }

// The first chain shows 50 days from February 23, so March 1 is the seventh.
fn x_of(tab: BrowserTab, day_of_march: Int) -> F64 {
  tab.bounding_box(css(track)).width * (F64(day_of_march) + 5.5) / 50.0
}

fn hold_and_move(tab: BrowserTab, from: Int, to: Int) {
  tab.point_at(css(track), x_of(tab, from), 36.0)
  tab.pointer_down()
  tab.point_at(css(track), x_of(tab, to), 36.0)
}

test "the harm shows during a drag, and stays after it" {
  tab = open_tab("/")
  hold_and_move(tab, 8, 22)
  expect dates(tab) == ["Feb 26", "Mar 22", "Mar 22", "Mar 22", "Mar 22"]
  expect tab.texts(css(".deadline.missed")) == ["Deadline Mar 16", "Deadline Mar 19"]
  expect tab.texts(css(".chain:first-of-type .gap")) == ["8 nights", "2 nights"]
  tab.pointer_up()
  expect tab.is_visible("4 closings move · 4 households worse off")
}

test "the calendar keeps still under a long drag, and dragging back leaves no what-if" {
  tab = open_tab("/")
  hold_and_move(tab, 8, 41)
  tab.point_at(css(track), x_of(tab, 42), 36.0)
  expect dates(tab)[1] == "Apr 11"
  tab.point_at(css(track), x_of(tab, 8), 36.0)
  tab.pointer_up()
  expect dates(tab)[1] == "Mar 8" and tab.count(css(".trial-bar")) == 0
}

test "a closing can't be dragged into the past, and Escape puts it back" {
  tab = open_tab("/")
  hold_and_move(tab, 8, -3)
  expect dates(tab)[1] == "Mar 1"
  tab.press("escape")
  tab.pointer_up()
  expect dates(tab)[1] == "Mar 8"
}

test "a finger drags too, and an interrupted touch changes nothing" {
  tab = open_blank_tab()
  tab.add_touch_screen()
  tab.visit("/")
  tab.finger_down(css(track), x_of(tab, 8), 36.0)
  tab.finger_move(css(track), x_of(tab, 12), 36.0)
  expect dates(tab)[1] == "Mar 12"
  tab.cancel_touch()
  expect dates(tab)[1] == "Mar 8"
}

test "the arrow keys move a closing, but never to before its sale" {
  tab = open_tab("/")
  for _ in 0..5 { tab.press_in(css("#track-3 .marker"), "left") }
  expect dates(tab)[2] == "Mar 8"
  tab.press("right")
  expect dates(tab)[2] == "Mar 9" and tab.value("Days of delay") == "-2"
}

test "moving one deal of a circle moves them all" {
  tab = open_tab("/")
  tab.press_in(css("#track-6 .marker"), "right")
  expect tab.texts(css(".chain:nth-of-type(2) .marker")) == ["Mar 24", "Mar 24", "Mar 24"]
}

test "a deal that a what-if has freed can still be moved to its old day" {
  tab = open_tab("/")
  tab.type("Days of delay", "5")
  tab.click("Keep changes")
  tab.type("Days of delay", "-5")
  expect dates(tab)[2] == "Mar 11"
  for _ in 0..2 { tab.press_in(css("#track-3 .marker"), "right") }
  expect dates(tab)[2] == "Mar 13"
}

// 58 Juniper Street is agreed for March 17, and waits for its circle until the 23rd.
test "asking for a waiting deal to close sooner doesn't make its agreed day later" {
  tab = open_tab("/")
  tab.press_in(css("#track-6 .marker"), "left")
  expect tab.texts(css(".control output")) == ["Mar 23"]
  expect tab.texts(css(".trial-bar small")) == []
}
