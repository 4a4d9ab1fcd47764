// A price cut that's typed, and left without Enter or Tab.
import test_tabs { BrowserTab, css, open_blank_tab, wait }
import ./pages { has_what_if, small_print, verdict }

with test_tabs

const canal_track = "#track-9"
const canal_marker = "#track-9 .marker"
const alder_cut = "14 Alder Lane sells for $30,000.00 less"

fn with_cut_typed(text: Str, has_touch: Bool = false) -> BrowserTab {
  tab = open_blank_tab()
  if has_touch { tab.add_touch_screen() }
  tab.visit("/")
  tab.resize(1440, 1400)
  tab.type("Price cut", text)
  tab
}

// Its chain shows 47 days from February 26, and it's on March 9.
fn drag_canal_walk_to_march_12(tab: BrowserTab) {
  day_width = tab.bounding_box(css(canal_track)).width / 47.0
  tab.point_at(css(canal_track), 11.5 * day_width, 36.0)
  tab.pointer_down()
  tab.point_at(css(canal_track), 14.5 * day_width, 36.0)
  tab.pointer_up()
}

test "a typed cut is supposed along with a drag of another deal's date" {
  tab = with_cut_typed("30000")
  drag_canal_walk_to_march_12(tab)
  expect verdict(tab) == "1 closing moves · 1 household worse off"
  expect small_print(tab) == "Not saved. Supposing {alder_cut}; 12 Canal Walk is set for Mar 12."
  expect tab.texts(css(".households h3"))[0] == "The Bergstroms"
  expect tab.texts(css(".households strong"))[0] == "$23,730.65 short"
  expect tab.value("Price cut") == ""
}

test "a click or a tap on another deal's date keeps a typed cut" {
  is_tap = each(false, true)
  tab = with_cut_typed("30000", has_touch: is_tap)
  if is_tap { tab.tap(css(canal_marker)) } else { tab.click(css(canal_marker)) }
  expect small_print(tab) == "Not saved. Supposing {alder_cut}."
  expect tab.value("Deal to try") == "9" and tab.value("Price cut") == ""
}

test "a cut that can't be read isn't supposed by a drag" {
  tab = with_cut_typed("30x")
  drag_canal_walk_to_march_12(tab)
  expect small_print(tab) == "Not saved. Supposing 12 Canal Walk is set for Mar 12."
}

type Gesture = click | tap | drag | swipe | drag_called_off

// A drag goes far enough to move a date by some days, or a card to the next column.
fn perform(tab: BrowserTab, gesture: Gesture, target: Str) {
  box = tab.bounding_box(target)
  (x, y) = (box.width / 2.0, box.height / 2.0)
  match gesture {
    :click => tab.click(target)
    :tap => tab.tap(target)
    :swipe => {
      tab.finger_down(target, x, y)
      wait(1s)
      tab.finger_move(css("html"), box.x + x + 150.0, box.y + y)
      tab.finger_up()
    }
    :drag | :drag_called_off => {
      tab.point_at(target, x, y)
      tab.pointer_down()
      tab.point_at(css("html"), box.x + x + 150.0, box.y + y)
      if gesture == :drag_called_off { tab.press("escape") }
      tab.pointer_up()
    }
  }
}

// One of each kind of thing that can be pressed, with the view that it's in.
fn pressables() -> List<(Text, Text, List<Gesture>)> {
  [
    ("Chains", css(canal_marker), Gesture.all),
    ("Chains", css("#track-2 .marker"), Gesture.all),
    ("Chains", css("#track-1 .marker"), [:click, :tap]),
    ("Chains", css(".address", text: "12 Canal Walk"), [:click, :tap]),
    ("Chains", css("h1"), [:click, :tap, :swipe]),
    ("Chains", "Days of delay", [:tap, :drag, :swipe]),
    ("Chains", "…falls through", [:click, :tap]),
    ("Chains", "Keep changes", [:click, :tap]),
    ("Chains", "Undo", [:click, :tap]),
    ("Chains", "Board", [:click, :tap]),
    ("Chains", "Stages", [:click, :tap]),
    ("Stages", css(".figures", text: "Mar 18 · $442,000.00"), Gesture.all),
  ]
}

test "whatever is pressed next, a typed cut counts just as if Enter had been pressed" {
  set_time_limit(180s)
  (screen, target, gestures) = pressables()[each(0..pressables().size)]
  tab = with_cut_typed("", has_touch: true)
  for gesture in gestures {
    outcomes = [true, false].map(presses_enter => {
      tab.store(:local, "board", none)
      tab.reload()
      tab.click(screen)
      tab.type("Days of delay", "1")
      tab.type("Price cut", "30000")
      if presses_enter { tab.press("enter") }
      perform(tab, gesture, target)
      (gesture, small_print(tab), tab.value("Deal to try"), tab.stored(:local, "board"))
    })

    expect outcomes[1] == outcomes[0]
  }
}

test "a tap that brings up the what-if's bar doesn't press the button that appears under it" {
  button = each("Discard", "Keep changes")
  tab = with_cut_typed("30000", has_touch: true)
  tab.press("enter")
  box = tab.bounding_box(button)
  tab.tap("Discard")
  tab.type("Price cut", "30000")
  tab.finger_down(css("html"), box.x + box.width / 2.0, box.y + box.height / 2.0)
  tab.finger_up()
  expect small_print(tab) == "Not saved. Supposing {alder_cut}."
  expect tab.stored(:local, "board") is none
  tab.tap(button)
  expect not has_what_if(tab)
}
