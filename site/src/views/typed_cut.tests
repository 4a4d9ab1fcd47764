// A price cut that's typed, and left without Enter or Tab.
import test_tabs { BrowserTab, css, open_blank_tab }

with test_tabs

const canal_track = "#track-9"
const canal_marker = "#track-9 .marker"
const alder_cut = "14 Alder Lane sells for $30,000.00 less"

fn with_cut_typed(text: Str, has_touch: Bool = false) -> BrowserTab {
  tab = open_blank_tab()
  if has_touch { tab.add_touch_screen() }
  tab.visit("/")
  tab.resize(1440, 1400)
  tab.type("Price cut", text)
  tab
}

fn supposed(tab: BrowserTab) -> List<Text> { tab.texts(css(".trial-bar small")) }

// Its chain shows 47 days from February 26, and it's on March 9.
fn drag_canal_walk_to_march_12(tab: BrowserTab) {
  day_width = tab.bounding_box(css(canal_track)).width / 47.0
  tab.point_at(css(canal_track), 11.5 * day_width, 36.0)
  tab.pointer_down()
  tab.point_at(css(canal_track), 14.5 * day_width, 36.0)
  tab.pointer_up()
}

test "a typed cut is supposed along with a drag of another deal's date" {
  tab = with_cut_typed("30000")
  drag_canal_walk_to_march_12(tab)
  expect tab.texts(css(".trial-bar strong")) == ["1 closing moves · 1 household worse off"]
  expect supposed(tab) == ["Not saved. Supposing {alder_cut}; 12 Canal Walk is set for Mar 12."]
  expect tab.texts(css(".households h3"))[0] == "The Bergstroms"
  expect tab.texts(css(".households strong"))[0] == "$23,730.65 short"
  expect tab.value("Price cut") == ""
}

test "a click or a tap on another deal's date keeps a typed cut" {
  is_tap = each(false, true)
  tab = with_cut_typed("30000", has_touch: is_tap)
  if is_tap { tab.tap(css(canal_marker)) } else { tab.click(css(canal_marker)) }
  expect supposed(tab) == ["Not saved. Supposing {alder_cut}."]
  expect tab.value("Deal to try") == "9" and tab.value("Price cut") == ""
}

test "a cut that can't be read isn't supposed by a drag" {
  tab = with_cut_typed("30x")
  drag_canal_walk_to_march_12(tab)
  expect supposed(tab) == ["Not saved. Supposing 12 Canal Walk is set for Mar 12."]
}
