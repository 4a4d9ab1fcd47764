// The fields are counted by their keypad, so one that's added to these screens has to be tried too.
import test_tabs { BrowserTab, css, open_tab }
import ./pages { click_each }

with test_tabs

const expected = "Enter dollars and cents from $0 to $10 billion, such as 1,250.50."

fn try_each_sum(tab: BrowserTab, within: Str, labels: [Str]) {
  expect tab.count(css("{within} [inputmode=decimal]")) == labels.size
  message = css("{within} [role=alert]")
  expect tab.texts(message) == []
  for label in labels {
    for mistake in ["-4", "lots", "1.005", "12,50", "$", "10,000,000,000.01"] {
      tab.type(label, mistake)
      expect tab.texts(message) == [expected]
    }

    (field, note) = (tab.bounding_box(label), tab.bounding_box(message))
    expect 0.0 <= note.y - (field.y + field.height) < 16.0
    expect note.x <= field.x < note.x + note.width
    for sound in ["", "$1,250.50"] {
      tab.type(label, sound)
      expect tab.texts(message) == []
    }
  }
}

test "each sum in the deal form says what's expected for as long as it can't be read" {
  set_time_limit(120s)
  tab = open_tab("/")
  tab.click("Add deal")
  try_each_sum(tab, "form", [
    "Sale price",
    "Mortgage payoff and costs",
    "Cash needed to close",
    "Buyer's own cash",
  ])
}

test "a price cut says what's expected for as long as it can't be read" {
  set_time_limit(120s)
  try_each_sum(open_tab("/"), ".workspace", ["Price cut"])
}

test "a link's limit says what's expected for as long as it can't be read" {
  set_time_limit(120s)
  tab = open_tab("/")
  tab.click("14 Alder Lane")
  try_each_sum(tab, ".details", ["Most to take from 7 Foundry Loft"])
}

test "a limit that can't be read leaves the saved one alone, and a blank one takes it away" {
  tab = open_tab("/")
  tab.click("9 Orchard Court")
  field = "Most to take from 220 Harbor View"
  tab.type(field, "-4")
  tab.press("tab")
  expect tab.is_visible(expected) and tab.stored(:local, "board") is none
  tab.type(field, "")
  tab.press("tab")
  expect tab.value(field) == "" and tab.stored(:local, "board") is not none
}

test "the price cut's field shows the cut that's being supposed" {
  tab = open_tab("/")
  for typed in ["500000", "600000"] {
    tab.type("Price cut", typed)
    tab.press("tab")
    expect tab.value("Price cut") == "489,000.00"
  }

  tab.type("Price cut", "-4")
  tab.press("tab")
  expect tab.has_text(css(".what-if-bar"), "sells for $489,000.00 less")
  tab.type("Price cut in dollars", "1500")
  expect tab.value("Price cut") == "1,500.00"
}

test "a corrected payoff says what's expected for as long as it can't be read" {
  set_time_limit(120s)
  tab = open_tab("/")
  click_each(tab, ["7 Foundry Loft", "Correct"])
  try_each_sum(tab, ".correction", ["Mortgage payoff and costs"])
}
