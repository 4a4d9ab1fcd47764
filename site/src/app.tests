import test_tabs { BoundingBox, css, open_tab, wait }
import ./rules/deal { Deal }
import ./rules/helpers { board_of, elm, march, needing, oak, today }
import ./views/pages {
  add_deal, click_each, enter, fill_in_deal, findings, first_chain, limits, open_board,
}

with test_tabs

test "a first visit shows the sample's chains, each in closing order" {
  tab = open_tab("/")
  expect tab.texts(css(".chain > header p"))
    == ["5 deals, done by Mar 18", "3 deals, done by Mar 23", "3 deals, done by Mar 25"]
  expect tab.texts(css(".chain:first-of-type .address"))
    == ["7 Foundry Loft", "14 Alder Lane", "220 Harbor View", "9 Orchard Court", "31 Quarry Road"]
  expect first_chain(tab) == ["Feb 26", "Mar 8", "Mar 11", "Mar 15", "Mar 18"]
  expect tab.texts(css(".note")) == ["Waits 6 days for 410 Summit Avenue", "$1,849.75 short"]
  expect tab.texts(css(".gap")) == ["6 nights"]
}

test "a first visitor can enter a sale and a purchase, link them and try a cut" {
  tab = open_tab("/")
  click_each(tab, ["Start your own", "Add the first deal"])
  fill_in_deal(tab, elm())
  click_each(tab, ["Save deal", "Done"])
  add_deal(tab, Deal { ..oak(), deadline: march(10) })
  expect tab.texts(css(".chain h2")) == ["Not linked to anything"]
  expect findings(tab) == ["$100,000.00 short of the cash to buy 2 Oak Road"]
  click_each(tab, ["Link them", "Done"])
  expect tab.texts(css(".chain h2")) == ["The 1 Elm Street chain"] and findings(tab) == []
  expect limits(tab) == [
    "It can slip 5 days with nobody worse off.",
    "It can lose $20,000.00 with nobody worse off.",
    "That would stall 1 other deal.",
  ]
  tab.type("Deal to try", "2 Oak Road")
  expect limits(tab) == [
    "Any delay leaves someone worse off.",
    "A cut would leave nobody short.",
    "No other deal depends on it.",
  ]
  tab.type("Deal to try", "1 Elm Street")
  enter(tab, "Price cut", "20,000.01")
  expect findings(tab) == ["$0.01 short of the cash to buy 2 Oak Road"]
  expect tab.texts(css(".households h3")) == ["Ann Lee"]
}

test "the circle is flagged, and nothing else is" {
  tab = open_tab("/")
  expect tab.texts(css(".joint-flag")) == [
    "Needs a joint closing. 58 Juniper Street, 3 Millpond Way, and 410 Summit Avenue fund each other, so none can go first.",
  ]
}

test "a line runs from each sale's day and row to its purchase's" {
  tab = open_tab("/")

  // The last chain shows 47 days from February 26, so March 19 is at 21.5 and March 25 at 27.5.
  line = css(".chain:last-of-type .flow-line.broken:last-child")
  expect tab.attribute(line, "d") == "M45.74 1.5 V2.5 H58.51"
  expect tab.count(css(".flow-line")) == 9 and tab.count(css(".flow-line.broken")) == 2
}

test "a closing that's missed slides along with today" {
  tab = open_tab("/")
  tab.type("Days of delay", "-7")
  tab.click("Keep changes")
  wait(24h)
  expect tab.texts(css("#track-2 .marker")) == ["Mar 2"]
  expect tab.texts(css("#track-2 .note")) == ["1 day overdue"]
}

test "every view fits a phone" {
  tab = open_tab("/")
  tab.resize(390, 800)
  expect not tab.overflows_horizontally(css(".chain:first-of-type .scroller"))
  for screen in ["Stages", "Closing order", "Chains"] {
    tab.click(screen)
    expect not tab.overflows_horizontally(css("html"))
  }
}

test "random use doesn't break the page" {
  set_time_limit(120s)
  open_tab("/").run_random_steps(150)
}

test "a delay runs to the end of a long chain on a busy board" {
  set_time_limit(120s)

  // The first 20 deals are one chain, and the other 180 are in chains of four.
  deals = List.filled_by(200, i => Deal {
    ..needing(50_000),
    address: "{i + 1} Elm St",
    buyer: "Family {i}",
    deadline: today + 20,
  })

  pairs = List.filled_by(199, i => (i + 1, i + 2)).filter(((sale, _)) => sale < 20 or sale % 4 != 0)
  tab = open_board(board_of(deals, pairs))
  for days in 1..=11 { tab.type("Days of delay", "{days}") }
  expect tab.is_visible("20 closings move · 20 households worse off")
}

// The first chain shows 50 days from February 23, so each day is 2% and March 1 is at 13%.
test "markers, trails, deadlines and gaps are drawn on their days" {
  tab = open_tab("/")
  tab.type("Days of delay", "9")
  track = tab.bounding_box(css("#track-2"))
  for (part, percent_from, percent_to) in [(".slip", 27, 45), (".gap", 45, 51)] {
    box = tab.bounding_box(css("#track-2 {part}"))
    expect percent_along(track, box.x) == percent_from
    expect percent_along(track, box.x + box.width) == percent_to
  }

  marker = tab.bounding_box(css("#track-2 .marker"))
  expect percent_along(track, marker.x + marker.width / 2.0) == 45
  expect percent_along(track, tab.bounding_box(css("#track-2 .deadline")).x) == 63
  expect percent_along(track, tab.bounding_box(css(".chain:first-of-type .today")).x) == 13
}

fn percent_along(track: BoundingBox, x: F64) -> Int {
  ((x - track.x) * 100.0 / track.width).round().to_int_clamped(-1, 101)
}
