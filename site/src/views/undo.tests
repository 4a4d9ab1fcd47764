// Undo and Redo, with saved changes and a what-if together.
import json
import test_tabs { BrowserTab, css, open_tab }
import ../rules/board { Board }
import ../rules/deal { Amount }

with test_tabs

fn saved(tab: BrowserTab) -> Board {
  json.decode<Board>(tab.stored(:local, "board") else panic("the test saved a board"))
}

fn supposed(tab: BrowserTab) -> Text { tab.texts(css(".trial-bar small")).join("") }
fn lofts_payoff(tab: BrowserTab) -> Amount { saved(tab).deal(1).payoff }

fn remove_larkspur_hill(tab: BrowserTab) {
  tab.click("5 Larkspur Hill")
  tab.click("Remove")
}

fn has_larkspur_hill(tab: BrowserTab) -> Bool {
  saved(tab).links.count(link => link.purchase == 11) == 2 and tab.is_visible("5 Larkspur Hill")
}

test "turning off part of a what-if makes the rest the latest thing, and Redo brings both back" {
  tab = open_tab("/")
  tab.type("Price cut", "5000")
  tab.press("enter")
  tab.type("Deal to try", "12 Canal Walk")
  tab.click("…falls through")
  for button in ["7 Foundry Loft", "Correct"] { tab.click(button) }
  tab.type("Mortgage payoff and costs", "200,000")
  for button in ["Save correction", "Done", "…falls through", "Undo"] { tab.click(button) }
  expect supposed(tab) == "" and lofts_payoff(tab) == 200_000
  tab.click("Undo")
  expect supposed(tab) == "" and lofts_payoff(tab) == 198_420.18
  tab.click("Redo")
  expect supposed(tab) == "" and lofts_payoff(tab) == 200_000
  tab.click("Redo")
  expect supposed(tab) == "Not saved. Supposing 14 Alder Lane sells for $5,000.00 less."
  expect saved(tab).deal(2).price == 489_000 and tab.is_disabled("Redo")
}

const alder_delayed = "Not saved. Supposing 14 Alder Lane is set for Mar 15."

test "Redo brings back the what-if that was undone, and not an older change" {
  tab = open_tab("/")
  remove_larkspur_hill(tab)
  tab.click("Undo")

  // The chain shows 50 days from February 23.
  track = css("#track-2")
  day_width = tab.bounding_box(track).width / 50.0
  tab.point_at(track, 13.5 * day_width, 36.0)
  tab.pointer_down()
  tab.point_at(track, 20.5 * day_width, 36.0)
  tab.pointer_up()
  for button in ["Undo", "Redo"] { tab.click(button) }
  expect supposed(tab) == alder_delayed and tab.is_disabled("Redo") and has_larkspur_hill(tab)
  tab.reload()
  expect supposed(tab) == "" and has_larkspur_hill(tab)
}

test "a change that was saved during a what-if is undone and redone while that stands" {
  tab = open_tab("/")
  tab.type("Days of delay", "7")
  remove_larkspur_hill(tab)
  for _ in 0..2 {
    tab.click("Undo")
    expect supposed(tab) == alder_delayed and has_larkspur_hill(tab)
    tab.click("Redo")
    expect supposed(tab) == alder_delayed and not saved(tab).deals.has(11)
  }
}
