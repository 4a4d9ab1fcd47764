// The example in README.md, step by step.
import tasks
import test_tabs { css, open_tab }
import ./rules/helpers { elm, oak, today }
import ./views/pages {
  add_deal, click_each, enter, fill_in_deal, findings, limits, status, verdict,
}

with test_tabs

// The days are a whole week, Memorial Day's long weekend, and a New Year's Eve.
test "the example runs as shown, whatever today is" {
  set_time_limit(120s)
  days_on = each(0, 1, 2, 3, 4, 5, 6, 88, 89, 91, 305)
  _ = tasks.sleep(24h * days_on)
  tab = open_tab("/")
  click_each(tab, ["Start your own", "Add the first deal"])
  fill_in_deal(tab, elm(day: today + days_on))
  click_each(tab, ["Save deal", "Done"])
  add_deal(tab, oak(day: today + days_on))
  expect status(tab) == "$100,000.00 short"

  click_each(tab, ["Link them", "Done"])
  expect tab.is_visible("The 1 Elm Street chain") and findings(tab) == []
  is_day_off = days_on is 5 | 6 | 89 | 91
  expect tab.texts(css(".note"))
    == List.filled(2 * Int(is_day_off), Text("Moved to the next business day"))

  expect limits(tab)[1] == "It can lose $20,000.00 with nobody worse off."
  enter(tab, "Price cut", "25,000")
  expect tab.texts(css(".households h3")) == ["Ann Lee"]
  expect findings(tab) == ["$5,000.00 short of the cash to buy 2 Oak Road"]
  tab.click("Discard")

  tab.click(css("#track-2 .marker"))
  tab.press("right")
  expect verdict(tab) == "1 closing moves · 1 household worse off"
  expect tab.texts(css(".households h3")) == ["Ann Lee"]
  expect findings(tab).size == 1 and findings(tab)[0].starts_with("Nowhere to stay for ")
}
