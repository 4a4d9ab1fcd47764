import test_tabs { css, open_tab }
import ./pages { has_what_if }

with test_tabs

test "a deal's statements add up" {
  tab = open_tab("/")
  tab.click("220 Harbor View")
  expect tab.texts(css(".dates dd")) == ["Mar 11", "Mar 16"]
  expect tab.texts(css(".buyer .number")) == ["$196,480.25", "-$15,000.00", "-$181,480.25", "$0.00"]
  expect tab.texts(css(".seller .number"))
    == ["$815,000.00", "-$402,600.00", "-$201,500.00", "-$183,750.00", "$27,150.00"]
}

// The circle's other two buyers lose $219,000 and $359,400.
test "a deal that fell through can come back" {
  tab = open_tab("/")
  tab.click("3 Millpond Way")
  tab.click("It fell through")
  tab.click("Done")
  expect tab.texts(css(".totals dd")) == ["$580,249.75", "0", "1 household", "0"]
  tab.click("3 Millpond Way")
  tab.click("It's back on")
  tab.click("Done")
  expect tab.texts(css(".totals dd")) == ["$1,849.75", "0", "1 household", "1"]
}

test "removing a deal splits its chain and ends its what-if, and Undo brings the deal back" {
  tab = open_tab("/")
  tab.type("Days of delay", "9")
  tab.click("14 Alder Lane")
  tab.click("Remove")
  expect tab.is_visible("The 220 Harbor View chain") and not has_what_if(tab)
  tab.click("Undo")
  expect tab.is_visible("5 deals, done by Mar 18")
}

test "the keys change hands when the seller's stay is over" {
  tab = open_tab("/")
  tab.click("14 Alder Lane")
  expect tab.texts(css(".dates dt")) == ["Agreed for", "Keys handed over", "Deadline"]
  expect tab.texts(css(".dates dd")) == ["Mar 8", "Mar 11", "Mar 26"]
}
