import test_tabs { css, open_tab }

with test_tabs

// They need $140,100, and have $9,000 of their own, $57,689.50 from one sale and $71,560.75 from
// the other. The second sale is on March 19, and their purchase on March 25.
test "the sample has one household in trouble" {
  tab = open_tab("/")
  expect tab.texts(css(".totals dd")) == ["$1,849.75", "0", "1 household", "1"]
  expect tab.texts(css(".households h3")) == ["Sam and Jo"]
  expect tab.texts(css(".households li p")) == [
    "$1,849.75 short of the cash to buy 5 Larkspur Hill",
    "Nowhere to stay for 6 nights from Mar 19, before moving into 5 Larkspur Hill",
  ]
}
