import json
import test_tabs { css, open_tab }
import ../rules/forecast { Forecast }
import ../rules/helpers { today }
import ../rules/housing_model { random_board }
import ../rules/troubles { find_all }

with test_tabs

test "a row names its parties and its stage, under a calendar of Mondays" {
  tab = open_tab("/")
  row = ".chain:first-of-type li:nth-child(3)"
  expect tab.texts(css("{row} small")) == ["The Castellanos → The Bergstroms", "Inspected"]
  expect tab.count(css("{row} .reached")) == 2
  expect tab.texts(css(".chain:first-of-type .calendar > span"))
    == ["Mar 8", "Mar 15", "Mar 22", "Mar 29", "Apr 5"]
}

test "the ring goes round every deal of its circle" {
  tab = open_tab("/")
  ring = tab.bounding_box(css(".ring"))
  for id in 6..=8 {
    marker = tab.bounding_box(css("#track-{id} .marker"))
    expect ring.x < marker.x + marker.width / 2.0 < ring.x + ring.width
    expect ring.y < marker.y and marker.y + marker.height < ring.y + ring.height
  }
}

test "each household with nowhere to stay has one bar, in the row of the purchase that's named" {
  set_time_limit(120s)
  tab = open_tab("/")
  for seed in 0..60 {
    board = random_board(u64(seed))
    gaps = find_all(Forecast(board, today)).filter(trouble => trouble.harm.kind() == :housing)
    tab.store(:local, "board", json.encode(board))
    expect tab.count(css(".gap")) == gaps.size
    expect gaps.all(gap => tab.count(css("#track-{Int(gap.deal)} .gap")) == 1)
  }
}
