import json
import test_tabs { css, open_tab }
import ../rules/forecast { Forecast }
import ../rules/helpers { board_of, due_in, today }
import ../rules/random_boards { random_board }
import ../rules/troubles { find_all }
import ./pages { open_board }

with test_tabs

test "a row names its parties and its stage, under a calendar of Mondays" {
  tab = open_tab("/")
  row = ".chain:first-of-type li:nth-child(3)"
  expect tab.texts(css("{row} small")) == ["The Castellanos → The Bergstroms", "Inspected"]
  expect tab.count(css("{row} .reached")) == 2
  expect tab.texts(css(".chain:first-of-type .calendar > span"))
    == ["Mar 8", "Mar 15", "Mar 22", "Mar 29", "Apr 5"]
}

test "the ring goes round every deal of its circle" {
  tab = open_tab("/")
  ring = tab.bounding_box(css(".ring"))
  for id in 6..=8 {
    marker = tab.bounding_box(css("#track-{id} .marker"))
    expect ring.x < marker.x + marker.width / 2.0 < ring.x + ring.width
    expect ring.y < marker.y and marker.y + marker.height < ring.y + ring.height
  }
}

test "each household with nowhere to stay has one bar, in the row of the purchase that's named" {
  set_time_limit(120s)
  tab = open_tab("/")
  for seed in 0..60 {
    board = random_board(u64(seed))
    gaps = find_all(Forecast(board, today)).filter(trouble => trouble.harm.kind() == :housing)
    tab.store(:local, "board", json.encode(board))
    expect tab.count(css(".gap")) == gaps.size
    expect gaps.all(gap => tab.count(css("#track-{Int(gap.deal)} .gap")) == 1)
  }
}

// The timeline runs from February 26 to July 14. June 19 is a Saturday, which is shaded already.
test "a holiday is shaded for its one day" {
  tab = open_board(board_of([due_in(127)], []))
  track = tab.bounding_box(css(".track"))
  day_width = track.width / 139.0
  expect tab.bounding_boxes(css(".holiday")).map(
    box => "{((box.x - track.x) / day_width).to_fixed(1)}+{(box.width / day_width).to_fixed(1)}"
  ) == ["94.0+1.0", "129.0+1.0"]
}
