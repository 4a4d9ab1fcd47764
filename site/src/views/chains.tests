import test_tabs { css, open_tab }

with test_tabs

test "a row names its parties and its stage, under a calendar of Mondays" {
  tab = open_tab("/")
  row = ".chain:first-of-type li:nth-child(3)"
  expect tab.texts(css("{row} small")) == ["The Castellanos → The Bergstroms", "Inspected"]
  expect tab.count(css("{row} .reached")) == 2
  expect tab.texts(css(".chain:first-of-type .calendar > span"))
    == ["Mar 8", "Mar 15", "Mar 22", "Mar 29", "Apr 5"]
}

test "the ring goes round every deal of its circle" {
  tab = open_tab("/")
  ring = tab.bounding_box(css(".ring"))
  for id in 6..=8 {
    marker = tab.bounding_box(css("#track-{id} .marker"))
    expect ring.x < marker.x + marker.width / 2.0 < ring.x + ring.width
    expect ring.y < marker.y and marker.y + marker.height < ring.y + ring.height
  }
}
