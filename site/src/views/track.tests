import test_tabs { css, open_tab }

with test_tabs

test "the sample's last deadline is whole on a phone" {
  tab = open_tab("/")
  tab.resize(390, 800)
  (track, label) =
    (tab.bounding_box(css("#track-11")), tab.bounding_box(css("#track-11 .deadline > span")))
  expect label.x + label.width <= track.x + track.width
}
