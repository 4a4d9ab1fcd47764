import test_tabs { css, open_tab }
import ../rules/deal { Deal }
import ../rules/helpers { board_of, due_in, lost, today, with_own_buyers }
import ./pages { open_board }

with test_tabs

test "the sample's last deadline is whole on a phone" {
  tab = open_tab("/")
  tab.resize(390, 800)
  (track, label) =
    (tab.bounding_box(css("#track-11")), tab.bounding_box(css("#track-11 .deadline > span")))
  expect label.x + label.width <= track.x + track.width
}

// Dates that are far off are written with their year, which makes their labels longer.
test "nothing in a track crosses its edges, whatever its day and the screen's width" {
  set_time_limit(120s)
  last_closing = each(35, 200, 500)
  var deals: List<Deal> = [due_in(0), due_in(last_closing), lost(due_in(-30))]
  for i in 0..13 {
    for day in [today - 17 + 2 * i, today + min(last_closing, 400) + 10 - 2 * i] {
      deals.push(lost(Deal { ..due_in(0), housed_until: day }))
      deals.push(Deal { ..due_in(last_closing), deadline: day, housed_until: day, stay_days: 8 })
    }
  }

  var board = board_of(with_own_buyers(deals), [(1, 2)])
  board.close(1, today - 400, today)
  tab = open_board(board)
  for width in [320, 390, 700, 1280] {
    tab.resize(width, 800)
    for chain in [".chain:first-of-type", ".chain:last-of-type"] {
      track = tab.bounding_boxes(css("{chain} .track"))[0]
      for part in tab.bounding_boxes(css("{chain} .track *")) {
        expect track.x - 0.5 <= part.x and part.x + part.width <= track.x + track.width + 0.5
      }
    }

    expect not tab.overflows_horizontally(css(".track"))
  }
}
