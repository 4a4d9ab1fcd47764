import ./helpers { board_of, due_in, today }

// Each deal's id, with the days from today until it closes, in the proposed order.
fn plan(board: Board) -> Text {
  closing_order(board, today)
    .map(closing => "{closing.id}:{closing.day.map(day => "{day - today}") else "stalled"}")
    .join(" ")
}

test "a late sale pushes back the purchases after it, and nothing before it" {
  board = board_of([due_in(2), due_in(9), due_in(4), due_in(11)], [(1, 2), (2, 3), (3, 4)])
  expect plan(board) == "1:2 2:9 3:9 4:11"
  expect closing_order(board, today).map(closing => closing.decided_by) == [1, 2, 2, 4]
}

test "on the same day, the money decides the order" {
  expect plan(board_of([due_in(4), due_in(4), due_in(4)], [(2, 1), (3, 2)])) == "3:4 2:4 1:4"
}

test "a purchase with two sales waits for the later" {
  expect plan(board_of([due_in(1), due_in(7), due_in(3)], [(2, 1), (3, 1)])) == "3:3 2:7 1:7"
}

test "each circle closes on one day, with its members side by side" {
  deals = [due_in(1), due_in(7), due_in(7), due_in(2)]
  expect plan(board_of(deals, [(1, 3), (3, 1), (2, 4), (4, 2)])) == "1:7 3:7 2:7 4:7"
}

test "an overdue deal is expected today, and a closed one keeps its day" {
  var board = board_of([due_in(-9), due_in(-5)], [(1, 2)])
  board.close(1, today - 7, today)
  expect plan(board) == "1:-7 2:0"
}

test "a collapse stalls only what comes after it" {
  deals = [due_in(1), Deal { ..due_in(2), has_collapsed: true }, due_in(3), due_in(42)]
  expect plan(board_of(deals, [(1, 2), (2, 3)])) == "1:1 4:42 2:stalled 3:stalled"
}

test "an empty board has an empty order" { expect plan(Board()) == "" }
