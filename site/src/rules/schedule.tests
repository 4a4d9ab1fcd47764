import ./deal { Deal }
import ./helpers { board_of, due_in, today, wired }
import ./timetable { earliest }

fn order_of(board: Board) -> List<Closing> { closing_order(board, today, earliest(board, today)) }

// Each deal's id, with the days from today until it closes, in the proposed order.
fn plan(board: Board) -> Text {
  order_of(board)
    .map(closing => "{closing.id}:{closing.day.map(day => "{day - today}") else "stalled"}")
    .join(" ")
}

test "a late sale pushes back the purchases after it, and nothing before it" {
  board = board_of([due_in(2), due_in(9), due_in(4), due_in(11)], [(1, 2), (2, 3), (3, 4)])
  expect plan(board) == "1:2 2:9 3:9 4:11"
  expect order_of(board).map(closing => closing.decided_by) == [1, 2, 2, 4]
}

test "on the same day, the money decides the order" {
  expect plan(board_of([due_in(4), due_in(4), due_in(4)], [(2, 1), (3, 2)])) == "3:4 2:4 1:4"
}

test "a purchase with two sales waits for the later" {
  expect plan(board_of([due_in(1), due_in(7), due_in(3)], [(2, 1), (3, 1)])) == "3:3 2:7 1:7"
}

test "each circle closes on one day, with its members side by side" {
  deals = [due_in(1), due_in(7), due_in(7), due_in(2)]
  expect plan(board_of(deals, [(1, 3), (3, 1), (2, 4), (4, 2)])) == "1:7 3:7 2:7 4:7"
}

test "an overdue deal is expected today, and a closed one keeps its day" {
  var board = board_of([due_in(-9), due_in(-5)], [(1, 2)])
  board.close(1, today - 7, today)
  expect plan(board) == "1:-7 2:0"
}

test "a collapse stalls only what comes after it" {
  deals = [due_in(1), Deal { ..due_in(2), has_collapsed: true }, due_in(3), due_in(42)]
  expect plan(board_of(deals, [(1, 2), (2, 3)])) == "1:1 4:42 2:stalled 3:stalled"
}

test "an empty board has an empty order" { expect plan(Board()) == "" }

test "wires add up along a chain, and the slower of two routes sets the day" {
  deals = [due_in(3), due_in(0), due_in(0), due_in(0)]
  board = wired(deals, [(3, 4, 0), (1, 4, 2), (2, 3, 2), (1, 2, 1)])
  expect plan(board) == "1:3 2:4 3:8 4:8"
  expect order_of(board).all(closing => closing.decided_by == 1)
}

test "a wire inside a circle takes no time, and one into it or out of it does" {
  deals = [due_in(0), due_in(0), due_in(0), due_in(0)]
  expect plan(wired(deals, [(1, 2, 1), (2, 3, 10), (3, 2, 10), (3, 4, 2)])) == "1:0 2:1 3:1 4:3"
}

test "a purchase names the sale whose proceeds come last, and not the one that closes last" {
  board = wired([due_in(2), due_in(1), due_in(0)], [(1, 3, 0), (2, 3, 2)])
  expect order_of(board)[2].decided_by == 2
}

test "a deal that keeps its own day is named in place of the sale behind it" {
  board = wired([due_in(0), due_in(1), due_in(0)], [(1, 3, 0), (1, 2, 1), (2, 3, 1)])
  expect order_of(board).map(closing => closing.decided_by) == [1, 2, 2]
}

// Saturday's proceeds can't be spent before Monday, so the next wire begins then.
test "a sale that closed on a Saturday counts from Monday only once" {
  (first, second, days) = each((0, 1, "1:5 2:7 3:8"), (1, 0, "1:5 2:7 3:7"), (1, 1, "1:5 2:7 3:8"))
  var board = wired([due_in(0), due_in(0), due_in(0)], [(1, 2, first), (2, 3, second)])
  board.close(1, today + 5, today + 5)
  expect plan(board) == days
}
