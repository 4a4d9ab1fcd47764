// Lives through random boards with wires, a day at a time.
import json
import ./deal { last_day }
import ./forecast { Forecast }
import ./helpers { home, today, wired, with_deals }
import ./random_boards { wired_board }

fn leads_to(board: Board, from: DealId, to: DealId, hops: Int = 5) -> Bool {
  from == to
    or (hops > 0
      and board.links.any(
        link => link.sale == from and leads_to(board, link.purchase, to, hops: hops - 1)
      ))
}

fn circle_of(board: Board, id: DealId) -> List<DealId> {
  board.deals.keys().filter(other => leads_to(board, id, other) and leads_to(board, other, id))
}

fn links_into(board: Board, table: [DealId]) -> List<Link> {
  board.links.filter(link => table.has(link.purchase) and not table.has(link.sale))
}

fn is_in_by(link: Link, sold: Int, day: Int) -> Bool {
  sold <= day and List.filled_by(day - sold, i => day - i).count(is_business_day) >= link.wire_days
}

// Each business day, closes every table that has all its proceeds. Those that never close are left
// out.
fn lived_through(board: Board, now: Day) -> Map<DealId, Int> {
  var closed = Map<DealId, Int>()
  for id, deal in board.deals {
    if deal.is_closed() { closed[id] = deal.day }
  }

  tables = board.deals.keys().map(id => circle_of(board, id))
  for day in now..now + 100 {
    if not is_business_day(day) { continue }
    for _ in tables {
      for table in tables {
        is_ready = table.all(id => board.deal(id).is_pending() and board.deal(id).day <= day)
          and not closed.has(table[0])
          and links_into(board, table)
            .all(link => closed.get(link.sale) is some(sold) and is_in_by(link, sold, day))
        if is_ready {
          for id in table { closed[id] = day }
        }
      }
    }
  }

  closed
}

test "each deal is expected on the day that it would close" (seed: u32) {
  for round in 0..10 {
    (board, now) = wired_board(u64(seed) * 10 + u64(round))
    (forecast, closed) = (Forecast(board, now), lived_through(board, now))
    for id, closing in forecast.closings { expect closing.day == closed.get(id) }
  }
}

test "a deal that waits names one that keeps its own day, and whose delay would move it" (
  seed: u32,
) {
  for round in 0..10 {
    (board, now) = wired_board(u64(seed) * 10 + u64(round))
    forecast = Forecast(board, now)
    for id, closing in forecast.closings {
      (day, cause) = (closing.day else continue, forecast.closing(closing.decided_by))
      expect (cause.id == id) == (day == own_day(board.deal(id), now))
      expect cause.decided_by == cause.id and leads_to(board, cause.id, id)
      if board.deal(cause.id).is_closed() { continue }
      var later = copy board
      later.revise(cause.id, Deal { ..board.deal(cause.id), day: forecast.days[cause.id] + 1 })
      expect Forecast(later, now).days[id] > day
    }
  }
}

test "a closing is recorded on just the days when all its proceeds are in" (seed: u32) {
  for round in 0..5 {
    (board, now) = wired_board(u64(seed) * 5 + u64(round))
    expect json.try_decode<Board>(json.encode(board)) == board
    for id, _ in board.deals {
      table = circle_of(board, id)
      for day in now - 7..now + 21 {
        can_close = table.all(member => board.deal(member).is_pending())
          and links_into(board, table).all(link => {
            sale = board.deal(link.sale)
            sale.is_closed() and is_in_by(link, sale.day, day)
          })

        if can_close {
          expect board.check_closing(id, day, now + 21) succeeds
        } else {
          expect board.check_closing(id, day, now + 21) fails _
        }
      }
    }
  }
}

test "a closing is corrected to just the days that a backup could be mended to by hand" (
  seed: u32,
) {
  (drawn, now) = wired_board(u64(seed))
  var board = copy drawn
  for day in now..now + 21 by 4 {
    for id, _ in drawn.deals {
      board.close(id, day, day) catch _ { continue }
    }
  }

  for id, deal in board.deals {
    if not deal.is_closed() { continue }
    for day in now - 7..now + 21 {
      var deals = copy board.deals, corrected = copy board
      for member in circle_of(board, id) { deals[member] = Deal { ..board.deal(member), day } }
      if with_deals(board, deals) is some(mended) {
        corrected.correct(id, day, deal.payoff, now + 21)
        expect corrected == mended
      } else {
        expect corrected.correct(id, day, deal.payoff, now + 21) fails _
        expect corrected == board
      }
    }
  }
}

test "wires push a day past 2199, where the holidays still hold" {
  board = wired([Deal { ..home(), day: last_day }, home(), home()], [(1, 2, 1), (2, 3, 10)])
  expect Forecast(board, today).closings
      .values()
      .filter_map(closing => closing.day)
      .map(day => "{time.Date.from_day_number(day)}")
    == ["2199-12-31", "2200-01-02", "2200-01-16"]
}
