// Finds the first day that each deal can close on, once every wire has been waited for.
import time { DayNumber }
import ./board { Board }
import ./calendar { arrival, business_day_from, has_arrived, is_business_day }
import ./deal { Day, Deal, DealId }
import ./links { Link, depends_on, wire_days_that_count }

// A day for each deal, as if none had fallen through. Wires can push one past the last `Day`.
pub type Timetable = Map<DealId, DayNumber>

// A closed deal has its own day. An open one has a business day that's no earlier than its agreed
// day, today, or the arrival of any linked sale's proceeds.
pub spec fn is_possible(board: Board, today: Day, days: Timetable) -> Bool {
  (every id, deal in board.deals {
    days.get(id) is some(day)
      and if deal.is_closed() {
        day == deal.day
      } else {
        is_business_day(day) and day >= deal.day and day >= today
      }
  })
    and every link in board.links {
      if not board.deal(link.purchase).is_closed() { is_in_time(days, as_it_counts(board, link)) }
    }
}

// No deal is later than it has to be.
pub spec fn is_earliest(board: Board, today: Day, days: Timetable) -> Bool {
  is_possible(board, today, days) and every other: Timetable {
    if is_possible(board, today, other) { is_no_later(board, days, other) }
  }
}

pub spec fn is_no_later(board: Board, days: Timetable, other: Timetable) -> Bool {
  every id, _ in board.deals {
    days.get(id) is some(day) and other.get(id) is some(limit) and day <= limit
  }
}

pub spec fn is_in_time(days: Timetable, wire: Link) -> Bool {
  days.get(wire.sale) is some(sold)
    and days.get(wire.purchase) is some(bought)
    and has_arrived(sold, wire.wire_days, bought)
}

pub fn as_it_counts(board: Board, link: Link) -> Link {
  Link { ..link, wire_days: wire_days_that_count(board.links, link) }
}

// The links that open purchases wait for.
pub fn open_wires(board: Board) -> List<Link> {
  board.links
    .filter(link => not board.deal(link.purchase).is_closed())
    .map(link => as_it_counts(board, link))
}

// The day that a deal would have if it waited for nobody. One that's overdue can't close in the
// past.
pub fn own_day(deal: Deal, today: Day) -> DayNumber {
  if deal.is_closed() { deal.day } else { business_day_from(max(deal.day, today)) }
}

pub fn earliest(board: Board, today: Day) -> Timetable {
  claim is_earliest(board, today, result)

  var days = Timetable()
  for id, deal in board.deals { days[id] = own_day(deal, today) }
  wait_for_wires(edit days, open_wires(board))
  days
}

// Puts off each purchase until its proceeds are in. This ends, since no wire in a circle takes
// time.
pub fn wait_for_wires(edit days: Timetable, wires: [Link]) {
  loop {
    var is_settled = true
    for wire in wires {
      arrives = arrival(days[wire.sale], wire.wire_days)
      if arrives > days[wire.purchase] {
        days[wire.purchase] = business_day_from(arrives)
        is_settled = false
      }
    }

    if is_settled { return }
  }
}

// The purchase is on the first business day that this link allows.
pub fn sets_day(board: Board, days: Timetable, link: Link) -> Bool {
  arrives = arrival(days[link.sale], wire_days_that_count(board.links, link))
  not board.deal(link.purchase).is_closed() and business_day_from(arrives) == days[link.purchase]
}
