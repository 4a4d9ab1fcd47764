// Finds the first day that each deal can close on, once every wire has been waited for.
import time { DayNumber }
import ./board { Board }
import ./calendar { arrival, business_day_from, has_arrived, is_business_day, wider_has_more }
import ./deal { Day, Deal, DealId }
import ./links { Link, depends_on, wire_days_that_count }

// A day for each deal, as if none had fallen through. Wires can push one past the last `Day`.
pub type Timetable = Map<DealId, DayNumber>

// A closed deal has its own day. An open one has a business day that's no earlier than its agreed
// day, today, or the arrival of any linked sale's proceeds.
pub spec fn is_possible(board: Board, today: Day, days: Timetable) -> Bool {
  (every id, _ in days { board.deals.has(id) })
    and (every id, deal in board.deals { days.get(id) is some(day) and suits(deal, today, day) })
    and every link in board.links {
      if funds_open_deal(board, link) { is_in_time(days, as_it_counts(board.links, link)) }
    }
}

// No deal is later than it has to be.
pub spec fn is_earliest(board: Board, today: Day, days: Timetable) -> Bool {
  is_possible(board, today, days) and every other: Timetable {
    if is_possible(board, today, other) { is_no_later(days, other) }
  }
}

spec fn suits(deal: Deal, today: Day, day: DayNumber) -> Bool {
  if deal.is_closed() {
    day == deal.day
  } else {
    is_business_day(day) and day >= deal.day and day >= today
  }
}

pub spec fn is_no_later(days: Timetable, other: Timetable) -> Bool {
  every id, day in days { other.get(id) is some(limit) and day <= limit }
}

pub spec fn is_in_time(days: Timetable, wire: Link) -> Bool {
  days.get(wire.sale) is some(sold)
    and days.get(wire.purchase) is some(bought)
    and has_arrived(sold, wire.wire_days, bought)
}

// A link inside a circle is paid at the table.
pub spec fn as_it_counts(links: [Link], link: Link) -> Link {
  if depends_on(links, link.sale, link.purchase) { Link { ..link, wire_days: 0 } } else { link }
}

fn funds_open_deal(board: Board, link: Link) -> Bool {
  board.deals.get(link.purchase)?.is_closed() == false
}

pub spec fn are_open_wires(board: Board, wires: [Link]) -> Bool {
  (every link in board.links {
    if funds_open_deal(board, link) { wires.has(as_it_counts(board.links, link)) }
  })
    and every wire in wires {
      any link in board.links {
        funds_open_deal(board, link) and wire == as_it_counts(board.links, link)
      }
    }
}

// The links that open purchases wait for, each with the days that count.
pub fn open_wires(board: Board) -> List<Link> {
  claim are_open_wires(board, result)

  board.links
    .filter(link => funds_open_deal(board, link))
    .map(link => Link { ..link, wire_days: wire_days_that_count(board.links, link) })
}

// The day that a deal would have if it waited for nobody. One that's overdue can't close in the
// past.
pub fn own_day(deal: Deal, today: Day) -> DayNumber {
  claim suits(deal, today, result)
  claim every day: DayNumber {
    if suits(deal, today, day) { result <= day }
  }

  if deal.is_closed() { deal.day } else { business_day_from(max(deal.day, today)) }
}

pub fn earliest(board: Board, today: Day) -> Timetable {
  claim is_earliest(board, today, result)

  var days = Timetable()
  for id, deal in board.deals {
    invariant every seen, day in days {
      board.deals.get(seen) is some(it) and suits(it, today, day) and every other: DayNumber {
        if suits(it, today, other) { day <= other }
      }
    }

    invariant every seen, _ in board.deals { _rest.has(seen) or days.has(seen) }

    days[id] = own_day(deal, today)
  }

  wires = open_wires(board)
  spec own = days
  wait_for_wires(edit days, wires)
  prove is_possible(board, today, days)
  prove every other: Timetable {
    if is_possible(board, today, other) { is_no_later(own, other) and waits_for_all(other, wires) }
  }

  days
}

// Each wire's purchase is on a business day, and has its proceeds.
pub spec fn waits_for_all(days: Timetable, wires: [Link]) -> Bool {
  every wire in wires {
    is_in_time(days, wire) and days.get(wire.purchase) is some(day) and is_business_day(day)
  }
}

// Only the wires' purchases have moved, to later business days, and no further than they had to.
pub spec fn is_put_off(before: Timetable, wires: [Link], days: Timetable) -> Bool {
  is_no_later(before, days)
    and (every id, day in days {
      before.get(id) == day
        or (before.has(id) and is_business_day(day) and any wire in wires { wire.purchase == id })
    })
    and every other: Timetable {
      if is_no_later(before, other) and waits_for_all(other, wires) { is_no_later(days, other) }
    }
}

// Puts off each purchase until its proceeds are in. This ends, since no wire in a circle takes
// time.
pub fn wait_for_wires(edit days: Timetable, wires: [Link]) {
  claim every wire in wires { is_in_time(days, wire) }
  claim is_put_off(old days, wires, days)

  loop {
    var is_settled = true
    for at, wire in wires {
      invariant is_put_off(old days, wires, days)
      invariant if is_settled {
        every seen in wires[..at] { is_in_time(days, seen) }
      }

      arrives = arrival(days[wire.sale], wire.wire_days)
      if arrives > days[wire.purchase] {
        prove every other: Timetable {
          if is_no_later(days, other) and is_in_time(other, wire) {
            arrives <= other[wire.purchase]
          }
        } by {
          wider_has_more(
            other[wire.sale],
            other[wire.purchase],
            days[wire.sale],
            other[wire.purchase],
          )
        }

        days[wire.purchase] = business_day_from(arrives)
        is_settled = false
      }
    }

    if is_settled { return }
  }
}

// The purchase is on the first business day that this link allows.
pub fn sets_day(board: Board, days: Timetable, link: Link) -> Bool {
  arrives = arrival(days[link.sale], wire_days_that_count(board.links, link))
  funds_open_deal(board, link) and business_day_from(arrives) == days[link.purchase]
}

// Whether it has closed or not, a purchase has its proceeds by its day.
pub proof fn proceeds_come_first(board: Board, today: Day, days: Timetable) {
  require is_possible(board, today, days)

  claim every link in board.links { is_in_time(days, as_it_counts(board.links, link)) }
}

pub proof fn possible_for_wires(board: Board, today: Day, wires: [Link], days: Timetable) {
  require are_open_wires(board, wires) and is_possible(board, today, days)

  claim waits_for_all(days, wires)
  claim every wire in wires { funds_open_deal(board, wire) }
}

// Putting off a purchase, and not its sale, leaves time for the wire.
pub proof fn stays_in_time(before: Timetable, days: Timetable, wire: Link) {
  require is_in_time(before, wire) and is_no_later(before, days)
  require days.get(wire.sale) == before.get(wire.sale)

  claim is_in_time(days, wire)
}

// Open deals can be put off to any business days that leave time for the wires.
pub proof fn later_is_possible(
  board: Board,
  today: Day,
  wires: [Link],
  before: Timetable,
  days: Timetable,
) {
  require are_open_wires(board, wires) and is_possible(board, today, before)
  require is_no_later(before, days) and every wire in wires { is_in_time(days, wire) }
  require every id, day in days {
    before.get(id) == day or (is_business_day(day) and board.deals.get(id)?.is_closed() == false)
  }

  claim is_possible(board, today, days)
}
