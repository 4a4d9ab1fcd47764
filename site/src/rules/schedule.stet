// Works out when each deal can close, and in what order.
import time { DayNumber }
import ./board { Board }
import ./deal { Day, DealId }
import ./links {
  Link, circle, counts_fewer, depends_on, is_upstream, upstream, wait_for_each_other,
}
import ./timetable { Timetable, is_earliest, own_day, proceeds_come_first, sets_day }

pub data Closing {
  id: DealId,
  // The day that the deal closed or is expected to, or none if a collapse has stalled it.
  day: DayNumber?,
  // The deal whose own date sets that day, which is this one unless it's kept waiting.
  decided_by: DealId,
  waits_for: Set<DealId>,
  // The deals that close at the same table, including this one, in order of id.
  joint: List<DealId>,
  // How many links lead up to it. That grows along a chain, and is the same all round a circle.
  depth: Int,
}

pub fn Closing.is_joint(self) -> Bool { @joint.size > 1 }

// A collapse is treated as a delay that goes past the end of the calendar, in the year 9999.
const no_day = 2_932_897

fn Closing.day_or_later(self) -> Int {
  claim DayNumber.of(result) == @day

  if @day is some(day) { day } else { no_day }
}

// A deal has its day from the timetable, unless it waits for one that has fallen through.
pub spec fn is_scheduled(board: Board, days: Timetable, closing: Closing) -> Bool {
  deal = board.deals.get(closing.id) else return false
  is_stalled = not deal.is_closed()
    and any id, other in board.deals { other.has_collapsed and closing.waits_for.has(id) }
  is_upstream(board.links, closing.id, closing.waits_for)
    and closing.depth == board.links.count(link => closing.waits_for.has(link.purchase))
    and closing.day == if is_stalled { none } else { days.get(closing.id) }
}

// A deal names itself if it can. Otherwise it names a collapse that stalls it, or a deal that has
// its own day, and from which each link on the way sets the next deal's day.
pub spec fn names_cause(board: Board, today: Day, days: Timetable, closing: Closing) -> Bool {
  deal = board.deals.get(closing.id) else return false
  decider = board.deals.get(closing.decided_by) else return false
  if closing.day is none {
    decider.has_collapsed
      and closing.waits_for.has(closing.decided_by)
      and (closing.decided_by == closing.id) == deal.has_collapsed
  } else {
    days.get(closing.decided_by) == own_day(decider, today)
      and depends_on(deciding_links(board, days), closing.id, closing.decided_by)
      and (closing.decided_by == closing.id) == (closing.day == own_day(deal, today))
  }
}

fn deciding_links(board: Board, days: Timetable) -> List<Link> {
  board.links.filter(link => sets_day(board, days, link))
}

// `joint` has the deal's whole circle and nothing else, each member once and in order of id.
pub spec fn lists_circle(links: [Link], closing: Closing) -> Bool {
  (every other: DealId {
    closing.joint.has(other) == wait_for_each_other(links, closing.id, other)
  })
    and every j in 0..closing.joint.size {
      every i in 0..j { closing.joint[i] < closing.joint[j] }
    }
}

fn schedule(board: Board, today: Day, days: Timetable, deciding: [Link], id: DealId) -> Closing {
  proved require is_earliest(board, today, days) and deciding == deciding_links(board, days)

  claim result.id == id and is_scheduled(board, days, result)
  claim names_cause(board, today, days, result)
  claim lists_circle(board.links, result)

  waits_for = upstream(board.links, id)
  collapse = if board.deal(id).is_closed() { none } else { first_collapse(board, id, waits_for) }
  decided_by = collapse else first_cause(board, today, days, deciding, id)
  Closing {
    id,
    day: if collapse is none { days[id] } else { none },
    decided_by,
    depth: board.links.count(link => waits_for.has(link.purchase)),
    joint: circle(board.links, id).keys().sorted(),
    waits_for,
  }
}

fn first_collapse(board: Board, id: DealId, group: Set<DealId>) -> DealId? {
  if board.deal(id).has_collapsed { return id }
  group.keys().first_where(other => board.deal(other).has_collapsed)
}

// Follows the links back to a deal that has its own day. In a tie, a deal isn't said to wait.
fn first_cause(board: Board, today: Day, days: Timetable, deciding: [Link], id: DealId) -> DealId {
  if days[id] == own_day(board.deal(id), today) { return id }
  upstream(deciding, id)
      .keys()
      .first_where(other => days[other] == own_day(board.deal(other), today))
    else panic("a deal is put off only by one that has its own day")
}

// Deals go by day, and then by depth. The last part keeps a circle's members next to each other.
fn Closing.turn(self) -> (Int, Int, DealId) { (@day_or_later(), @depth, @joint.first() else @id) }

spec fn funds(board: Board, sale: Closing, purchase: Closing) -> Bool {
  any link in board.links { link.sale == sale.id and link.purchase == purchase.id }
}

// A purchase is never dated before a sale that funds it, and has no date if that sale has none.
// It comes after the sale even on the same day, unless the sale is waiting for it too.
pub spec fn puts_sales_first(board: Board, order: [Closing]) -> Bool {
  every i, sale in order {
    every j, purchase in order {
      if funds(board, sale, purchase) {
        (if purchase.day is some(bought) { sale.day is some(sold) and sold <= bought })
          and (i < j or sale.waits_for.has(purchase.id))
      }
    }
  }
}

// The days never go backward, and the deals that have none come last.
pub spec fn goes_by_day(order: [Closing]) -> Bool {
  every j in 0..order.size {
    every i in 0..j {
      if order[j].day is some(later) { order[i].day is some(earlier) and earlier <= later }
    }
  }
}

// Every deal once, in the order to close them.
pub fn closing_order(board: Board, today: Day, days: Timetable) -> List<Closing> {
  proved require is_earliest(board, today, days)

  claim result.size == board.deals.size
  claim every id, _ in board.deals {
    any closing in result { closing.id == id }
  }

  claim result.all_distinct(closing => closing.id)
  claim every closing in result { is_scheduled(board, days, closing) }
  claim every closing in result { names_cause(board, today, days, closing) }
  claim every closing in result { lists_circle(board.links, closing) }
  claim puts_sales_first(board, result)
  claim goes_by_day(result)

  deciding = deciding_links(board, days)
  var order = board.deals.keys().map(id => schedule(board, today, days, deciding, id))
  order.sort_by(closing => closing.turn())
  prove every j in 0..order.size {
    every i in 0..j { order[i].turn() <= order[j].turn() }
  }

  prove every closing in order {
    closing.turn().0 == closing.day_or_later() and closing.turn().1 == closing.depth
  }

  prove every sale in order {
    every purchase in order {
      if funds(board, sale, purchase) { sorts_first(sale, purchase) }
    }
  } by {
    sale_sorts_first(board, today, days, sale, purchase)
  }

  order
}

spec fn sorts_first(sale: Closing, purchase: Closing) -> Bool {
  sale.day_or_later() <= purchase.day_or_later()
    and (sale.depth < purchase.depth or sale.waits_for.has(purchase.id))
}

proof fn sale_sorts_first(
  board: Board,
  today: Day,
  days: Timetable,
  sale: Closing,
  purchase: Closing,
) {
  require is_earliest(board, today, days)
  require is_scheduled(board, days, sale) and is_scheduled(board, days, purchase)

  claim if funds(board, sale, purchase) { sorts_first(sale, purchase) }

  if funds(board, sale, purchase) {
    // A purchase waits for everything that its sale does.
    prove every id in sale.waits_for { purchase.waits_for.has(id) }
    proceeds_come_first(board, today, days)
    counts_fewer(
      board.links,
      link => sale.waits_for.has(link.purchase),
      link => purchase.waits_for.has(link.purchase),
    )
  }
}
