// Works out when each deal can close, and in what order.
import ./board { Board }
import ./calendar { business_day_from, is_business_day }
import ./deal { Day, Deal, DealId, last_day }
import ./links { Link, circle, counts_fewer, is_upstream, upstream, wait_for_each_other }

pub data Closing {
  id: DealId,
  // The day that the deal closed or is expected to, or none if a collapse has stalled it.
  day: Day?,
  // The deal that sets that day, which is this one unless it's kept waiting.
  decided_by: DealId,
  waits_for: Set<DealId>,
  // The deals that close at the same table, including this one, in order of id.
  joint: List<DealId>,
  // How many links lead up to it. That grows along a chain, and is the same all round a circle.
  depth: Int,
}

pub fn Closing.is_joint(self) -> Bool { @joint.size > 1 }

// A collapse is treated as a delay that goes past the end of the calendar.
const no_day = last_day + 1

fn Closing.day_or_later(self) -> Int {
  claim Day.of(result) == @day

  if @day is some(day) { day } else { no_day }
}

// The first day that a deal could close if it waited for nobody. One that's overdue can't close in
// the past.
fn ready_day(deal: Deal, today: Day) -> Int {
  claim (result > last_day) == deal.has_collapsed
  claim if deal.stage == :closed and not deal.has_collapsed { result == deal.day }
  claim every day: Day {
    if deal.is_pending() and is_business_day(day) {
      (result <= day) == (deal.day <= day and today <= day)
    }
  }

  claim if deal.is_pending() { is_business_day(result) }

  if deal.has_collapsed {
    no_day
  } else if deal.is_closed() {
    deal.day
  } else {
    business_day_from(max(deal.day, today))
  }
}

// An open deal waits until every deal behind it is ready, and not a day longer.
pub spec fn is_scheduled(board: Board, today: Day, closing: Closing) -> Bool {
  deal = board.deals.get(closing.id) else return false
  decider = board.deals.get(closing.decided_by) else return false
  is_upstream(board.links, closing.id, closing.waits_for)
    and closing.depth == board.links.count(link => closing.waits_for.has(link.purchase))
    and closing.waits_for.has(closing.decided_by)
    and closing.day_or_later() == ready_day(decider, today)
    and (closing.decided_by == closing.id or ready_day(decider, today) > ready_day(deal, today))
    and if deal.is_closed() {
      closing.decided_by == closing.id
    } else {
      every id, other in board.deals {
        if closing.waits_for.has(id) { ready_day(other, today) <= closing.day_or_later() }
      }
    }
}

// `joint` has the deal's whole circle and nothing else, each member once and in order of id.
pub spec fn lists_circle(links: [Link], closing: Closing) -> Bool {
  (every other: DealId {
    closing.joint.has(other) == wait_for_each_other(links, closing.id, other)
  })
    and every j in 0..closing.joint.size {
      every i in 0..j { closing.joint[i] < closing.joint[j] }
    }
}

fn schedule(board: Board, id: DealId, today: Day) -> Closing {
  claim result.id == id and is_scheduled(board, today, result)
  claim lists_circle(board.links, result)

  waits_for = upstream(board.links, id)
  decided_by = if board.deal(id).is_closed() { id } else { slowest(board, id, waits_for, today) }
  Closing {
    id,
    day: Day.of(ready_day(board.deal(decided_by), today)),
    decided_by,
    depth: board.links.count(link => waits_for.has(link.purchase)),
    joint: circle(board.links, id).keys().sorted(),
    waits_for,
  }
}

// The last of a group to be ready. In a tie, a deal isn't said to wait for another.
fn slowest(board: Board, id: DealId, group: Set<DealId>, today: Day) -> DealId {
  claim result == id or group.has(result)
  claim result == id or ready_day(board.deal(result), today) > ready_day(board.deal(id), today)
  claim every other, deal in board.deals {
    if group.has(other) {
      board.deals.get(result) is some(last) and ready_day(deal, today) <= ready_day(last, today)
    }
  }

  var latest = id
  for other in group {
    invariant every seen, deal in board.deals {
      if group.has(seen) and not _rest.has(seen) {
        board.deals.get(latest) is some(last) and ready_day(deal, today) <= ready_day(last, today)
      }
    }

    if ready_day(board.deal(other), today) > ready_day(board.deal(latest), today) { latest = other }
  }

  latest
}

// Deals go by day, and then by depth. The last part keeps a circle's members next to each other.
fn Closing.turn(self) -> (Int, Int, DealId) { (@day_or_later(), @depth, @joint.first() else @id) }

spec fn funds(board: Board, sale: Closing, purchase: Closing) -> Bool {
  any link in board.links { link.sale == sale.id and link.purchase == purchase.id }
}

// A purchase is never dated before a sale that funds it, and has no date if that sale has none.
// It comes after the sale even on the same day, unless the sale is waiting for it too.
pub spec fn puts_sales_first(board: Board, order: [Closing]) -> Bool {
  every i, sale in order {
    every j, purchase in order {
      if funds(board, sale, purchase) {
        (if purchase.day is some(bought) { sale.day is some(sold) and sold <= bought })
          and (i < j or sale.waits_for.has(purchase.id))
      }
    }
  }
}

// The days never go backward, and the deals that have none come last.
pub spec fn goes_by_day(order: [Closing]) -> Bool {
  every j in 0..order.size {
    every i in 0..j {
      if order[j].day is some(later) { order[i].day is some(earlier) and earlier <= later }
    }
  }
}

// Every deal once, in the order to close them.
pub fn closing_order(board: Board, today: Day) -> List<Closing> {
  claim result.size == board.deals.size
  claim every id, _ in board.deals {
    any closing in result { closing.id == id }
  }

  claim result.all_distinct(closing => closing.id)
  claim every closing in result { is_scheduled(board, today, closing) }
  claim every closing in result { lists_circle(board.links, closing) }
  claim puts_sales_first(board, result)
  claim goes_by_day(result)

  var order = board.deals.keys().map(id => schedule(board, id, today))
  order.sort_by(closing => closing.turn())
  prove every sale in order {
    every purchase in order {
      if funds(board, sale, purchase) { sorts_first(sale, purchase) }
    }
  } by {
    sale_sorts_first(board, today, sale, purchase)
  }

  order
}

spec fn sorts_first(sale: Closing, purchase: Closing) -> Bool {
  sale.day_or_later() <= purchase.day_or_later()
    and (sale.depth < purchase.depth or sale.waits_for.has(purchase.id))
}

proof fn sale_sorts_first(board: Board, today: Day, sale: Closing, purchase: Closing) {
  require is_scheduled(board, today, sale) and is_scheduled(board, today, purchase)

  claim if funds(board, sale, purchase) { sorts_first(sale, purchase) }

  if funds(board, sale, purchase) {
    // A purchase waits for everything that its sale does.
    prove every id in sale.waits_for { purchase.waits_for.has(id) }
    counts_fewer(
      board.links,
      link => sale.waits_for.has(link.purchase),
      link => purchase.waits_for.has(link.purchase),
    )
  }
}
