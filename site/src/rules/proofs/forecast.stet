// What follows from a forecast's claims, about circles, collapses and money.
part of forecast

// Two deals in a circle agree on who is in it, and close on one day or not at all.
pub proof fn circle_closes_together(forecast: Forecast, a: Closing, b: Closing) {
  require is_forecast(forecast, a) and is_forecast(forecast, b)
  require a.joint.has(b.id)

  claim a.joint == b.joint
  claim a.day == b.day
  claim forecast.deal(a.id).is_closed() == forecast.deal(b.id).is_closed()

  links = forecast.board.links
  prove a.waits_for.has(b.id) and b.waits_for.has(a.id)
  prove every id: DealId { a.waits_for.has(id) == b.waits_for.has(id) }
  prove every id: DealId { depends_on(links, id, a.id) == depends_on(links, id, b.id) }

  prove every id: DealId { a.joint.has(id) == b.joint.has(id) }
  same_members_sorted(a.joint, b.joint, (x, y) => x < y)
  closed_waits_for_closed(forecast, a)
  closed_waits_for_closed(forecast, b)
  waits_for_no_later(forecast, a)
  waits_for_no_later(forecast, b)
}

// No deal comes before one that it waits for.
proof fn waits_for_no_later(forecast: Forecast, closing: Closing) {
  require is_scheduled(forecast.board, forecast.days, closing)

  claim every id in closing.waits_for { is_no_later_than(forecast.days, id, closing.id) }

  proceeds_come_first(forecast.board, forecast.today, forecast.days)
  holds_upstream(
    forecast.board.links,
    closing.id,
    closing.waits_for,
    id => is_no_later_than(forecast.days, id, closing.id),
  )
}

spec fn is_no_later_than(days: Timetable, id: DealId, other: DealId) -> Bool {
  days.get(id) is some(day) and days.get(other) is some(limit) and day <= limit
}

// Nobody is told to close on a day when the banks are shut.
pub proof fn expects_business_day(forecast: Forecast, id: DealId) {
  require forecast.board.deals.get(id)?.is_closed() == false

  claim if forecast.closing(id).day is some(day) { is_business_day(day) and day >= forecast.today }
}

// Nor is a purchase shown on a day before its money is there, unless it's paid at the table.
pub proof fn expects_proceeds_first(forecast: Forecast, link: Link) {
  require forecast.board.links.has(link)

  claim if forecast.closing(link.purchase).day is some(bought) {
    forecast.closing(link.sale).day is some(sold)
      and if forecast.closing(link.sale).joint.has(link.purchase) {
        sold == bought
      } else {
        has_arrived(sold, link.wire_days, bought)
      }
  }

  (sale, purchase) = (forecast.closing(link.sale), forecast.closing(link.purchase))
  proceeds_come_first(forecast.board, forecast.today, forecast.days)
  prove purchase.waits_for.has(link.sale)
  prove every id in sale.waits_for { purchase.waits_for.has(id) }
  if sale.joint.has(link.purchase) { circle_closes_together(forecast, sale, purchase) }
}

spec fn waits_on(plan: Forecast, id: DealId, other: DealId) -> Bool {
  plan.closings.get(id) is some(closing) and closing.waits_for.has(other)
}

// A delay needs only the wires from the deals that wait for it.
proof fn held_up_is_enough(
  plan: Forecast,
  id: DealId,
  until: Day,
  held_up: [Link],
  before: Timetable,
  days: Timetable,
) {
  require plan.board.deals.get(id)?.is_closed() == false and is_business_day(until)
  require every wire in held_up { plan.wires.has(wire) and waits_on(plan, wire.sale, id) }
  require every wire in plan.wires {
    if waits_on(plan, wire.sale, id) { held_up.has(wire) }
  }

  require plan.days.get(id) is some(day) and before.get(id) == max(day, until)
  require every other: DealId { other == id or before.get(other) == plan.days.get(other) }
  require is_put_off(before, held_up, days) and every wire in held_up { is_in_time(days, wire) }

  claim is_earliest_after(plan, id, until, days)

  prove waits_on(plan, id, id)
  prove every wire in held_up { waits_on(plan, wire.purchase, id) } by {
    wire_passes_on(plan, wire, id)
  }

  prove every other: DealId {
    waits_on(plan, other, id) or days.get(other) == plan.days.get(other)
  }

  prove is_no_later(plan.days, days)

  possible_for_wires(plan.board, plan.today, plan.wires, plan.days)
  prove every wire in plan.wires { is_in_time(days, wire) } by {
    if not waits_on(plan, wire.sale, id) { stays_in_time(plan.days, days, wire) }
  }

  prove every other, day in days {
    plan.days.get(other) == day
      or (is_business_day(day) and plan.board.deals.get(other)?.is_closed() == false)
  }

  later_is_possible(plan.board, plan.today, plan.wires, plan.days, days)
  prove every other: Timetable {
    if is_possible(plan.board, plan.today, other) and other.get(id) is some(it) and it >= until {
      is_no_later(days, other)
    }
  } by {
    possible_for_wires(plan.board, plan.today, plan.wires, other)
    prove is_no_later(before, other) and waits_for_all(other, held_up)
  }
}

proof fn wire_passes_on(plan: Forecast, wire: Link, id: DealId) {
  require plan.wires.has(wire) and waits_on(plan, wire.sale, id)

  claim waits_on(plan, wire.purchase, id)

  prove every link in plan.board.links {
    if link.sale == wire.sale { waits_on(plan, link.purchase, id) }
  } by {
    waits_with_its_sale(plan, link, id)
  }
}

pub proof fn waits_with_its_sale(plan: Forecast, link: Link, id: DealId) {
  require plan.board.links.has(link)

  claim if plan.closing(link.sale).waits_for.has(id) {
    plan.closing(link.purchase).waits_for.has(id)
  }

  prove plan.closing(link.purchase).waits_for.has(link.sale)
}

proof fn circle_has_leader(forecast: Forecast, closing: Closing) {
  require is_forecast(forecast, closing) and needs_joint_closing(forecast.board, closing)

  claim any _, leader in forecast.closings {
    forecast.leads_circle(leader) and leader.joint.has(closing.id)
  }

  prove closing.joint.has(closing.id) and closing.joint.size > 1

  waits_within_board(forecast, closing)
  prove closing.waits_for.has(closing.joint[0])
  leader = forecast.closing(closing.joint[0])
  circle_closes_together(forecast, closing, leader)
  prove forecast.leads_circle(leader)
}

proof fn member_follows_leader(forecast: Forecast, leader: Closing, id: DealId) {
  require is_forecast(forecast, leader) and forecast.leads_circle(leader) and leader.joint.has(id)

  claim forecast.closings.get(id) is some(closing)
    and needs_joint_closing(forecast.board, closing)
    and closing.joint == leader.joint

  waits_within_board(forecast, leader)
  prove leader.waits_for.has(id)
  member = forecast.closing(id)
  circle_closes_together(forecast, leader, member)
  prove member.joint.has(leader.joint[0]) and member.joint.has(leader.joint[1])
}

proof fn waits_within_board(forecast: Forecast, closing: Closing) {
  require is_scheduled(forecast.board, forecast.days, closing)

  claim every id in closing.waits_for { forecast.board.deals.has(id) }

  board = forecast.board
  holds_upstream(board.links, closing.id, closing.waits_for, id => board.deals.has(id))
}

spec fn is_forecast(forecast: Forecast, closing: Closing) -> Bool {
  is_scheduled(forecast.board, forecast.days, closing)
    and lists_circle(forecast.board.links, closing)
}

// All that a closed deal waited for had closed by its day.
pub proof fn closed_waits_for_closed(forecast: Forecast, closing: Closing) {
  require is_scheduled(forecast.board, forecast.days, closing)

  claim if forecast.deal(closing.id).is_closed() {
    every id in closing.waits_for {
      is_closed_by(forecast.board, id, forecast.deal(closing.id).day)
    }
  }

  (board, deal) = (forecast.board, forecast.deal(closing.id))
  if deal.is_closed() {
    holds_upstream(
      board.links,
      closing.id,
      closing.waits_for,
      id => is_closed_by(board, id, deal.day),
    )
  }
}

// A deal has no date just when it, or one that it waits for, has fallen through.
pub proof fn only_a_collapse_stalls(forecast: Forecast, closing: Closing) {
  require is_scheduled(forecast.board, forecast.days, closing)

  claim (closing.day is none) == any id, deal in forecast.board.deals {
    deal.has_collapsed and depends_on(forecast.board.links, closing.id, id)
  }

  closed_waits_for_closed(forecast, closing)
}

// The money agrees with the dates. Nobody counts on a sale that has no date, and nobody is left
// short while a sale that has one could pay them more.
pub proof fn money_follows_dates(forecast: Forecast, at: Size) {
  require at < forecast.paid.size

  spec link = forecast.paid[at]
  claim if forecast.closing(link.sale).day is none { link.amount == 0 }
  claim if forecast.closing(link.sale).day is not none and forecast.shortfall(link.purchase) > 0 {
    forecast.left_over(link.sale) == 0 or link.limit == link.amount
  }

  board = forecast.board
  prove link == Link { ..board.links[at], amount: link.amount }
  only_a_collapse_stalls(forecast, forecast.closing(link.sale))
}
