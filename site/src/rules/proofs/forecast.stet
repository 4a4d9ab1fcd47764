// What follows from a forecast's claims, about circles, collapses and money.
part of forecast

// Two deals in a circle agree on who is in it, and close on one day or not at all.
pub proof fn circle_closes_together(forecast: Forecast, a: Closing, b: Closing) {
  require is_forecast(forecast, a) and is_forecast(forecast, b)
  require a.joint.has(b.id)

  claim a.joint == b.joint
  claim a.day == b.day
  claim forecast.deal(a.id).is_closed() == forecast.deal(b.id).is_closed()

  links = forecast.board.links
  prove a.waits_for.has(b.id) and b.waits_for.has(a.id)
  prove every id: DealId { a.waits_for.has(id) == b.waits_for.has(id) }
  prove every id: DealId { depends_on(links, id, a.id) == depends_on(links, id, b.id) }

  prove every id: DealId { a.joint.has(id) == b.joint.has(id) }
  same_members_sorted(a.joint, b.joint, (x, y) => x < y)
  closed_waits_for_closed(forecast, a)
  closed_waits_for_closed(forecast, b)
}

proof fn circle_has_leader(forecast: Forecast, closing: Closing) {
  require is_forecast(forecast, closing) and needs_joint_closing(forecast.board, closing)

  claim any _, leader in forecast.closings {
    forecast.leads_circle(leader) and leader.joint.has(closing.id)
  }

  prove closing.joint.has(closing.id) and closing.joint.size > 1

  waits_within_board(forecast, closing)
  prove closing.waits_for.has(closing.joint[0])
  leader = forecast.closing(closing.joint[0])
  circle_closes_together(forecast, closing, leader)
  prove forecast.leads_circle(leader)
}

proof fn member_follows_leader(forecast: Forecast, leader: Closing, id: DealId) {
  require is_forecast(forecast, leader) and forecast.leads_circle(leader) and leader.joint.has(id)

  claim forecast.closings.get(id) is some(closing)
    and needs_joint_closing(forecast.board, closing)
    and closing.joint == leader.joint

  waits_within_board(forecast, leader)
  prove leader.waits_for.has(id)
  member = forecast.closing(id)
  circle_closes_together(forecast, leader, member)
  prove member.joint.has(leader.joint[0]) and member.joint.has(leader.joint[1])
}

proof fn waits_within_board(forecast: Forecast, closing: Closing) {
  require is_scheduled(forecast.board, forecast.days, closing)

  claim every id in closing.waits_for { forecast.board.deals.has(id) }

  board = forecast.board
  holds_upstream(board.links, closing.id, closing.waits_for, id => board.deals.has(id))
}

spec fn is_forecast(forecast: Forecast, closing: Closing) -> Bool {
  is_scheduled(forecast.board, forecast.days, closing)
    and lists_circle(forecast.board.links, closing)
}

// All that a closed deal waited for had closed by its day.
pub proof fn closed_waits_for_closed(forecast: Forecast, closing: Closing) {
  require is_scheduled(forecast.board, forecast.days, closing)

  claim if forecast.deal(closing.id).is_closed() {
    every id in closing.waits_for {
      is_closed_by(forecast.board, id, forecast.deal(closing.id).day)
    }
  }

  (board, deal) = (forecast.board, forecast.deal(closing.id))
  if deal.is_closed() {
    holds_upstream(
      board.links,
      closing.id,
      closing.waits_for,
      id => is_closed_by(board, id, deal.day),
    )
  }
}

spec fn is_closed_by(board: Board, id: DealId, day: Day) -> Bool {
  board.deals.get(id) is some(deal) and deal.is_closed() and deal.day <= day
}

// A deal has no date just when it, or one that it waits for, has fallen through.
pub proof fn only_a_collapse_stalls(forecast: Forecast, closing: Closing) {
  require is_scheduled(forecast.board, forecast.days, closing)

  claim (closing.day is none) == any id, deal in forecast.board.deals {
    deal.has_collapsed and depends_on(forecast.board.links, closing.id, id)
  }

  closed_waits_for_closed(forecast, closing)
}

// The money agrees with the dates. Nobody counts on a sale that has no date, and nobody is left
// short while a sale that has one could pay them more.
pub proof fn money_follows_dates(forecast: Forecast, at: Size) {
  require at < forecast.paid.size

  spec link = forecast.paid[at]
  claim if forecast.closing(link.sale).day is none { link.amount == 0 }
  claim if forecast.closing(link.sale).day is not none and forecast.shortfall(link.purchase) > 0 {
    forecast.left_over(link.sale) == 0 or link.limit == link.amount
  }

  board = forecast.board
  prove link == Link { ..board.links[at], amount: link.amount }
  only_a_collapse_stalls(forecast, forecast.closing(link.sale))
}
