// Says when a deal can close, and records that it has.
part of board

// Fails with the first reason that a deal, and any circle that it's in, can't close on this day.
pub fn Board.check_closing(self, id: DealId, day: Day, today: Day) {
  claim succeeds == (day <= today and can_close(@deals, @links, id, day))

  group = circle(@links, id)
  @check_no_repeats(group)
  if day > today { fail Refusal.after_today }
  paid = payouts(@deals, @links)
  @check_sales(group, day)
  @check_arrivals(group, day)
  for member in group { @check_ready(member, paid) }
}

spec fn can_close(deals: Deals, links: [Link], id: DealId, day: Day) -> Bool {
  not rests_on_repeat(deals, links, circle(links, id))
    and (every link in links { is_sold_by(deals, link, circle(links, id), day) })
    and (every link in links { is_wired_by(deals, link, circle(links, id), day) })
    and (every member in circle(links, id) { can_pay(deals, payouts(deals, links), member) })
}

fn Board.check_sales(self, group: Set<DealId>, day: Day) {
  claim succeeds == every link in @links { is_sold_by(@deals, link, group, day) }

  for link in @links {
    if group.has(link.purchase) and not group.has(link.sale) {
      if not @deal(link.sale).is_closed() { fail Refusal.sale_still_open(link.sale) }
      if @deal(link.sale).day > day { fail Refusal.before_sale(link.sale) }
    }
  }
}

// Names the last proceeds to arrive, or in a tie the first that were linked.
fn Board.check_arrivals(self, group: Set<DealId>, day: Day) {
  claim succeeds == every link in @links { is_wired_by(@deals, link, group, day) }

  var last: DealId? = none, latest: DayNumber = day
  for at, link in @links {
    invariant if last is none { latest == day }
    invariant latest >= day
    invariant (last is none) == every seen in @links[..at] { is_wired_by(@deals, seen, group, day) }

    if not group.has(link.purchase) or group.has(link.sale) { continue }
    arrives = arrival(@deal(link.sale).day, link.wire_days)
    if arrives > latest {
      last = link.sale
      latest = arrives
    }
  }

  if last is some(sale) { fail Refusal.not_arrived(sale, latest) }
}

// If the link brings money into the group from outside, its sale had closed by this day.
spec fn is_sold_by(deals: Deals, link: Link, group: Set<DealId>, day: Day) -> Bool {
  sale = deals.get(link.sale) else return false
  not group.has(link.purchase) or group.has(link.sale) or (sale.is_closed() and sale.day <= day)
}

// And its proceeds had arrived.
spec fn is_wired_by(deals: Deals, link: Link, group: Set<DealId>, day: Day) -> Bool {
  sale = deals.get(link.sale) else return false
  not group.has(link.purchase) or group.has(link.sale) or has_arrived(sale.day, link.wire_days, day)
}

spec fn can_pay(deals: Deals, paid: [Link], id: DealId) -> Bool {
  deal = deals.get(id) else return false
  deal.stage == :financed
    and not deal.has_collapsed
    and deal.seller_shortfall() == 0
    and cents_in(paid, id) >= deal.cash_gap().units
}

fn Board.check_ready(self, id: DealId, paid: [Link]) {
  claim succeeds == can_pay(@deals, paid, id)

  @check_open(id)
  deal = @deal(id)
  if deal.has_collapsed { fail Refusal.collapsed(id) }
  if deal.stage != :financed { fail Refusal.not_financed(id) }
  shortfall = deal.cash_gap() - received(paid, id)
  if shortfall > 0 { fail Refusal.buyer_short(id, shortfall) }
  if deal.seller_shortfall() > 0 { fail Refusal.seller_short(id, deal.seller_shortfall()) }
}

// Closes a deal, with every other in its circle, and records the proceeds that they spend.
pub fn Board.close(edit self, id: DealId, day: Day, today: Day) {
  claim if day > today { fails } else { succeeds == can_close(old @deals, old @links, id, day) }
  claim if fails { identical(self, old self) }
  claim if succeeds {
    every other, deal in old @deals {
      if circle(old @links, id).has(other) {
        deal.stage == :financed and @deals.get(other) == deal.closed_on(day)
      } else {
        @deals.get(other) == deal
      }
    }
  }

  claim every other, _ in @deals { (old @deals).has(other) }

  // The deals that close spend just what was forecast, and no other link changes.
  claim @links.size == old @links.size
  claim every i, link in old @links {
    is_paid_now = succeeds and circle(old @links, id).has(link.purchase)
    @links[i] == if is_paid_now { payouts(old @deals, old @links)[i] } else { link }
  }

  @check_closing(id, day, today)
  group = circle(@links, id)
  paid = payouts(@deals, @links)
  mark_closed(edit @deals, group, day)
  @links = spent_only(@deals, paid)
  proof still_depends(old @links, @links, _ => true)
}

fn mark_closed(edit deals: Deals, group: Set<DealId>, day: Day) {
  claim every id: DealId { deals.has(id) == (old deals).has(id) }
  claim every id, deal in old deals {
    deals.get(id) == if group.has(id) { deal.closed_on(day) } else { deal }
  }

  for id, edit deal in deals {
    if group.has(id) { deal = deal.closed_on(day) }
  }
}
