// Changes what a closing recorded, without reopening it.
part of board

// Fails with the first reason that a closing can't be given this day and payoff.
pub fn Board.check_correction(self, id: DealId, day: Day, payoff: Amount, today: Day) {
  claim succeeds == (day <= today and can_correct(@deals, @links, id, day, payoff))

  deal = @deals.get(id) else fail Refusal.missing
  if not deal.is_closed() { fail Refusal.not_closed(id) }
  if day > today { fail Refusal.after_today }
  group = circle(@links, id)
  @check_sales(group, day)
  @check_arrivals(group, day)
  @check_purchases(group, day)
  spent = paid_out(@links, id)
  if spent > 0 and payoff > deal.price - spent { fail Refusal.payoff_over(id, deal.price - spent) }
  if payoff > deal.price { fail Refusal.seller_short(id, payoff - deal.price) }
}

// The price covers the payoff and all that's been spent, and the day suits the deals on both sides.
spec fn can_correct(deals: Deals, links: [Link], id: DealId, day: Day, payoff: Amount) -> Bool {
  deal = deals.get(id) else return false
  deal.stage == :closed
    and payoff.units + cents_out(links, id) <= deal.price.units
    and (every link in links { is_sold_by(deals, link, circle(links, id), day) })
    and (every link in links { is_wired_by(deals, link, circle(links, id), day) })
    and every link in links { is_sent_in_time(deals, link, circle(links, id), day) }
}

// If the link took money out of the group, it could have left on this day.
spec fn is_sent_in_time(deals: Deals, link: Link, group: Set<DealId>, day: Day) -> Bool {
  purchase = deals.get(link.purchase) else return false
  not group.has(link.sale)
    or group.has(link.purchase)
    or purchase.stage != :closed
    or has_arrived(day, link.wire_days, purchase.day)
}

// Names the first closed purchase that the group's proceeds wouldn't have reached from this day.
fn Board.check_purchases(self, group: Set<DealId>, day: Day) {
  claim succeeds == every link in @links { is_sent_in_time(@deals, link, group, day) }

  for link in @links {
    purchase = @deal(link.purchase)
    if group.has(link.sale) and not group.has(link.purchase) and purchase.is_closed() {
      if day > purchase.day { fail Refusal.after_purchase(link.purchase) }
      arrives = arrival(day, link.wire_days)
      if arrives > purchase.day { fail Refusal.arrives_after(link.purchase, arrives) }
    }
  }
}

// Mends the day and the payoff of a deal that has closed. Its whole circle gets the day.
pub fn Board.correct(edit self, id: DealId, day: Day, payoff: Amount, today: Day) {
  claim succeeds == (day <= today and can_correct(old @deals, old @links, id, day, payoff))
  claim if fails { identical(self, old self) }
  claim every other, _ in @deals { (old @deals).has(other) }
  claim if succeeds {
    every other, deal in old @deals {
      @deals.get(other) == Deal {
        ..deal,
        day: if circle(old @links, id).has(other) { day } else { deal.day },
        payoff: if other == id { payoff } else { deal.payoff },
      }
    }
  }

  // No payment changes, nor any open deal, and nothing reopens.
  claim @links == old @links
  claim every other, deal in old @deals {
    if deal.is_closed() { not is_open(@deals, other) } else { @deals.get(other) == deal }
  }

  // What's recorded already is accepted, and changes nothing.
  claim if (old @deals).get(id) is some(was) and was.day == day and was.payoff == payoff {
    succeeds == (was.is_closed() and day <= today)
      and every other, deal in old @deals { @deals.get(other) == deal }
  }

  proof if @deals.get(id) is some(deal) and deal.is_closed() {
    closed_together(self, id, deal.day, upstream(@links, id))
  }

  @check_correction(id, day, payoff, today)
  mark_corrected(edit @deals, circle(@links, id), id, day, payoff)
}

fn mark_corrected(edit deals: Deals, group: Set<DealId>, id: DealId, day: Day, payoff: Amount) {
  claim every other: DealId { deals.has(other) == (old deals).has(other) }
  claim every other, deal in old deals {
    deals.get(other) == Deal {
      ..deal,
      day: if group.has(other) { day } else { deal.day },
      payoff: if other == id { payoff } else { deal.payoff },
    }
  }

  for other, edit deal in deals {
    deal = Deal {
      ..deal,
      day: if group.has(other) { day } else { deal.day },
      payoff: if other == id { payoff } else { deal.payoff },
    }
  }
}
