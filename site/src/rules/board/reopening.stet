// Takes back a closing that was recorded by mistake.
part of board

// A circle reopens together.
pub fn Board.reopen(edit self, id: DealId) {
  claim if fails { identical(self, old self) } else { @deals.get(id)?.is_closed() == false }
  spec members = circle(old @links, id)
  claim succeeds
    == (@deals.has(id) and every link in old @links {
      if members.has(link.sale) {
        members.has(link.purchase) or is_open(old @deals, link.purchase)
      }
    })

  claim every other, _ in @deals { (old @deals).has(other) }
  claim every other, deal in old @deals {
    is_reopened = succeeds and members.has(other) and deal.stage == :closed
    @deals.get(other) == if is_reopened { deal.reopened() } else { deal }
  }

  // The deals that reopen give back what they spent, and no other link changes.
  claim @links.size == old @links.size
  claim every i, link in old @links {
    is_repaid = succeeds and members.has(link.purchase)
    @links[i] == if is_repaid { Link { ..link, amount: 0 } } else { link }
  }

  if not @deals.has(id) { fail Refusal.missing }
  group = circle(@links, id)
  for link in @links {
    if group.has(link.sale) and not group.has(link.purchase) { @check_unspent(link) }
  }

  mark_reopened(edit @deals, group)
  @links = spent_only(@deals, @links)
  proof still_depends(old @links, @links, _ => true)
}

fn mark_reopened(edit deals: Deals, group: Set<DealId>) {
  claim every id: DealId { deals.has(id) == (old deals).has(id) }
  claim every id, deal in old deals {
    deals.get(id) == if group.has(id) and deal.is_closed() { deal.reopened() } else { deal }
  }

  for id, edit deal in deals {
    if group.has(id) and deal.is_closed() { deal = deal.reopened() }
  }
}
