// Adds, edits and removes deals and their links.
part of board

pub fn Board.add(edit self, deal: Deal) -> DealId {
  claim fails == (deal.is_closed() or is_entered(old @deals, deal))
  claim if fails { identical(self, old self) } else { @deals.get(result) == deal }
  claim every id, other in old @deals { @deals.get(id) == other }
  claim if succeeds {
    not (old @deals).has(result) and @deals.size == old @deals.size + 1
  }

  claim @links == old @links

  if deal.is_closed() { fail Refusal.needs_closing }
  @check_not_entered(deal)
  id = @next_id
  @deals[id] = deal
  @next_id += 1
  id
}

// Changes anything about a deal that hasn't closed, short of closing it or making it the same sale
// as another. One that's the same as another already can be changed, if it stays that sale.
pub fn Board.revise(edit self, id: DealId, deal: Deal) {
  claim succeeds
    == ((old @deals).get(id) is some(was)
      and not was.is_closed()
      and not deal.is_closed()
      and (is_same_sale(was, deal) or not is_entered(old @deals, deal)))
  claim if fails { identical(self, old self) } else { @deals.get(id) == deal }
  claim every other: DealId { other == id or @deals.get(other) == (old @deals).get(other) }
  claim @links == old @links

  @check_open(id)
  if deal.is_closed() { fail Refusal.needs_closing }
  if deal.sale_key() != @deal(id).sale_key() { @check_not_entered(deal) }
  @deals[id] = deal
}

spec fn are_linked(links: [Link], sale: DealId, purchase: DealId) -> Bool {
  any link in links { link.sale == sale and link.purchase == purchase }
}

pub fn Board.find_link(self, sale: DealId, purchase: DealId) -> Size? {
  @links.find_where(link => link.sale == sale and link.purchase == purchase)
}

pub fn Board.link(edit self, sale: DealId, purchase: DealId) {
  claim succeeds
    == (sale != purchase
      and @deals.has(sale)
      and is_open(@deals, purchase)
      and not are_linked(old @links, sale, purchase))
  claim identical(@deals, old @deals)
  claim if fails {
    identical(self, old self)
  } else {
    @links == old @links + [Link { sale, purchase }]
  }

  @check_open(purchase)
  if not @deals.has(sale) { fail Refusal.missing }
  if sale == purchase { fail Refusal.linked_to_itself }
  if @find_link(sale, purchase) is not none { fail Refusal.already_linked }
  @links.push(Link { sale, purchase })
  proof still_depends(old @links, @links, _ => true)
}

// Changes a link's terms. It keeps its place in the line for the sale's proceeds.
pub fn Board.revise_link(edit self, link: Link) {
  claim succeeds
    == (is_open(@deals, link.purchase) and are_linked(old @links, link.sale, link.purchase))
  claim if fails { identical(self, old self) }
  claim identical(@deals, old @deals) and @links.size == old @links.size
  claim every i, was in old @links {
    is_revised = succeeds and was.sale == link.sale and was.purchase == link.purchase
    @links[i] == if is_revised { Link { ..link, amount: 0 } } else { was }
  }

  @check_open(link.purchase)
  at = @find_link(link.sale, link.purchase) else fail Refusal.missing
  @links[at] = Link { ..link, amount: 0 }
  proof still_depends(old @links, @links, _ => true)
}

pub fn Board.unlink(edit self, sale: DealId, purchase: DealId) {
  claim succeeds == (is_open(@deals, purchase) and are_linked(old @links, sale, purchase))
  claim identical(@deals, old @deals)
  claim if fails {
    identical(self, old self)
  } else {
    any i, link in old @links {
      link.sale == sale and link.purchase == purchase and @links == (old @links).without(i)
    }
  }

  @check_open(purchase)
  at = @find_link(sale, purchase) else fail Refusal.missing
  _ = @links.remove(at)
  proof still_depends(old @links, @links, other => not is_open(@deals, other))
}

// Takes deals off the board, with their links. Two that money has passed between only go together,
// or a sale would get back proceeds that have been spent.
pub fn Board.remove(edit self, ids: [DealId]) {
  claim succeeds == every link in old @links {
    ids.has(link.sale) == ids.has(link.purchase) or is_open(old @deals, link.purchase)
  }

  claim if fails {
    identical(self, old self)
  } else {
    @links == (old @links).filter(link => not ids.has(link.sale) and not ids.has(link.purchase))
  }

  claim every id, _ in @deals { (old @deals).has(id) }
  claim if succeeds {
    every id, deal in old @deals {
      if ids.has(id) { not @deals.has(id) } else { @deals.get(id) == deal }
    }
  }

  for link in @links {
    if ids.has(link.sale) != ids.has(link.purchase) { @check_unspent(link) }
  }

  kept = links_without(@links, ids)

  // A closed purchase that stays keeps every link that paid for it.
  prove every id, deal in @deals {
    if deal.is_closed() and not ids.has(id) { cents_in(kept, id) == cents_in(@links, id) }
  }

  proof still_depends(@links, kept, id => not is_open(@deals, id) and not ids.has(id))
  @links = kept
  @deals.retain((id, _) => not ids.has(id))
}

fn links_without(links: [Link], ids: [DealId]) -> List<Link> {
  claim result == links.filter(link => not ids.has(link.sale) and not ids.has(link.purchase))
  claim every id: DealId { cents_out(result, id) <= cents_out(links, id) }
  claim every id: DealId { cents_in(result, id) <= cents_in(links, id) }
  claim every id: DealId {
    if not ids.has(id) and every link in links { link.purchase != id or not ids.has(link.sale) } {
      cents_in(result, id) == cents_in(links, id)
    }
  }

  links.filter(link => not ids.has(link.sale) and not ids.has(link.purchase))
}
