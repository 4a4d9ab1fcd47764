// The board is all that's saved. Its claims are the brief's rules, so no change can break them.
import json { Json }
import ./deal { Amount, Day, Deal, DealId, Deals, Usd }
import ./funding { cents_in, cents_out, spends_once }
import ./links { Link }

pub type Board {
  pub readonly deals: Deals = Map(),
  pub readonly links: List<Link> = [],
  next_id: DealId = 1,
}
  // A purchase never closes before a sale that funds it.
  claim every link in @links { closes_in_order(@deals, link) }
  // The same proceeds are never spent twice.
  // allow(slow-guard): A brokerage has hundreds of deals, and not millions.
  claim spends_once(@deals, @links)
  // Nobody closed without the money.
  // allow(slow-guard): As above.
  claim every id, deal in @deals {
    if deal.is_closed() {
      cents_in(@links, id) == deal.cash_gap().units and not deal.has_collapsed
    }
  }
  // allow(slow-guard): As above.
  claim every i, a in @links {
    every j, b in @links { i == j or a.sale != b.sale or a.purchase != b.purchase }
  }
  claim every link in @links { link.sale != link.purchase }
  claim every id, _ in @deals { id < @next_id }

pub Board is Json

// A link joins two deals on the board. Until its purchase closes, no money has gone along it.
spec fn closes_in_order(deals: Deals, link: Link) -> Bool {
  sale = deals.get(link.sale) else return false
  purchase = deals.get(link.purchase) else return false
  if purchase.is_closed() {
    sale.is_closed() and sale.day <= purchase.day
  } else {
    link.amount == 0
  }
}

pub type Refusal = missing | already_closed(DealId) | needs_closing | funds_itself | already_linked

pub fn Board.new() -> Board { Board {} }

// For an id that came from this board.
pub fn Board.deal(self, id: DealId) -> read Deal {
  @deals.get(id) else panic("the deal is on the board")
}

fn Board.check_open(self, id: DealId) {
  deal = @deals.get(id) else fail Refusal.missing
  if deal.is_closed() { fail Refusal.already_closed(id) }
}

pub fn Board.add(edit self, deal: Deal) -> DealId {
  claim fails == deal.is_closed()
  claim if fails { identical(self, old self) } else { @deals.get(result) == deal }
  claim every id, other in old @deals { @deals.get(id) == other }

  if deal.is_closed() { fail Refusal.needs_closing }
  id = @next_id
  @deals[id] = deal
  @next_id += 1
  id
}

// Changes anything about a deal that hasn't closed, short of closing it.
pub fn Board.revise(edit self, id: DealId, deal: Deal) {
  claim succeeds == (old @deals.get(id)?.is_closed() == false and not deal.is_closed())
  claim if fails { identical(self, old self) } else { @deals.get(id) == deal }

  @check_open(id)
  if deal.is_closed() { fail Refusal.needs_closing }
  @deals[id] = deal
}

pub fn Board.find_link(self, sale: DealId, purchase: DealId) -> Size? {
  @links.find_where(link => link.sale == sale and link.purchase == purchase)
}

pub fn Board.link(edit self, sale: DealId, purchase: DealId) {
  claim if fails {
    identical(self, old self)
  } else {
    @links == old @links + [Link { sale, purchase }]
  }

  @check_open(purchase)
  if not @deals.has(sale) { fail Refusal.missing }
  if sale == purchase { fail Refusal.funds_itself }
  if @find_link(sale, purchase) is not none { fail Refusal.already_linked }
  @links.push(Link { sale, purchase })
}

// Changes a link's terms. It keeps its place in the line for the sale's proceeds.
pub fn Board.revise_link(edit self, link: Link) {
  claim if fails { identical(self, old self) }

  @check_open(link.purchase)
  at = @find_link(link.sale, link.purchase) else fail Refusal.missing
  @links[at] = Link { ..link, amount: 0 }
}

pub fn Board.unlink(edit self, sale: DealId, purchase: DealId) {
  claim if fails { identical(self, old self) }

  @check_open(purchase)
  at = @find_link(sale, purchase) else fail Refusal.missing
  _ = @links.remove(at)
}

// Takes deals off the board, with their links. Two that money has passed between only go together,
// or a sale would get back proceeds that have been spent.
pub fn Board.remove(edit self, ids: [DealId]) {
  claim if fails { identical(self, old self) }
  claim if succeeds {
    every id, deal in old @deals {
      if ids.has(id) { not @deals.has(id) } else { @deals.get(id) == deal }
    }
  }

  for link in @links {
    if ids.has(link.sale) != ids.has(link.purchase) { @check_open(link.purchase) }
  }

  @links = links_without(@links, ids)
  @deals.retain((id, _) => not ids.has(id))
}

fn links_without(links: [Link], ids: [DealId]) -> List<Link> {
  claim result == links.filter(link => not ids.has(link.sale) and not ids.has(link.purchase))
  claim every id: DealId { cents_out(result, id) <= cents_out(links, id) }
  claim every id: DealId { cents_in(result, id) <= cents_in(links, id) }
  claim every id: DealId {
    if not ids.has(id) and every link in links { link.purchase != id or not ids.has(link.sale) } {
      cents_in(result, id) == cents_in(links, id)
    }
  }

  links.filter(link => not ids.has(link.sale) and not ids.has(link.purchase))
}
