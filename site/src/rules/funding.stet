// Shares out the proceeds of each sale among the purchases that count on them.
import ./deal { Amount, DealId, Deals, Usd }
import ./links { Link, upstream }

// The claims count in whole cents, so that their totals can neither round nor overflow.
pub spec fn cents_out(links: [Link], sale: DealId) -> Int {
  links.sum(link => if link.sale == sale { link.amount.units } else { 0 })
}

pub spec fn cents_in(links: [Link], purchase: DealId) -> Int {
  links.sum(link => if link.purchase == purchase { link.amount.units } else { 0 })
}

pub fn paid_out(links: [Link], sale: DealId) -> Usd {
  claim result.units == cents_out(links, sale)

  Usd.units(links.sum(link => if link.sale == sale { link.amount.units } else { 0 }))
}

pub fn received(links: [Link], purchase: DealId) -> Usd {
  claim result.units == cents_in(links, purchase)

  Usd.units(links.sum(link => if link.purchase == purchase { link.amount.units } else { 0 }))
}

// No sale pays out more than it brings, and no purchase takes more than it needs.
pub spec fn spends_once(deals: Deals, links: [Link]) -> Bool {
  every id, deal in deals {
    cents_out(links, id) <= deal.proceeds().units and cents_in(links, id) <= deal.cash_gap().units
  }
}

// Whether a deal can't close, because it or a sale that it waits for has fallen through.
pub fn is_stalled(deals: Deals, links: [Link], id: DealId) -> Bool {
  claim result == any other in upstream(links, id) { deals.get(other)?.has_collapsed == true }

  for other in upstream(links, id) {
    if deals.get(other)?.has_collapsed == true { return true }
  }

  false
}

// Whether money has yet to go along a link, and still can.
pub fn is_live(deals: Deals, links: [Link], link: Link) -> Bool {
  deals.get(link.purchase)?.is_pending() == true and not is_stalled(deals, links, link.sale)
}

// A link can't carry another cent: the buyer has enough, the sale has no more, or it's at its
// limit.
pub spec fn is_used_up(deals: Deals, paid: [Link], link: Link) -> Bool {
  deals.get(link.purchase)?.cash_gap().units == cents_in(paid, link.purchase)
    or deals.get(link.sale)?.proceeds().units == cents_out(paid, link.sale)
    or link.limit == link.amount
}

// Returns the links with the amount that each will carry. What closed purchases have spent is gone
// already, and the rest is paid out in the order that the links were made.
pub fn payouts(deals: Deals, links: [Link]) -> List<Link> {
  proved require spends_once(deals, links)
  proved require every link in links {
    deals.has(link.sale) and (link.amount == 0 or deals.get(link.purchase)?.is_closed() == true)
  }

  claim spends_once(deals, result)
  claim every id: DealId { cents_in(result, id) >= cents_in(links, id) }
  claim result.size == links.size
  claim every i, link in links { result[i] == Link { ..link, amount: result[i].amount } }
  claim every i, link in links {
    if is_live(deals, links, link) {
      is_used_up(deals, result, result[i]) and result[i].is_within_limit()
    } else {
      result[i].amount == link.amount
    }
  }

  var paid: List<Link> = copy links
  for i, link in links {
    invariant paid.size == links.size and spends_once(deals, paid)
    invariant every j, other in links { paid[j] == Link { ..other, amount: paid[j].amount } }
    invariant every j, other in links {
      if j < i and is_live(deals, links, other) {
        is_used_up(deals, paid, paid[j]) and paid[j].is_within_limit()
      } else {
        paid[j].amount == other.amount
      }
    }

    if is_live(deals, links, link) { pay(edit paid, i, available(deals, paid, link)) }
  }

  paid
}

fn available(deals: Deals, paid: [Link], link: Link) -> Amount {
  sale = deals.get(link.sale) else panic("a link's sale is on the board")
  purchase = deals.get(link.purchase) else panic("a link's purchase is on the board")
  left = sale.proceeds() - paid_out(paid, link.sale)
  needed = purchase.cash_gap() - received(paid, link.purchase)
  min(min(left, needed), link.limit else needed)
}

fn pay(edit links: List<Link>, at: Size, amount: Amount) {
  proved require at < links.size and links[at].amount == 0

  spec link = old links[at]
  claim links == (old links).with_item_at(at, Link { ..link, amount })
  claim every id: DealId {
    cents_out(links, id)
      == cents_out(old links, id) + (if id == link.sale { amount.units } else { 0 })
  }

  claim every id: DealId {
    cents_in(links, id)
      == cents_in(old links, id) + (if id == link.purchase { amount.units } else { 0 })
  }

  links[at].amount = amount
}

// Keeps the amounts that closed purchases have spent, and clears those that are only expected.
pub fn spent_only(deals: Deals, links: [Link]) -> List<Link> {
  claim result.size == links.size
  claim every i, link in links { result[i] == Link { ..link, amount: spent(deals, link) } }
  claim every id: DealId { cents_out(result, id) <= cents_out(links, id) }
  claim every id, deal in deals {
    cents_in(result, id) == if deal.is_closed() { cents_in(links, id) } else { 0 }
  }

  links.map(link => Link { ..link, amount: spent(deals, link) })
}

fn spent(deals: Deals, link: Link) -> Amount {
  if deals.get(link.purchase)?.is_closed() == true { link.amount } else { 0 }
}
