// Shares out the proceeds of each sale among the purchases that count on them.
import ./deal { Amount, DealId, Deals, Usd }
import ./links { Link, depends_on, upstream }

// The claims count in whole cents, so that their totals can neither round nor overflow.
pub spec fn cents_out(links: [Link], sale: DealId) -> Int {
  links.sum(link => if link.sale == sale { link.amount.units } else { 0 })
}

pub spec fn cents_in(links: [Link], purchase: DealId) -> Int {
  links.sum(link => if link.purchase == purchase { link.amount.units } else { 0 })
}

pub fn paid_out(links: [Link], sale: DealId) -> Usd {
  claim result.units == cents_out(links, sale)

  Usd.units(links.sum(link => if link.sale == sale { link.amount.units } else { 0 }))
}

pub fn received(links: [Link], purchase: DealId) -> Usd {
  claim result.units == cents_in(links, purchase)

  Usd.units(links.sum(link => if link.purchase == purchase { link.amount.units } else { 0 }))
}

// No sale pays out more than it brings, and no purchase takes more than it needs.
pub spec fn spends_once(deals: Deals, links: [Link]) -> Bool {
  every id, deal in deals {
    cents_out(links, id) <= deal.proceeds().units and cents_in(links, id) <= deal.cash_gap().units
  }
}

// Whether a deal can't close, because it or a sale that it waits for has fallen through.
pub fn is_stalled(deals: Deals, links: [Link], id: DealId) -> Bool {
  claim result == any other in upstream(links, id) { deals.get(other)?.has_collapsed == true }

  for other in upstream(links, id) {
    if deals.get(other)?.has_collapsed == true { return true }
  }

  false
}

// Whether money has yet to go along a link, and still can.
pub spec fn can_carry(deals: Deals, links: [Link], link: Link) -> Bool {
  deals.get(link.purchase) is some(purchase) and purchase.is_pending() and every id, deal in deals {
    not (deal.has_collapsed and depends_on(links, link.sale, id))
  }
}

fn is_live(deals: Deals, links: [Link], link: Link) -> Bool {
  claim result == can_carry(deals, links, link)

  deals.get(link.purchase)?.is_pending() == true and not is_stalled(deals, links, link.sale)
}

// A link can't carry another cent: the buyer has enough, the sale has no more, or it's at its
// limit.
pub spec fn is_used_up(deals: Deals, paid: [Link], link: Link) -> Bool {
  deals.get(link.purchase)?.cash_gap().units == cents_in(paid, link.purchase)
    or deals.get(link.sale)?.proceeds().units == cents_out(paid, link.sale)
    or link.limit == link.amount
}

// What a sale has left once the first `turns` links have been paid. The others count only for what
// they've spent already.
pub spec fn cents_left(deals: Deals, links: [Link], paid: [Link], turns: Int, id: DealId) -> Int {
  require 0 <= turns <= links.size and paid.size == links.size

  (deals.get(id)?.proceeds().units else 0)
    - cents_out(paid[..turns], id)
    - cents_out(links[turns..], id)
}

// What a purchase still needs at that point.
pub spec fn cents_wanted(deals: Deals, links: [Link], paid: [Link], turns: Int, id: DealId) -> Int {
  require 0 <= turns <= links.size and paid.size == links.size

  (deals.get(id)?.cash_gap().units else 0)
    - cents_in(paid[..turns], id)
    - cents_in(links[turns..], id)
}

// When its turn comes, a link carries all that its sale, its buyer's need and its limit allow.
pub spec fn is_paid_in_turn(deals: Deals, links: [Link], paid: [Link], turn: Int) -> Bool {
  require 0 <= turn < links.size and paid.size == links.size

  link = links[turn]
  most = min(
    cents_left(deals, links, paid, turn, link.sale),
    cents_wanted(deals, links, paid, turn, link.purchase),
  )
  paid[turn].amount.units == min(most, link.limit?.units else most)
}

// `paid` has the same links, with money along just those that are live or were paid already.
pub spec fn is_shared_out(deals: Deals, links: [Link], paid: [Link]) -> Bool {
  paid.size == links.size and every i, link in links {
    paid[i] == Link { ..link, amount: paid[i].amount }
      and if can_carry(deals, links, link) {
        is_paid_in_turn(deals, links, paid, i)
          and is_used_up(deals, paid, paid[i])
          and paid[i].is_within_limit()
      } else {
        paid[i].amount == link.amount
      }
  }
}

// Returns the links with the amount that each will carry. What closed purchases have spent is gone
// already, and the rest is paid out in the order that the links were made.
pub fn payouts(deals: Deals, links: [Link]) -> List<Link> {
  proved require spends_once(deals, links)
  proved require every link in links {
    deals.has(link.sale) and (link.amount == 0 or deals.get(link.purchase)?.is_closed() == true)
  }

  claim spends_once(deals, result)
  claim every id: DealId { cents_in(result, id) >= cents_in(links, id) }
  claim is_shared_out(deals, links, result)

  var paid: List<Link> = copy links
  for i, link in links {
    invariant paid.size == links.size and spends_once(deals, paid)
    invariant every j, other in links { paid[j] == Link { ..other, amount: paid[j].amount } }
    invariant every j, other in links {
      if j < i and can_carry(deals, links, other) {
        is_used_up(deals, paid, paid[j]) and paid[j].is_within_limit()
      } else {
        paid[j].amount == other.amount
      }
    }

    invariant paid[i..] == links[i..]
    invariant every j in 0..i {
      if can_carry(deals, links, links[j]) { is_paid_in_turn(deals, links, paid, j) }
    }

    spec before = paid
    prove paid == paid[..i] + links[i..]
    prove cents_out(paid, link.sale)
      == cents_out(paid[..i], link.sale) + cents_out(links[i..], link.sale)
    prove cents_in(paid, link.purchase)
      == cents_in(paid[..i], link.purchase) + cents_in(links[i..], link.purchase)
    if is_live(deals, links, link) { pay(edit paid, i, available(deals, paid, link)) }
    prove every j in 0..=i { paid[..j] == before[..j] }
    prove if can_carry(deals, links, link) { is_paid_in_turn(deals, links, paid, i) }
  }

  paid
}

fn available(deals: Deals, paid: [Link], link: Link) -> Amount {
  sale = deals.get(link.sale) else panic("a link's sale is on the board")
  purchase = deals.get(link.purchase) else panic("a link's purchase is on the board")
  left = sale.proceeds() - paid_out(paid, link.sale)
  needed = purchase.cash_gap() - received(paid, link.purchase)
  min(min(left, needed), link.limit else needed)
}

fn pay(edit links: List<Link>, at: Size, amount: Amount) {
  proved require at < links.size and links[at].amount == 0

  spec link = old links[at]
  claim links == (old links).with_item_at(at, Link { ..link, amount })
  claim every id: DealId {
    cents_out(links, id)
      == cents_out(old links, id) + (if id == link.sale { amount.units } else { 0 })
  }

  claim every id: DealId {
    cents_in(links, id)
      == cents_in(old links, id) + (if id == link.purchase { amount.units } else { 0 })
  }

  links[at].amount = amount
}

// Keeps the amounts that closed purchases have spent, and clears those that are only expected.
pub fn spent_only(deals: Deals, links: [Link]) -> List<Link> {
  claim result.size == links.size
  claim every i, link in links { result[i] == Link { ..link, amount: spent(deals, link) } }
  claim every id: DealId { cents_out(result, id) <= cents_out(links, id) }
  claim every id, deal in deals {
    cents_in(result, id) == if deal.is_closed() { cents_in(links, id) } else { 0 }
  }

  links.map(link => Link { ..link, amount: spent(deals, link) })
}

fn spent(deals: Deals, link: Link) -> Amount {
  if deals.get(link.purchase)?.is_closed() == true { link.amount } else { 0 }
}
