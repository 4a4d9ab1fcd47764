// The board is all that's saved. Its claims are the brief's rules, so no change can break them.
import json { Json }
import time { DayNumber }
import ./calendar { arrival, has_arrived, is_in_by }
import ./deal { Amount, Day, Deal, DealId, Deals, SaleKey, Usd }
import ./funding { cents_in, cents_out, paid_out, payouts, received, spends_once, spent_only }
import ./links {
  Link, circle, depends_on, holds_upstream, is_in_circle, is_upstream, still_depends, upstream,
  wait_for_each_other,
}
import ./spelling { name_key }

pub type Board {
  pub readonly deals: Deals = Map(),
  pub readonly links: List<Link> = [],
  next_id: DealId = 1,
}
  // A purchase never closes before a sale that funds it.
  claim every link in @links { closes_in_order(@deals, link) }
  // Nor before its proceeds arrive. The second says it again, in a way that a file can be tested
  // by.
  claim every link in @links { waited_for_wire(@deals, @links, link) }
  // allow(slow-guard): As below.
  claim every link in @links {
    link.wire_days == 0 or passes_wire_test(@deals, @links, link)
  }
  // The same proceeds are never spent twice.
  // allow(slow-guard): A brokerage has hundreds of deals, and not millions.
  claim spends_once(@deals, @links)
  // No purchase took more than its link allows.
  claim every link in @links { link.is_within_limit() }
  // Nobody closed without the money, whether they were buying or selling.
  // allow(slow-guard): As above.
  claim every id, deal in @deals {
    if deal.is_closed() {
      cents_in(@links, id) == deal.cash_gap().units
        and deal.payoff <= deal.price
        and not deal.has_collapsed
    }
  }
  // allow(slow-guard): As above.
  claim every i, a in @links {
    every j, b in @links { i == j or a.sale != b.sale or a.purchase != b.purchase }
  }
  claim every link in @links { link.sale != link.purchase }
  claim every id, _ in @deals { id < @next_id }
  // A payment that's been made stays as it is, until its purchase is reopened or removed.
  claim every method except [reopen] {
    every link in old @links {
      if not is_open(old @deals, link.purchase) and @deals.has(link.purchase) { @links.has(link) }
    }
  }
  // No change puts a sale on the board twice. A board that was saved that way still has to open.
  claim every method {
    every a, _ in @deals {
      every b, _ in @deals {
        if are_one_sale(@deals, a, b) { are_one_sale(old @deals, a, b) }
      }
    }
  }
  // No closing spends proceeds from a sale that's on the board more than once.
  claim every method {
    every link in @links {
      if is_open(old @deals, link.purchase) and not is_open(@deals, link.purchase) {
        not is_repeated(old @deals, link.sale)
      }
    }
  }

pub Board is Json

// A link joins two deals on the board. Until its purchase closes, no money has gone along it.
spec fn closes_in_order(deals: Deals, link: Link) -> Bool {
  sale = deals.get(link.sale) else return false
  purchase = deals.get(link.purchase) else return false
  if purchase.is_closed() {
    sale.is_closed() and sale.day <= purchase.day
  } else {
    link.amount == 0
  }
}

// A link inside a circle is paid at the table, whatever its days to wire.
spec fn waited_for_wire(deals: Deals, links: [Link], link: Link) -> Bool {
  sale = deals.get(link.sale) else return false
  purchase = deals.get(link.purchase) else return false
  not purchase.is_closed()
    or has_arrived(sale.day, link.wire_days, purchase.day)
    or depends_on(links, link.sale, link.purchase)
}

spec fn passes_wire_test(deals: Deals, links: [Link], link: Link) -> Bool {
  sale = deals.get(link.sale) else return false
  purchase = deals.get(link.purchase) else return false
  not purchase.is_closed()
    or is_in_by(sale.day, link.wire_days, purchase.day)
    or find_circle(links, link) != false
}

// This is optional because a type's claim has to have an answer even if a call doesn't return
// (`stet doc PROVE-MORE.grows`). It's never none when it's run.
fn find_circle(links: [Link], link: Link) -> Bool? { is_in_circle(links, link) }

// They have the same seller and address, as they read, and neither has fallen through.
spec fn is_same_sale(a: Deal, b: Deal) -> Bool {
  name_key(a.seller) == name_key(b.seller)
    and name_key(a.address) == name_key(b.address)
    and not a.has_collapsed
    and not b.has_collapsed
}

spec fn are_one_sale(deals: Deals, a: DealId, b: DealId) -> Bool {
  a != b
    and deals.get(a) is some(first)
    and deals.get(b) is some(second)
    and is_same_sale(first, second)
}

spec fn is_repeated(deals: Deals, id: DealId) -> Bool {
  any other, _ in deals { are_one_sale(deals, id, other) }
}

// Why a change wasn't made. An id is that of the deal that's in the way.
pub type Refusal =
  | missing
  | already_closed(DealId)
  | needs_closing
  | already_entered(DealId)
  | repeated(DealId)
  | funds_itself
  | already_linked
  | collapsed(DealId)
  | not_financed(DealId)
  | sale_still_open(DealId)
  | before_sale(DealId)
  | not_arrived(DealId, DayNumber)
  | after_today
  | buyer_short(DealId, Usd)
  | seller_short(DealId, Usd)
  | proceeds_spent(DealId)
  | not_closed(DealId)
  | after_purchase(DealId)
  | arrives_after(DealId, DayNumber)
  | payoff_over(DealId, Usd)

pub fn Board.new() -> Board { Board {} }

// For an id that came from this board.
pub fn Board.deal(self, id: DealId) -> read Deal {
  @deals.get(id) else panic("the deal is on the board")
}

spec fn is_open(deals: Deals, id: DealId) -> Bool {
  deals.get(id) is some(deal) and deal.stage != :closed
}

spec fn are_linked(links: [Link], sale: DealId, purchase: DealId) -> Bool {
  any link in links { link.sale == sale and link.purchase == purchase }
}

fn Board.check_open(self, id: DealId) {
  deal = @deals.get(id) else fail Refusal.missing
  if deal.is_closed() { fail Refusal.already_closed(id) }
}

fn Board.check_unspent(self, link: Link) {
  if @deal(link.purchase).is_closed() { fail Refusal.proceeds_spent(link.purchase) }
}

spec fn is_entered(deals: Deals, deal: Deal) -> Bool {
  any _, other in deals { is_same_sale(deal, other) }
}

fn Board.check_not_entered(self, deal: Deal) {
  claim fails == is_entered(@deals, deal)

  sale = deal.sale_key() else return
  for id, other in @deals {
    if other.sale_key() == sale { fail Refusal.already_entered(id) }
  }
}

// The first entry of each sale that's on the board more than once.
pub fn Board.repeated_sales(self) -> Map<SaleKey, DealId> {
  claim every sale, id in result {
    is_repeated(@deals, id) and @deals.get(id)?.sale_key() == sale
  }

  claim every a, deal in @deals {
    every b, other in @deals {
      if a != b and deal.sale_key() is some(sale) and other.sale_key() == sale { result.has(sale) }
    }
  }

  var firsts = Map<SaleKey, DealId>(), repeated = Map<SaleKey, DealId>()
  for id, deal in @deals {
    invariant every sale, first in firsts {
      @deals.get(first)?.sale_key() == sale and not _rest.has(first)
    }

    invariant every sale, first in repeated {
      is_repeated(@deals, first) and @deals.get(first)?.sale_key() == sale
    }

    invariant every seen, entry in @deals {
      if not _rest.has(seen) and entry.sale_key() is some(sale) {
        firsts.get(sale) == seen or (firsts.has(sale) and repeated.has(sale))
      }
    }

    sale = deal.sale_key() else continue
    if firsts.get(sale) is some(first) { repeated[sale] = first } else { firsts[sale] = id }
  }

  repeated
}

pub fn Board.add(edit self, deal: Deal) -> DealId {
  claim fails == (deal.is_closed() or is_entered(old @deals, deal))
  claim if fails { identical(self, old self) } else { @deals.get(result) == deal }
  claim every id, other in old @deals { @deals.get(id) == other }
  claim if succeeds {
    not (old @deals).has(result) and @deals.size == old @deals.size + 1
  }

  claim @links == old @links

  if deal.is_closed() { fail Refusal.needs_closing }
  @check_not_entered(deal)
  id = @next_id
  @deals[id] = deal
  @next_id += 1
  id
}

// Changes anything about a deal that hasn't closed, short of closing it or making it the same sale
// as another. One that's the same as another already can be changed, if it stays that sale.
pub fn Board.revise(edit self, id: DealId, deal: Deal) {
  claim succeeds
    == ((old @deals).get(id) is some(was)
      and not was.is_closed()
      and not deal.is_closed()
      and (is_same_sale(was, deal) or not is_entered(old @deals, deal)))
  claim if fails { identical(self, old self) } else { @deals.get(id) == deal }
  claim every other: DealId { other == id or @deals.get(other) == (old @deals).get(other) }
  claim @links == old @links

  @check_open(id)
  if deal.is_closed() { fail Refusal.needs_closing }
  if deal.sale_key() != @deal(id).sale_key() { @check_not_entered(deal) }
  @deals[id] = deal
}

pub fn Board.find_link(self, sale: DealId, purchase: DealId) -> Size? {
  @links.find_where(link => link.sale == sale and link.purchase == purchase)
}

pub fn Board.link(edit self, sale: DealId, purchase: DealId) {
  claim succeeds
    == (sale != purchase
      and @deals.has(sale)
      and is_open(@deals, purchase)
      and not are_linked(old @links, sale, purchase))
  claim identical(@deals, old @deals)
  claim if fails {
    identical(self, old self)
  } else {
    @links == old @links + [Link { sale, purchase }]
  }

  @check_open(purchase)
  if not @deals.has(sale) { fail Refusal.missing }
  if sale == purchase { fail Refusal.funds_itself }
  if @find_link(sale, purchase) is not none { fail Refusal.already_linked }
  @links.push(Link { sale, purchase })
  proof still_depends(old @links, @links, _ => true)
}

// Changes a link's terms. It keeps its place in the line for the sale's proceeds.
pub fn Board.revise_link(edit self, link: Link) {
  claim succeeds
    == (is_open(@deals, link.purchase) and are_linked(old @links, link.sale, link.purchase))
  claim if fails { identical(self, old self) }
  claim identical(@deals, old @deals) and @links.size == old @links.size
  claim every i, was in old @links {
    is_revised = succeeds and was.sale == link.sale and was.purchase == link.purchase
    @links[i] == if is_revised { Link { ..link, amount: 0 } } else { was }
  }

  @check_open(link.purchase)
  at = @find_link(link.sale, link.purchase) else fail Refusal.missing
  @links[at] = Link { ..link, amount: 0 }
  proof still_depends(old @links, @links, _ => true)
}

pub fn Board.unlink(edit self, sale: DealId, purchase: DealId) {
  claim succeeds == (is_open(@deals, purchase) and are_linked(old @links, sale, purchase))
  claim identical(@deals, old @deals)
  claim if fails {
    identical(self, old self)
  } else {
    any i, link in old @links {
      link.sale == sale and link.purchase == purchase and @links == (old @links).without(i)
    }
  }

  @check_open(purchase)
  at = @find_link(sale, purchase) else fail Refusal.missing
  _ = @links.remove(at)
  proof still_depends(old @links, @links, other => not is_open(@deals, other))
}

// Takes deals off the board, with their links. Two that money has passed between only go together,
// or a sale would get back proceeds that have been spent.
pub fn Board.remove(edit self, ids: [DealId]) {
  claim succeeds == every link in old @links {
    ids.has(link.sale) == ids.has(link.purchase) or is_open(old @deals, link.purchase)
  }

  claim if fails {
    identical(self, old self)
  } else {
    @links == (old @links).filter(link => not ids.has(link.sale) and not ids.has(link.purchase))
  }

  claim every id, _ in @deals { (old @deals).has(id) }
  claim if succeeds {
    every id, deal in old @deals {
      if ids.has(id) { not @deals.has(id) } else { @deals.get(id) == deal }
    }
  }

  for link in @links {
    if ids.has(link.sale) != ids.has(link.purchase) { @check_unspent(link) }
  }

  kept = links_without(@links, ids)

  // A closed purchase that stays keeps every link that paid for it.
  prove every id, deal in @deals {
    if deal.is_closed() and not ids.has(id) { cents_in(kept, id) == cents_in(@links, id) }
  }

  proof still_depends(@links, kept, id => not is_open(@deals, id) and not ids.has(id))
  @links = kept
  @deals.retain((id, _) => not ids.has(id))
}

fn links_without(links: [Link], ids: [DealId]) -> List<Link> {
  claim result == links.filter(link => not ids.has(link.sale) and not ids.has(link.purchase))
  claim every id: DealId { cents_out(result, id) <= cents_out(links, id) }
  claim every id: DealId { cents_in(result, id) <= cents_in(links, id) }
  claim every id: DealId {
    if not ids.has(id) and every link in links { link.purchase != id or not ids.has(link.sale) } {
      cents_in(result, id) == cents_in(links, id)
    }
  }

  links.filter(link => not ids.has(link.sale) and not ids.has(link.purchase))
}

// Fails with the first reason that a deal, and any circle that it's in, can't close on this day.
pub fn Board.check_closing(self, id: DealId, day: Day, today: Day) {
  claim succeeds == (day <= today and can_close(@deals, @links, id, day))

  group = circle(@links, id)
  @check_no_repeats(group)
  if day > today { fail Refusal.after_today }
  paid = payouts(@deals, @links)
  @check_sales(group, day)
  @check_arrivals(group, day)
  for member in group { @check_ready(member, paid) }
}

fn Board.check_sales(self, group: Set<DealId>, day: Day) {
  claim succeeds == every link in @links { is_sold_by(@deals, link, group, day) }

  for link in @links {
    if group.has(link.purchase) and not group.has(link.sale) {
      if not @deal(link.sale).is_closed() { fail Refusal.sale_still_open(link.sale) }
      if @deal(link.sale).day > day { fail Refusal.before_sale(link.sale) }
    }
  }
}

// Names the last proceeds to arrive, or in a tie the first that were linked.
fn Board.check_arrivals(self, group: Set<DealId>, day: Day) {
  claim succeeds == every link in @links { is_wired_by(@deals, link, group, day) }

  var last: DealId? = none, latest: DayNumber = day
  for at, link in @links {
    invariant if last is none { latest == day }
    invariant latest >= day
    invariant (last is none) == every seen in @links[..at] { is_wired_by(@deals, seen, group, day) }

    if not group.has(link.purchase) or group.has(link.sale) { continue }
    arrives = arrival(@deal(link.sale).day, link.wire_days)
    if arrives > latest {
      last = link.sale
      latest = arrives
    }
  }

  if last is some(sale) { fail Refusal.not_arrived(sale, latest) }
}

spec fn can_close(deals: Deals, links: [Link], id: DealId, day: Day) -> Bool {
  not rests_on_repeat(deals, links, circle(links, id))
    and (every link in links { is_sold_by(deals, link, circle(links, id), day) })
    and (every link in links { is_wired_by(deals, link, circle(links, id), day) })
    and (every member in circle(links, id) { can_pay(deals, payouts(deals, links), member) })
}

// One of these deals is on the board more than once, or is linked to a sale that is.
spec fn rests_on_repeat(deals: Deals, links: [Link], group: Set<DealId>) -> Bool {
  (any member in group { is_repeated(deals, member) })
    or any link in links { group.has(link.purchase) and is_repeated(deals, link.sale) }
}

fn Board.check_no_repeats(self, group: Set<DealId>) {
  claim fails == rests_on_repeat(@deals, @links, group)

  for member in group { @check_entered_once(member) }
  for link in @links {
    if group.has(link.purchase) { @check_entered_once(link.sale) }
  }
}

fn Board.check_entered_once(self, id: DealId) {
  claim fails == is_repeated(@deals, id)

  sale = @deals.get(id)?.sale_key() else return
  entries = @deals.keys().filter(other => @deal(other).sale_key() == sale)
  if entries.any(other => other != id) { fail Refusal.repeated(entries[0]) }
}

// If the link brings money into the group from outside, its sale had closed by this day.
spec fn is_sold_by(deals: Deals, link: Link, group: Set<DealId>, day: Day) -> Bool {
  sale = deals.get(link.sale) else return false
  not group.has(link.purchase) or group.has(link.sale) or (sale.is_closed() and sale.day <= day)
}

// And its proceeds had arrived.
spec fn is_wired_by(deals: Deals, link: Link, group: Set<DealId>, day: Day) -> Bool {
  sale = deals.get(link.sale) else return false
  not group.has(link.purchase) or group.has(link.sale) or has_arrived(sale.day, link.wire_days, day)
}

spec fn can_pay(deals: Deals, paid: [Link], id: DealId) -> Bool {
  deal = deals.get(id) else return false
  deal.stage == :financed
    and not deal.has_collapsed
    and deal.seller_shortfall() == 0
    and cents_in(paid, id) >= deal.cash_gap().units
}

fn Board.check_ready(self, id: DealId, paid: [Link]) {
  claim succeeds == can_pay(@deals, paid, id)

  @check_open(id)
  deal = @deal(id)
  if deal.has_collapsed { fail Refusal.collapsed(id) }
  if deal.stage != :financed { fail Refusal.not_financed(id) }
  shortfall = deal.cash_gap() - received(paid, id)
  if shortfall > 0 { fail Refusal.buyer_short(id, shortfall) }
  if deal.seller_shortfall() > 0 { fail Refusal.seller_short(id, deal.seller_shortfall()) }
}

// Closes a deal, with every other in its circle, and records the proceeds that they spend.
pub fn Board.close(edit self, id: DealId, day: Day, today: Day) {
  claim if day > today { fails } else { succeeds == can_close(old @deals, old @links, id, day) }
  claim if fails { identical(self, old self) }
  claim if succeeds {
    every other, deal in old @deals {
      if circle(old @links, id).has(other) {
        deal.stage == :financed and @deals.get(other) == deal.closed_on(day)
      } else {
        @deals.get(other) == deal
      }
    }
  }

  claim every other, _ in @deals { (old @deals).has(other) }

  // The deals that close spend just what was forecast, and no other link changes.
  claim @links.size == old @links.size
  claim every i, link in old @links {
    is_paid_now = succeeds and circle(old @links, id).has(link.purchase)
    @links[i] == if is_paid_now { payouts(old @deals, old @links)[i] } else { link }
  }

  @check_closing(id, day, today)
  group = circle(@links, id)
  paid = payouts(@deals, @links)
  mark_closed(edit @deals, group, day)
  @links = spent_only(@deals, paid)
  proof still_depends(old @links, @links, _ => true)
}

fn mark_closed(edit deals: Deals, group: Set<DealId>, day: Day) {
  claim every id: DealId { deals.has(id) == (old deals).has(id) }
  claim every id, deal in old deals {
    deals.get(id) == if group.has(id) { deal.closed_on(day) } else { deal }
  }

  for id, edit deal in deals {
    if group.has(id) { deal = deal.closed_on(day) }
  }
}

// Takes back a closing that was recorded by mistake. A circle reopens together.
pub fn Board.reopen(edit self, id: DealId) {
  claim if fails { identical(self, old self) } else { @deals.get(id)?.is_closed() == false }
  spec members = circle(old @links, id)
  claim succeeds
    == (@deals.has(id) and every link in old @links {
      if members.has(link.sale) {
        members.has(link.purchase) or is_open(old @deals, link.purchase)
      }
    })

  claim every other, _ in @deals { (old @deals).has(other) }
  claim every other, deal in old @deals {
    is_reopened = succeeds and members.has(other) and deal.stage == :closed
    @deals.get(other) == if is_reopened { deal.reopened() } else { deal }
  }

  // The deals that reopen give back what they spent, and no other link changes.
  claim @links.size == old @links.size
  claim every i, link in old @links {
    is_repaid = succeeds and members.has(link.purchase)
    @links[i] == if is_repaid { Link { ..link, amount: 0 } } else { link }
  }

  if not @deals.has(id) { fail Refusal.missing }
  group = circle(@links, id)
  for link in @links {
    if group.has(link.sale) and not group.has(link.purchase) { @check_unspent(link) }
  }

  mark_reopened(edit @deals, group)
  @links = spent_only(@deals, @links)
  proof still_depends(old @links, @links, _ => true)
}

fn mark_reopened(edit deals: Deals, group: Set<DealId>) {
  claim every id: DealId { deals.has(id) == (old deals).has(id) }
  claim every id, deal in old deals {
    deals.get(id) == if group.has(id) and deal.is_closed() { deal.reopened() } else { deal }
  }

  for id, edit deal in deals {
    if group.has(id) and deal.is_closed() { deal = deal.reopened() }
  }
}

// Fails with the first reason that a closing can't be given this day and payoff.
pub fn Board.check_correction(self, id: DealId, day: Day, payoff: Amount, today: Day) {
  claim succeeds == (day <= today and can_correct(@deals, @links, id, day, payoff))

  deal = @deals.get(id) else fail Refusal.missing
  if not deal.is_closed() { fail Refusal.not_closed(id) }
  if day > today { fail Refusal.after_today }
  group = circle(@links, id)
  @check_sales(group, day)
  @check_arrivals(group, day)
  @check_purchases(group, day)
  spent = paid_out(@links, id)
  if spent > 0 and payoff > deal.price - spent { fail Refusal.payoff_over(id, deal.price - spent) }
  if payoff > deal.price { fail Refusal.seller_short(id, payoff - deal.price) }
}

// The price covers the payoff and all that's been spent, and the day suits the deals on both sides.
spec fn can_correct(deals: Deals, links: [Link], id: DealId, day: Day, payoff: Amount) -> Bool {
  deal = deals.get(id) else return false
  deal.stage == :closed
    and payoff.units + cents_out(links, id) <= deal.price.units
    and (every link in links { is_sold_by(deals, link, circle(links, id), day) })
    and (every link in links { is_wired_by(deals, link, circle(links, id), day) })
    and every link in links { is_sent_in_time(deals, link, circle(links, id), day) }
}

// If the link took money out of the group, it could have left on this day.
spec fn is_sent_in_time(deals: Deals, link: Link, group: Set<DealId>, day: Day) -> Bool {
  purchase = deals.get(link.purchase) else return false
  not group.has(link.sale)
    or group.has(link.purchase)
    or purchase.stage != :closed
    or has_arrived(day, link.wire_days, purchase.day)
}

// Names the first closed purchase that the group's proceeds wouldn't have reached from this day.
fn Board.check_purchases(self, group: Set<DealId>, day: Day) {
  claim succeeds == every link in @links { is_sent_in_time(@deals, link, group, day) }

  for link in @links {
    purchase = @deal(link.purchase)
    if group.has(link.sale) and not group.has(link.purchase) and purchase.is_closed() {
      if day > purchase.day { fail Refusal.after_purchase(link.purchase) }
      arrives = arrival(day, link.wire_days)
      if arrives > purchase.day { fail Refusal.arrives_after(link.purchase, arrives) }
    }
  }
}

// Mends the day and the payoff of a deal that has closed. Its whole circle gets the day.
pub fn Board.correct(edit self, id: DealId, day: Day, payoff: Amount, today: Day) {
  claim succeeds == (day <= today and can_correct(old @deals, old @links, id, day, payoff))
  claim if fails { identical(self, old self) }
  claim every other, _ in @deals { (old @deals).has(other) }
  claim if succeeds {
    every other, deal in old @deals {
      @deals.get(other) == Deal {
        ..deal,
        day: if circle(old @links, id).has(other) { day } else { deal.day },
        payoff: if other == id { payoff } else { deal.payoff },
      }
    }
  }

  // No payment changes, nor any open deal, and nothing reopens.
  claim @links == old @links
  claim every other, deal in old @deals {
    if deal.is_closed() { not is_open(@deals, other) } else { @deals.get(other) == deal }
  }

  // What's recorded already is accepted, and changes nothing.
  claim if (old @deals).get(id) is some(was) and was.day == day and was.payoff == payoff {
    succeeds == (was.is_closed() and day <= today)
      and every other, deal in old @deals { @deals.get(other) == deal }
  }

  proof if @deals.get(id) is some(deal) and deal.is_closed() {
    closed_together(self, id, deal.day, upstream(@links, id))
  }

  @check_correction(id, day, payoff, today)
  mark_corrected(edit @deals, circle(@links, id), id, day, payoff)
}

fn mark_corrected(edit deals: Deals, group: Set<DealId>, id: DealId, day: Day, payoff: Amount) {
  claim every other: DealId { deals.has(other) == (old deals).has(other) }
  claim every other, deal in old deals {
    deals.get(other) == Deal {
      ..deal,
      day: if group.has(other) { day } else { deal.day },
      payoff: if other == id { payoff } else { deal.payoff },
    }
  }

  for other, edit deal in deals {
    deal = Deal {
      ..deal,
      day: if group.has(other) { day } else { deal.day },
      payoff: if other == id { payoff } else { deal.payoff },
    }
  }
}

pub spec fn is_closed_by(board: Board, id: DealId, day: Day) -> Bool {
  board.deals.get(id) is some(deal) and deal.is_closed() and deal.day <= day
}

// All that a closed deal waits for had closed by its day, so its whole circle closed on that day.
proof fn closed_together(board: Board, id: DealId, day: Day, found: Set<DealId>) {
  require is_upstream(board.links, id, found)
  require board.deals.get(id) is some(deal) and deal.is_closed() and deal.day == day

  claim every member, other in board.deals {
    if wait_for_each_other(board.links, id, member) { other.is_closed() and other.day == day }
  }

  holds_upstream(board.links, id, found, sale => is_closed_by(board, sale, day))
  prove every member, other in board.deals {
    if wait_for_each_other(board.links, id, member) { day <= other.day }
  } by {
    if wait_for_each_other(board.links, id, member) {
      holds_upstream(board.links, member, found, sale => is_closed_by(board, sale, other.day))
    }
  }
}
