// The board is all that's saved. Its claims are the brief's rules, so no change can break them.
// The changes themselves are in its parts.
import json { Json }
import time { DayNumber }
import ./calendar { arrival, has_arrived, is_in_by }
import ./deal { Amount, Day, Deal, DealId, Deals, SaleKey, Usd }
import ./funding { cents_in, cents_out, paid_out, payouts, received, spends_once, spent_only }
import ./links {
  Link, circle, depends_on, holds_upstream, is_in_circle, is_upstream, still_depends, upstream,
  wait_for_each_other,
}
import ./spelling { name_key }

part board/editing, board/closing, board/reopening, board/correcting, board/repeats
part proofs/closed_circle

pub type Board {
  pub readonly deals: Deals = Map(),
  pub readonly links: List<Link> = [],
  next_id: DealId = 1,
}
  // A purchase never closes before a sale that funds it.
  claim every link in @links { closes_in_order(@deals, link) }
  // Nor before its proceeds arrive. The second says it again, in a way that a file can be tested
  // by.
  claim every link in @links { waited_for_wire(@deals, @links, link) }
  // allow(slow-guard): It searches for a circle only if a wire came late, which is rare.
  claim every link in @links {
    link.wire_days == 0 or passes_wire_test(@deals, @links, link)
  }
  // The same proceeds are never spent twice.
  // allow(slow-guard): A brokerage has hundreds of deals, and not millions.
  claim spends_once(@deals, @links)
  // No purchase took more than its link allows.
  claim every link in @links { link.is_within_limit() }
  // Nobody closed without the money, whether they were buying or selling.
  // allow(slow-guard): It takes a pass over the links for each of some hundreds of deals.
  claim every id, deal in @deals {
    if deal.is_closed() {
      cents_in(@links, id) == deal.cash_gap().units
        and deal.payoff <= deal.price
        and not deal.has_collapsed
    }
  }
  // Two deals are linked at most once in each direction, and no deal is linked to itself.
  // allow(slow-guard): A deal has a link or two, so a board has only hundreds of them to compare.
  claim every i, a in @links {
    every j, b in @links { i == j or a.sale != b.sale or a.purchase != b.purchase }
  }
  claim every link in @links { link.sale != link.purchase }
  claim every id, _ in @deals { id < @next_id }
  // A payment that's been made stays as it is, until its purchase is reopened or removed.
  claim every method except [reopen] {
    every link in old @links {
      if not is_open(old @deals, link.purchase) and @deals.has(link.purchase) { @links.has(link) }
    }
  }
  // No change puts a sale on the board twice. A board that was saved that way still has to open.
  claim every method {
    every a, _ in @deals {
      every b, _ in @deals {
        if are_one_sale(@deals, a, b) { are_one_sale(old @deals, a, b) }
      }
    }
  }
  // No closing spends proceeds from a sale that's on the board more than once.
  claim every method {
    every link in @links {
      if is_open(old @deals, link.purchase) and not is_open(@deals, link.purchase) {
        not is_repeated(old @deals, link.sale)
      }
    }
  }

pub Board is Json

// A link joins two deals on the board. Until its purchase closes, no money has gone along it.
spec fn closes_in_order(deals: Deals, link: Link) -> Bool {
  sale = deals.get(link.sale) else return false
  purchase = deals.get(link.purchase) else return false
  if purchase.is_closed() {
    sale.is_closed() and sale.day <= purchase.day
  } else {
    link.amount == 0
  }
}

// A link inside a circle is paid at the table, whatever its days to wire.
spec fn waited_for_wire(deals: Deals, links: [Link], link: Link) -> Bool {
  sale = deals.get(link.sale) else return false
  purchase = deals.get(link.purchase) else return false
  not purchase.is_closed()
    or has_arrived(sale.day, link.wire_days, purchase.day)
    or depends_on(links, link.sale, link.purchase)
}

spec fn passes_wire_test(deals: Deals, links: [Link], link: Link) -> Bool {
  sale = deals.get(link.sale) else return false
  purchase = deals.get(link.purchase) else return false
  not purchase.is_closed()
    or is_in_by(sale.day, link.wire_days, purchase.day)
    or find_circle(links, link) != false
}

// This is optional because a type's claim has to have an answer even if a call doesn't return
// (`stet doc PROVE-MORE.grows`). It's never none when it's run.
fn find_circle(links: [Link], link: Link) -> Bool? { is_in_circle(links, link) }

// Why a change wasn't made. An id is that of the deal that's in the way.
pub type Refusal =
  | missing
  | already_closed(DealId)
  | needs_closing
  | already_entered(DealId)
  | repeated(DealId)
  | linked_to_itself
  | already_linked
  | collapsed(DealId)
  | not_financed(DealId)
  | sale_still_open(DealId)
  | before_sale(DealId)
  | not_arrived(DealId, DayNumber)
  | after_today
  | buyer_short(DealId, Usd)
  | seller_short(DealId, Usd)
  | proceeds_spent(DealId)
  | not_closed(DealId)
  | after_purchase(DealId)
  | arrives_after(DealId, DayNumber)
  | payoff_over(DealId, Usd)

pub fn Board.new() -> Board { Board {} }

// For an id that came from this board.
pub fn Board.deal(self, id: DealId) -> read Deal {
  @deals.get(id) else panic("the deal is on the board")
}

spec fn is_open(deals: Deals, id: DealId) -> Bool {
  deals.get(id) is some(deal) and deal.stage != :closed
}

fn Board.check_open(self, id: DealId) {
  deal = @deals.get(id) else fail Refusal.missing
  if deal.is_closed() { fail Refusal.already_closed(id) }
}

fn Board.check_unspent(self, link: Link) {
  if @deal(link.purchase).is_closed() { fail Refusal.proceeds_spent(link.purchase) }
}
