// The rule against a sale that's on the board twice. An edit can't make such a pair, and one that
// an older board has is warned of, and stops the closings that rest on it.
part of board

// They have the same seller and address, as they read, and neither has fallen through.
spec fn is_same_sale(a: Deal, b: Deal) -> Bool {
  name_key(a.seller) == name_key(b.seller)
    and name_key(a.address) == name_key(b.address)
    and not a.has_collapsed
    and not b.has_collapsed
}

spec fn are_one_sale(deals: Deals, a: DealId, b: DealId) -> Bool {
  a != b
    and deals.get(a) is some(first)
    and deals.get(b) is some(second)
    and is_same_sale(first, second)
}

spec fn is_repeated(deals: Deals, id: DealId) -> Bool {
  any other, _ in deals { are_one_sale(deals, id, other) }
}

spec fn is_entered(deals: Deals, deal: Deal) -> Bool {
  any _, other in deals { is_same_sale(deal, other) }
}

fn Board.check_not_entered(self, deal: Deal) {
  claim fails == is_entered(@deals, deal)

  sale = deal.sale_key() else return
  for id, other in @deals {
    if other.sale_key() == sale { fail Refusal.already_entered(id) }
  }
}

// One of these deals is on the board more than once, or is linked to a sale that is.
spec fn rests_on_repeat(deals: Deals, links: [Link], group: Set<DealId>) -> Bool {
  (any member in group { is_repeated(deals, member) })
    or any link in links { group.has(link.purchase) and is_repeated(deals, link.sale) }
}

fn Board.check_no_repeats(self, group: Set<DealId>) {
  claim fails == rests_on_repeat(@deals, @links, group)

  for member in group { @check_entered_once(member) }
  for link in @links {
    if group.has(link.purchase) { @check_entered_once(link.sale) }
  }
}

fn Board.check_entered_once(self, id: DealId) {
  claim fails == is_repeated(@deals, id)

  sale = @deals.get(id)?.sale_key() else return
  entries = @deals.keys().filter(other => @deal(other).sale_key() == sale)
  if entries.any(other => other != id) { fail Refusal.repeated(entries[0]) }
}

// The first entry of each sale that's on the board more than once.
pub fn Board.repeated_sales(self) -> Map<SaleKey, DealId> {
  claim every sale, id in result {
    is_repeated(@deals, id) and @deals.get(id)?.sale_key() == sale
  }

  claim every a, deal in @deals {
    every b, other in @deals {
      if a != b and deal.sale_key() is some(sale) and other.sale_key() == sale { result.has(sale) }
    }
  }

  var firsts = Map<SaleKey, DealId>(), repeated = Map<SaleKey, DealId>()
  for id, deal in @deals {
    invariant every sale, first in firsts {
      @deals.get(first)?.sale_key() == sale and not _rest.has(first)
    }

    invariant every sale, first in repeated {
      is_repeated(@deals, first) and @deals.get(first)?.sale_key() == sale
    }

    invariant every seen, entry in @deals {
      if not _rest.has(seen) and entry.sale_key() is some(sale) {
        firsts.get(sale) == seen or (firsts.has(sale) and repeated.has(sale))
      }
    }

    sale = deal.sale_key() else continue
    if firsts.get(sale) is some(first) { repeated[sale] = first } else { firsts[sale] = id }
  }

  repeated
}
