// Links join deals into chains and circles.
import json { Json }
import ./calendar { WireDays }
import ./deal { Amount, DealId }

// The proceeds of `sale` go toward `purchase`.
pub data Link {
  sale: DealId,
  purchase: DealId,
  // The most that the purchase may take, as when a couple splits what their home brings.
  limit: Amount? = none,
  // Whether the buyer lives in the home that's being sold.
  is_move: Bool = true,
  // How many business days the proceeds take to arrive.
  wire_days: WireDays = 0,
  // The money that goes this way.
  amount: Amount = 0,
}

pub Link is Json

pub fn Link.is_within_limit(self) -> Bool { @amount <= (@limit else @amount) }

// No sale outside the group funds a purchase inside it.
pub spec fn funds_itself(links: [Link], group: Set<DealId>) -> Bool {
  every link in links {
    if group.has(link.purchase) { group.has(link.sale) }
  }
}

// The other deal is this one, or a sale that funds it, or one that funds that, and so on.
pub spec fn depends_on(links: [Link], id: DealId, other: DealId) -> Bool {
  every group: Set<DealId> {
    if group.has(id) and funds_itself(links, group) { group.has(other) }
  }
}

// `found` is the smallest group that has the deal and funds itself.
pub spec fn is_upstream(links: [Link], id: DealId, found: Set<DealId>) -> Bool {
  found.has(id)
    and funds_itself(links, found)
    and every other: DealId { found.has(other) == depends_on(links, id, other) }
}

// A deal and all those that it waits for: the sales that fund it, those that fund them, and so on.
pub fn upstream(links: [Link], id: DealId) -> Set<DealId> {
  claim terminates
  claim is_upstream(links, id, result)

  var found = Set<DealId>()
  found.add(id)
  loop {
    invariant every other in found { depends_on(links, id, other) }
    decreases links.count(link => not found.has(link.sale))

    next = links.first_where(link => found.has(link.purchase) and not found.has(link.sale))
      else return found
    spec before = found
    found.add(next.sale)

    // The loop ends, since each round leaves fewer links whose sale hasn't been found.
    proof counts_fewer(links, link => not found.has(link.sale), link => not before.has(link.sale))
  }
}

pub spec fn wait_for_each_other(links: [Link], a: DealId, b: DealId) -> Bool {
  depends_on(links, a, b) and depends_on(links, b, a)
}

// The deals that have to close at one table with this one. Outside a circle, that's just itself.
pub fn circle(links: [Link], id: DealId) -> Set<DealId> {
  claim result.has(id)
  claim every other: DealId { result.has(other) == wait_for_each_other(links, id, other) }

  var members = Set<DealId>()
  for other in upstream(links, id) {
    if upstream(links, other).has(id) { members.add(other) }
  }

  members
}

pub fn is_in_circle(links: [Link], link: Link) -> Bool {
  claim result == depends_on(links, link.sale, link.purchase)

  upstream(links, link.sale).has(link.purchase)
}

// A link inside a circle is paid at the table.
pub fn wire_days_that_count(links: [Link], link: Link) -> WireDays {
  claim result == if depends_on(links, link.sale, link.purchase) { 0 } else { link.wire_days }

  if link.wire_days == 0 or is_in_circle(links, link) { 0 } else { link.wire_days }
}

// Every deal that's joined to this one, whichever way the money goes.
pub fn chain(links: [Link], id: DealId) -> Set<DealId> {
  claim result.has(id)
  claim every link in links { result.has(link.sale) == result.has(link.purchase) }

  backward = links.map(link => Link { sale: link.purchase, purchase: link.sale })
  upstream(backward + links, id)
}

// A stricter test passes fewer links.
pub proof fn counts_fewer(links: [Link], strict: fn(Link) -> Bool, loose: fn(Link) -> Bool) {
  require every link in links {
    if strict(link) { loose(link) }
  }

  claim links.count(strict) <= links.count(loose)
  claim if links.any(link => loose(link) and not strict(link)) {
    links.count(strict) < links.count(loose)
  }

  if links.size > 0 { counts_fewer(links[..links.size - 1], strict, loose) }
}

// What's true of a deal, and passes from each purchase to its sales, is true of all it waits for.
pub proof fn holds_upstream(
  links: [Link],
  id: DealId,
  found: Set<DealId>,
  holds: fn(DealId) -> Bool,
) {
  require is_upstream(links, id, found) and holds(id)
  require every link in links {
    if holds(link.purchase) { holds(link.sale) }
  }

  claim every other in found { holds(other) }

  group = those_that(found, holds)
  prove every other: DealId { group.has(other) == (found.has(other) and holds(other)) }
}

// A deal goes on waiting for another, so long as the links that lead up to it stay.
pub proof fn still_depends(before: [Link], after: [Link], inside: fn(DealId) -> Bool) {
  require every link in before {
    if inside(link.purchase) {
      inside(link.sale)
        and any kept in after { kept.sale == link.sale and kept.purchase == link.purchase }
    }
  }

  claim every link in before {
    if inside(link.purchase) and depends_on(before, link.sale, link.purchase) {
      depends_on(after, link.sale, link.purchase)
    }
  }

  prove every group: Set<DealId> {
    every link in before {
      if funds_itself(after, group)
          and inside(link.purchase)
          and group.has(link.sale)
          and depends_on(before, link.sale, link.purchase) {
        group.has(link.purchase)
      }
    }
  } by {
    part = those_that(group, inside)
    prove every other: DealId { part.has(other) == (group.has(other) and inside(other)) }
  }
}

// Unlike `Set.filter`, this is known to return, since the set never grows.
fn those_that(ids: Set<DealId>, holds: fn(DealId) -> Bool) -> Set<DealId> {
  var kept = copy ids
  kept.retain(holds)
  kept
}
