// Compares what two forecasts pay within some of their deals, which `inside` picks out.
part of forecast

// Lower proceeds never give any buyer more, and deals in other chains make no difference at all.
pub proof fn less_never_pays_more(a: Forecast, b: Forecast, inside: fn(DealId) -> Bool) {
  require is_same_but_for_less(a.board, b.board, inside)

  claim every id: DealId {
    if inside(id) { cents_in(b.paid, id) <= cents_in(a.paid, id) }
  }

  sums_inside(a.board.links, inside)
  stays_behind(a, 0, b, 0, inside)
}

// Inside, both boards have the same links and deals, except that b's sales may bring less.
pub spec fn is_same_but_for_less(a: Board, b: Board, inside: fn(DealId) -> Bool) -> Bool {
  (every link in a.links { inside(link.sale) == inside(link.purchase) })
    and (every link in b.links { inside(link.sale) == inside(link.purchase) })
    and links_inside(a.links, inside) == links_inside(b.links, inside)
    and every id: DealId {
      if inside(id) { brings_no_more(a.deals.get(id), b.deals.get(id)) }
    }
}

pub spec fn brings_no_more(a: Deal?, b: Deal?) -> Bool {
  a?.stage == b?.stage
    and a?.has_collapsed == b?.has_collapsed
    and a?.cash_gap() == b?.cash_gap()
    and (b?.proceeds().units else 0) <= (a?.proceeds().units else 0)
}

pub spec fn links_inside(links: [Link], inside: fn(DealId) -> Bool) -> [Link] {
  links.filter(link => inside(link.sale))
}

proof fn sums_inside(links: [Link], inside: fn(DealId) -> Bool) {
  require every link in links { inside(link.sale) == inside(link.purchase) }

  claim every id: DealId {
    if inside(id) {
      cents_out(links_inside(links, inside), id) == cents_out(links, id)
        and cents_in(links_inside(links, inside), id) == cents_in(links, id)
    }
  }
}

spec fn left_after(forecast: Forecast, turns: Int, id: DealId) -> Int {
  require 0 <= turns <= forecast.board.links.size

  cents_left(forecast.board.deals, forecast.board.links, forecast.paid, turns, id)
}

spec fn wanted_after(forecast: Forecast, turns: Int, id: DealId) -> Int {
  require 0 <= turns <= forecast.board.links.size

  cents_wanted(forecast.board.deals, forecast.board.links, forecast.paid, turns, id)
}

// After i of a's links and j of b's, no sale has more left in b, and no buyer wants less.
spec fn is_behind(a: Forecast, i: Int, b: Forecast, j: Int, inside: fn(DealId) -> Bool) -> Bool {
  0 <= i <= a.board.links.size and 0 <= j <= b.board.links.size and every id: DealId {
    if inside(id) {
      left_after(b, j, id) <= left_after(a, i, id)
        and wanted_after(b, j, id) >= wanted_after(a, i, id)
    }
  }
}

// Goes through both lists of links together, and passes over those that are outside.
proof fn stays_behind(a: Forecast, i: Int, b: Forecast, j: Int, inside: fn(DealId) -> Bool) {
  require is_same_but_for_less(a.board, b.board, inside) and is_behind(a, i, b, j, inside)
  require links_inside(a.board.links[i..], inside) == links_inside(b.board.links[j..], inside)
  decreases a.board.links.size - i + b.board.links.size - j

  claim is_behind(a, a.board.links.size, b, b.board.links.size, inside)

  if i < a.board.links.size {
    takes_turn(a, i)
    splits_off_first(a.board.links, i, inside)
  }

  if j < b.board.links.size {
    takes_turn(b, j)
    splits_off_first(b.board.links, j, inside)
  }

  if i < a.board.links.size and not inside(a.board.links[i].sale) {
    stays_behind(a, i + 1, b, j, inside)
  } else if j < b.board.links.size and not inside(b.board.links[j].sale) {
    stays_behind(a, i, b, j + 1, inside)
  } else if i < a.board.links.size {
    // Both lists have come to the same link.
    prove j < b.board.links.size and a.board.links[i] == b.board.links[j]
    same_link_keeps_behind(a, i, b, j, inside)
    stays_behind(a, i + 1, b, j + 1, inside)
  }
}

proof fn splits_off_first(links: [Link], at: Int, inside: fn(DealId) -> Bool) {
  require 0 <= at < links.size

  spec rest = links_inside(links[at..], inside)
  claim if inside(links[at].sale) {
    rest.size > 0 and rest[0] == links[at] and rest[1..] == links_inside(links[at + 1..], inside)
  } else {
    rest == links_inside(links[at + 1..], inside)
  }
}

// A link's amount comes off what its sale has left and what its buyer wants.
proof fn takes_turn(forecast: Forecast, turn: Int) {
  require 0 <= turn < forecast.board.links.size

  spec link = forecast.board.links[turn]
  spec cents = forecast.paid[turn].amount.units - link.amount.units
  claim every id: DealId {
    left_after(forecast, turn + 1, id)
      == left_after(forecast, turn, id) - (if id == link.sale { cents } else { 0 })
  }

  claim every id: DealId {
    wanted_after(forecast, turn + 1, id)
      == wanted_after(forecast, turn, id) - (if id == link.purchase { cents } else { 0 })
  }
}

proof fn same_link_keeps_behind(
  a: Forecast,
  i: Int,
  b: Forecast,
  j: Int,
  inside: fn(DealId) -> Bool,
) {
  require is_same_but_for_less(a.board, b.board, inside) and is_behind(a, i, b, j, inside)
  require i < a.board.links.size and j < b.board.links.size
  require a.board.links[i] == b.board.links[j] and inside(a.board.links[i].sale)

  claim is_behind(a, i + 1, b, j + 1, inside)

  link = a.board.links[i]
  waits_alike(a, b, inside, link.sale)
  waits_alike(b, a, inside, link.sale)
  prove can_carry(a.board.deals, a.board.links, link)
    == can_carry(b.board.deals, b.board.links, link)
  carries_the_most(a, i)
  carries_the_most(b, j)
  takes_turn(a, i)
  takes_turn(b, j)
  prove left_after(b, j, link.sale) <= left_after(a, i, link.sale)
  prove wanted_after(b, j, link.purchase) >= wanted_after(a, i, link.purchase)
}

proof fn carries_the_most(forecast: Forecast, turn: Int) {
  require 0 <= turn < forecast.board.links.size

  spec link = forecast.board.links[turn]
  spec most =
    min(left_after(forecast, turn, link.sale), wanted_after(forecast, turn, link.purchase))
  claim forecast.paid[turn].amount.units - link.amount.units
    == if can_carry(forecast.board.deals, forecast.board.links, link) {
      min(most, link.limit?.units else most)
    } else {
      0
    }
}

proof fn waits_alike(a: Forecast, b: Forecast, inside: fn(DealId) -> Bool, id: DealId) {
  require every link in a.board.links { inside(link.sale) == inside(link.purchase) }
  require links_inside(a.board.links, inside) == links_inside(b.board.links, inside)
  require inside(id) and a.board.deals.has(id) and b.board.deals.has(id)

  claim every other: DealId {
    if depends_on(a.board.links, id, other) {
      inside(other) and depends_on(b.board.links, id, other)
    }
  }

  (in_a, in_b) = (a.closing(id).waits_for, b.closing(id).waits_for)
  prove every link in a.board.links {
    if inside(link.sale) { b.board.links.has(link) }
  } by {
    prove links_inside(a.board.links, inside).has(link)
  }

  holds_upstream(a.board.links, id, in_a, other => inside(other) and in_b.has(other))
}
