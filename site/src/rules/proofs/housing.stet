// Compares a household's gap in two forecasts.
part of housing

// Two forecasts give a purchase the same lease, the same state and the same keys, and have its
// buyer leave the same homes on the same days.
pub spec fn has_same_days(
  a: Forecast,
  a_delay: Delay?,
  b: Forecast,
  b_delay: Delay?,
  id: DealId,
) -> Bool {
  a.board.deals.has(id)
    and b.board.deals.has(id)
    and a.deal(id).housed_until == b.deal(id).housed_until
    and a.deal(id).is_closed() == b.deal(id).is_closed()
    and handover_day(a, id, a_delay) == handover_day(b, id, b_delay)
    and every link in a.board.links {
      if link.purchase == id {
        handover_day(a, link.sale, a_delay) == handover_day(b, link.sale, b_delay)
      }
    }
}

// A household's gap depends on nothing but the days of its own purchases.
pub proof fn gap_follows_days(
  a: Forecast,
  a_delay: Delay?,
  b: Forecast,
  b_delay: Delay?,
  purchases: [DealId],
  a_gap: Gap?,
  b_gap: Gap?,
) {
  require a.today == b.today and a.board.links == b.board.links
  require every id in purchases { has_same_days(a, a_delay, b, b_delay, id) }
  require is_gap(a, purchases, a_delay, a_gap) and is_gap(b, purchases, b_delay, b_gap)

  claim a_gap == b_gap

  prove every id in purchases {
    every night: Int {
      has_left(a, id, a_delay, night) == has_left(b, id, b_delay, night)
    }
  } by {
    leaves_alike(a, a_delay, b, b_delay, id, night)
    leaves_alike(b, b_delay, a, a_delay, id, night)
  }

  prove every id in purchases { has_moved_in(a, id, a_delay) == has_moved_in(b, id, b_delay) }

  // So both gaps have the same nights.
  prove every night: Int { covers(a_gap, night) == covers(b_gap, night) }

  nights_decide_gap(a_gap, b_gap)
}

proof fn nights_decide_gap(a: Gap?, b: Gap?) {
  require every night: Int { covers(a, night) == covers(b, night) }
  require if a is some(gap) {
    covers(a, gap.from) and gap.from + (gap.nights else 0) <= Int.max_value()
  }

  require if b is some(gap) {
    covers(b, gap.from) and gap.from + (gap.nights else 0) <= Int.max_value()
  }

  claim a?.from == b?.from and a?.nights == b?.nights

  if a is some(gap) {
    if gap.nights is some(count) { prove not covers(b, gap.from + count) }
  }

  if b is some(gap) {
    if gap.nights is some(count) { prove not covers(a, gap.from + count) }
  }
}

proof fn leaves_alike(
  a: Forecast,
  a_delay: Delay?,
  b: Forecast,
  b_delay: Delay?,
  id: DealId,
  night: Int,
) {
  require a.board.links == b.board.links and has_same_days(a, a_delay, b, b_delay, id)

  claim if has_left(a, id, a_delay, night) { has_left(b, id, b_delay, night) }
}
