// Why a delay can be tried without making a new forecast.
part of headroom

// The quick way to try a delay gives the day that the what-if does.
pub proof fn delay_gives_same_day(plan: Forecast, delay: Delay, outlook: Forecast, id: DealId) {
  require is_delayed(plan, delay, outlook) and plan.board.deals.has(id)

  claim plan.closing_day(id, delay) == outlook.closing(id).day

  prove is_possible(outlook.board, outlook.today, delay.days.value)
  prove is_possible(plan.board, plan.today, outlook.days)
  prove outlook.days.get(id) == delay.days.get(id)

  stalls_alike(plan, delay.deal, Supposition { day: delay.until }, outlook, id)
}

// Only a collapse changes which deals have a date.
proof fn stalls_alike(
  plan: Forecast,
  id: DealId,
  supposition: Supposition,
  outlook: Forecast,
  other: DealId,
) {
  require is_what_if(plan, id, supposition, outlook)
    and not supposition.collapses
    and plan.board.deals.has(other)

  claim (plan.closing(other).day is none) == (outlook.closing(other).day is none)

  (before, after) = (plan.closing(other), outlook.closing(other))
  prove every sale: DealId { before.waits_for.has(sale) == after.waits_for.has(sale) }
}

// `outlook` is the what-if that moves the deal back to the delay's day.
spec fn is_delayed(plan: Forecast, delay: Delay, outlook: Forecast) -> Bool {
  is_what_if(plan, delay.deal, Supposition { day: delay.until }, outlook)
    and plan.deal(delay.deal).day <= delay.until
    and is_delay(plan, delay)
}

proof fn weekend_is_tried_once(plan: Forecast, households: [List<DealId>], id: DealId, day: Day) {
  require not is_business_day(day) and is_tried(plan, households, id, day, false)

  claim is_tried(plan, households, id, day + 1, false)
}

// So it misses the same deadlines.
pub proof fn delay_misses_same_deadline(
  plan: Forecast,
  delay: Delay,
  outlook: Forecast,
  id: DealId,
) {
  require is_delayed(plan, delay, outlook) and plan.board.deals.has(id)

  claim missed_deadline(plan, id, delay: delay) == missed_deadline(outlook, id)

  delay_gives_same_day(plan, delay, outlook, id)
}

// And it leaves each household the same gap.
pub proof fn delay_leaves_same_gap(
  plan: Forecast,
  delay: Delay,
  outlook: Forecast,
  purchases: [DealId],
  quick: Gap?,
  shown: Gap?,
) {
  require is_delayed(plan, delay, outlook)
  require every id in purchases { plan.board.deals.has(id) }
  require is_gap(plan, purchases, delay, quick) and is_gap(outlook, purchases, none, shown)

  claim quick == shown

  prove every id, _ in plan.board.deals {
    plan.closing_day(id, delay) == outlook.closing_day(id, none)
  } by {
    delay_gives_same_day(plan, delay, outlook, id)
  }

  gap_follows_days(plan, delay, outlook, none, purchases, quick, shown)
}

// A delay leaves every buyer with the money that they had.
pub proof fn delay_moves_no_money(plan: Forecast, delay: Delay, outlook: Forecast) {
  require is_delayed(plan, delay, outlook)

  claim every id: DealId { cents_in(outlook.paid, id) == cents_in(plan.paid, id) }

  less_never_pays_more(plan, outlook, _ => true)
  less_never_pays_more(outlook, plan, _ => true)
}

// A household that doesn't wait for the deal keeps the gap that it had, so it needn't be tried.
pub proof fn delay_spares_others(
  plan: Forecast,
  delay: Delay,
  purchases: [DealId],
  before: Gap?,
  after: Gap?,
) {
  require every id in purchases { plan.board.deals.has(id) }
  require is_delay(plan, delay) and not waits_for(plan, purchases, delay.deal)
  require is_gap(plan, purchases, none, before) and is_gap(plan, purchases, delay, after)

  claim before == after

  // The sales of its homes don't wait either, since a purchase waits for all that its sale does.
  prove every link in plan.board.links {
    if purchases.has(link.purchase) { not plan.closing(link.sale).waits_for.has(delay.deal) }
  } by {
    waits_with_its_sale(plan, link, delay.deal)
  }

  gap_follows_days(plan, none, plan, delay, purchases, before, after)
}
