// How much can go wrong with one deal before anybody is worse off.
import time { DayNumber }
import ./calendar { business_day_from, is_business_day, is_first_from }
import ./deal { Amount, Day, DealId, Usd, last_day }
import ./forecast {
  Delay, Forecast, is_delay, less_never_pays_more, links_inside, waits_with_its_sale,
}
import ./funding { cents_in, received }
import ./housing { Gap, find_gap, gap_follows_days, is_gap, purchases_by_household }
import ./links { Link, chain }
import ./timetable { is_possible }
import ./troubles { lack_of_home, missed_deadline }
import ./what_if { Supposition, is_what_if, severity, try_out }

part proofs/cut
part proofs/delay

pub const longest_delay = 365

pub data Headroom {
  // Each is none if nobody is hurt however far it goes: a delay of a year, or a price of nothing.
  days: Int?,
  cut: Usd?,
  // How many other deals a collapse would stall.
  stalls: Int,
}

// This is none for a deal that has closed or stalled.
pub fn measure(forecast: Forecast, id: DealId) -> Headroom? {
  claim (result is none) == (not forecast.deal(id).is_pending() or forecast.closing(id).day is none)
  claim if result is some(room) and forecast.closing(id).day is some(expected) {
    is_safe_slip(
      forecast,
      purchases_by_household(forecast.board.deals).values(),
      id,
      expected,
      room.days,
    )
  }

  claim if result is some(room) { is_safe_cut(forecast, id, room.cut) }

  if not forecast.deal(id).is_pending() { return none }
  households = purchases_by_household(forecast.board.deals).values()
  days = safe_days(forecast, households, id, try forecast.closing(id).day)
  stalls = forecast.closings.count(
    (other, closing) => other != id and closing.day is not none and closing.waits_for.has(id)
  )
  Headroom { days, cut: safe_cut(forecast, id), stalls }
}

// Tries each day in turn, since a short delay can hurt where a long one doesn't. It may hold up a
// household's keys first, and only later the sale that puts them out.
fn safe_days(
  forecast: Forecast,
  households: [List<DealId>],
  id: DealId,
  expected: DayNumber,
) -> Int? {
  proved require forecast.board.deals.get(id)?.is_pending() == true and expected >= forecast.today

  claim is_safe_slip(forecast, households, id, expected, result)

  held_up = forecast.closings.keys().filter(other => forecast.closing(other).waits_for.has(id))
  prove every other: DealId {
    held_up.has(other)
      == (forecast.closings.get(other) is some(closing) and closing.waits_for.has(id))
  }

  waiting = households.filter(purchases => waits_for(forecast, purchases, id))
  nights = waiting.map(purchases => nights_out(forecast, purchases, none))
  for days in 0..min(longest_delay, last_day - expected) {
    invariant every wanted: Day {
      if expected < wanted <= expected + days { is_tried(forecast, households, id, wanted, false) }
    }

    // A whole weekend stands for one Monday, which needs trying only once.
    if days > 0 and not is_business_day(expected + days) {
      proof weekend_is_tried_once(forecast, households, id, expected + days)
      continue
    }

    delay = forecast.delay(id, business_day_from(expected + days + 1))
    prove is_delay(forecast, delay)
    prove every other, _ in forecast.board.deals {
      if gets_later(forecast, other, delay) { held_up.has(other) }
    }

    is_hurt = held_up.any(other => gets_later(forecast, other, delay))
      or any_gap_grows(forecast, waiting, nights, delay)
    prove is_hurt == delay_hurts(forecast, households, delay)
    if is_hurt { return days }
  }

  none
}

// No delay of up to `safe` days hurts, and the next one does. If it's none, a whole year is safe.
spec fn is_safe_slip(
  forecast: Forecast,
  households: [List<DealId>],
  id: DealId,
  expected: DayNumber,
  safe: Int?,
) -> Bool {
  end = expected + (safe else 365)
  (if safe is not none { expected <= end < last_day }) and every wanted: Day {
    (if expected < wanted <= end { is_tried(forecast, households, id, wanted, false) })
      and if safe is not none and wanted == end + 1 {
        is_tried(forecast, households, id, wanted, true)
      }
  }
}

// `hurts` is what comes of delaying the deal until the first business day from `wanted`.
spec fn is_tried(
  forecast: Forecast,
  households: [List<DealId>],
  id: DealId,
  wanted: Int,
  hurts: Bool,
) -> Bool {
  any delay: Delay {
    delay.deal == id
      and is_first_from(wanted, delay.until)
      and is_delay(forecast, delay)
      and delay_hurts(forecast, households, delay) == hurts
  }
}

// A deal is further past its deadline, or a household has more nights with no home. The lemmas show
// that a delay changes nobody's money, nor the gap of a household that isn't waiting.
spec fn delay_hurts(forecast: Forecast, households: [List<DealId>], delay: Delay) -> Bool {
  (any other, _ in forecast.board.deals { gets_later(forecast, other, delay) })
    or any purchases in households {
      waits_for(forecast, purchases, delay.deal)
        and nights_out(forecast, purchases, delay) > nights_out(forecast, purchases, none)
    }
}

fn waits_for(forecast: Forecast, purchases: [DealId], sale: DealId) -> Bool {
  purchases.any(id => forecast.closing(id).waits_for.has(sale))
}

fn gets_later(forecast: Forecast, id: DealId, delay: Delay) -> Bool {
  claim if is_delay(forecast, delay) {
    result
      == (forecast.deal(id).is_pending()
        and forecast.deal(id).deadline is some(deadline)
        and forecast.closing(id).day is some(before)
        and forecast.closing_day(id, delay) is some(after)
        and after > max(before, deadline))
  }

  missed_deadline(forecast, id, delay: delay) is some(harm)
    and missed_deadline(forecast, id) != harm
}

fn any_gap_grows(
  forecast: Forecast,
  households: [List<DealId>],
  before: [Int],
  delay: Delay,
) -> Bool {
  require before.size == households.size

  claim result
    == any i, purchases in households { nights_out(forecast, purchases, delay) > before[i] }

  for i, purchases in households {
    if nights_out(forecast, purchases, delay) > before[i] { return true }
  }

  false
}

// A gap with no end is longer than any that has one, and the sooner it begins the longer it is.
fn nights_out(forecast: Forecast, purchases: [DealId], delay: Delay?) -> Int {
  claim result
    == if find_gap(forecast, purchases, delay: delay) is some(gap) {
      gap.nights else Int.max_value() - gap.from
    } else {
      0
    }

  find_gap(forecast, purchases, delay: delay).map(gap => severity(lack_of_home(gap))) else 0
}

// Searches by halves, since a cut that hurts somebody still does when it's larger.
fn safe_cut(whole: Forecast, id: DealId) -> Usd? {
  proved require whole.board.deals.get(id)?.is_pending() == true

  claim is_safe_cut(whole, id, result)

  linked = chain_only(whole, id)
  var safe: Amount = 0, harmful: Amount = whole.deal(id).price
  proof no_cut_is_harmless(whole, id)
  if not cut_hurts(whole, linked, id, harmful) { return none }
  while harmful - safe > 0.01 {
    invariant is_harmless_up_to(whole, id, safe) and is_harmful_from(whole, id, harmful)

    middle: Amount = Usd.units((safe.units + harmful.units) / 2)
    if cut_hurts(whole, linked, id, middle) { harmful = middle } else { safe = middle }
  }

  safe
}

// A what-if on the whole board leaves someone shorter just when it cuts more than `safe`.
spec fn is_safe_cut(plan: Forecast, id: DealId, safe: Usd?) -> Bool {
  every cut: Amount {
    every outlook: Forecast {
      if is_what_if(plan, id, Supposition { cut }, outlook) {
        is_anyone_shorter(plan, outlook) == (safe is some(most) and cut > most)
      }
    }
  }
}

spec fn is_anyone_shorter(plan: Forecast, outlook: Forecast) -> Bool {
  any id, _ in plan.board.deals { is_shorter(plan, outlook, id) }
}

// The deal's buyer gets less from their sales, or its seller has more to find.
spec fn is_shorter(plan: Forecast, outlook: Forecast, id: DealId) -> Bool {
  before = plan.board.deals.get(id) else return false
  after = outlook.board.deals.get(id) else return false
  cents_in(outlook.paid, id) < cents_in(plan.paid, id)
    or after.seller_shortfall() > before.seller_shortfall()
}

// The search for a cut makes dozens of forecasts, and no money leaves a deal's chain.
fn chain_only(whole: Forecast, id: DealId) -> Forecast {
  claim result.board.deals.has(id) == whole.board.deals.has(id)
  claim is_part_of(whole, result)

  members = chain(whole.board.links, id)
  others = whole.board.deals.keys().filter(other => not members.has(other))
  prove every other: DealId {
    others.has(other) == (whole.board.deals.has(other) and not members.has(other))
  }

  var board = copy whole.board
  board.remove(others) catch _ { panic("no link leaves a chain") }
  prove every other: DealId {
    board.deals.has(other) == (whole.board.deals.has(other) and members.has(other))
  }

  Forecast(board, whole.today)
}

// Tries a cut on the chain alone, which settles it for the whole board.
fn cut_hurts(whole: Forecast, linked: Forecast, id: DealId, cut: Amount) -> Bool {
  proved require is_part_of(whole, linked) and linked.board.deals.get(id)?.is_pending() == true

  claim if result { is_harmful_from(whole, id, cut) } else { is_harmless_up_to(whole, id, cut) }

  after_cut = try_out(linked, Map.of([id], only => (only, Supposition { cut })))
  proof chain_settles_cut(whole, linked, after_cut, id, cut)
  linked.board.deals.any(
    (other, deal) => received(after_cut.paid, other) < received(linked.paid, other)
      or after_cut.deal(other).seller_shortfall() > deal.seller_shortfall()
  )
}
