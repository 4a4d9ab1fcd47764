// How much can go wrong with one deal before anybody is worse off.
import ./deal { Day, DealId, Usd, last_day }
import ./forecast { Delay, Forecast, closed_waits_for_closed, less_never_pays_more }
import ./funding { cents_in }
import ./housing { Gap, find_gap, gap_follows_days, is_gap, purchases_by_household }
import ./links { chain, depends_on }
import ./troubles { lack_of_home, missed_deadline }
import ./what_if { Twist, is_what_if, severity, trend, try_out }

part proofs/delay

pub const longest_delay = 365

pub data Headroom {
  // Each is none if nobody is hurt however far it goes: a delay of a year, or a price of nothing.
  days: Int?,
  cut: Usd?,
  // How many other deals a collapse would stall.
  stalls: Int,
}

// This is none for a deal that has closed or stalled.
pub fn measure(forecast: Forecast, id: DealId) -> Headroom? {
  claim (result is none) == (not forecast.deal(id).is_pending() or forecast.closing(id).day is none)
  claim if result is some(room) and forecast.closing(id).day is some(expected) {
    is_safe_slip(
      forecast,
      purchases_by_household(forecast.board.deals).values(),
      id,
      expected,
      room.days,
    )
  }

  if not forecast.deal(id).is_pending() { return none }
  households = purchases_by_household(forecast.board.deals).values()
  days = safe_days(forecast, households, id, try forecast.closing(id).day)
  linked = chain_only(forecast, id)
  cents = last_safe(forecast.deal(id).price.units, cut => hurts(linked, id, Twist {
    cut: Usd.units(cut),
  }))

  stalls = forecast.closings.count(
    (other, closing) => other != id and closing.day is not none and closing.waits_for.has(id)
  )
  Headroom { days, cut: cents.map(count => Usd.units(count)), stalls }
}

// Tries each day in turn, since a short delay can hurt where a long one doesn't. It may hold up a
// household's keys first, and only later the sale that puts them out.
fn safe_days(forecast: Forecast, households: [List<DealId>], id: DealId, expected: Day) -> Int? {
  claim is_safe_slip(forecast, households, id, expected, result)

  held_up = forecast.closings.keys().filter(other => forecast.closing(other).waits_for.has(id))
  prove every other: DealId {
    held_up.has(other)
      == (forecast.closings.get(other) is some(closing) and closing.waits_for.has(id))
  }

  waiting = households.filter(purchases => waits_for(forecast, purchases, id))
  nights = waiting.map(purchases => nights_out(forecast, purchases, none))
  for days in 0..min(longest_delay, last_day - expected) {
    invariant every until: Day {
      if expected < until <= expected + days { not delay_hurts(forecast, households, id, until) }
    }

    delay = Delay { deal: id, until: expected + days + 1 }
    is_hurt = held_up.any(other => gets_later(forecast, other, delay))
      or any_gap_grows(forecast, waiting, nights, delay)
    prove is_hurt == delay_hurts(forecast, households, id, delay.until)
    if is_hurt { return days }
  }

  none
}

// No delay of up to `safe` days hurts, and the next one does. If it's none, a whole year is safe.
spec fn is_safe_slip(
  forecast: Forecast,
  households: [List<DealId>],
  id: DealId,
  expected: Day,
  safe: Int?,
) -> Bool {
  end = expected + (safe else 365)
  (if safe is not none { expected <= end < last_day }) and every until: Day {
    (if expected < until <= end { not delay_hurts(forecast, households, id, until) })
      and if safe is not none and until == end + 1 { delay_hurts(forecast, households, id, until) }
  }
}

// A deal is further past its deadline, or a household has more nights with no home. The lemmas show
// that there's no other harm: nobody's money changes, nor the gap of a household that isn't
// waiting.
spec fn delay_hurts(
  forecast: Forecast,
  households: [List<DealId>],
  id: DealId,
  until: Day,
) -> Bool {
  delay = Delay { deal: id, until }
  (any other, _ in forecast.board.deals { gets_later(forecast, other, delay) })
    or any purchases in households {
      waits_for(forecast, purchases, id)
        and nights_out(forecast, purchases, delay) > nights_out(forecast, purchases, none)
    }
}

fn waits_for(forecast: Forecast, purchases: [DealId], sale: DealId) -> Bool {
  purchases.any(id => forecast.closing(id).waits_for.has(sale))
}

fn gets_later(forecast: Forecast, id: DealId, delay: Delay) -> Bool {
  claim result
    == (forecast.deal(id).is_pending()
      and forecast.deal(id).deadline is some(deadline)
      and forecast.closing(id).day is some(before)
      and forecast.closing_day(id, delay) is some(after)
      and after > max(before, deadline))

  missed_deadline(forecast, id, delay: delay) is some(harm)
    and missed_deadline(forecast, id) != harm
}

fn any_gap_grows(
  forecast: Forecast,
  households: [List<DealId>],
  before: [Int],
  delay: Delay,
) -> Bool {
  require before.size == households.size

  claim result
    == any i, purchases in households { nights_out(forecast, purchases, delay) > before[i] }

  for i, purchases in households {
    if nights_out(forecast, purchases, delay) > before[i] { return true }
  }

  false
}

// A gap with no end is longer than any other.
fn nights_out(forecast: Forecast, purchases: [DealId], delay: Delay?) -> Int {
  claim result
    == if find_gap(forecast, purchases, delay: delay) is some(gap) {
      gap.nights else Int.max_value()
    } else {
      0
    }

  find_gap(forecast, purchases, delay: delay).map(gap => severity(lack_of_home(gap))) else 0
}

// The search for a cut makes dozens of forecasts, and no money leaves a deal's chain.
fn chain_only(whole: Forecast, id: DealId) -> Forecast {
  members = chain(whole.board.links, id)
  var board = copy whole.board
  board.remove(board.deals.keys().filter(other => not members.has(other))) catch _ {
    panic("no link leaves a chain")
  }

  Forecast(board, whole.today)
}

fn hurts(forecast: Forecast, id: DealId, twist: Twist) -> Bool {
  before = troubles.find_all(forecast)
  outlook = try_out(forecast, Map.of([id], only => (only, twist)))
  troubles.find_all(outlook).any(trouble => trend(trouble, before).hurts())
}

// Searches by halves, since a cut that hurts somebody still does when it's larger.
fn last_safe(most: Int, is_harmful: fn(Int) -> Bool) -> Int? {
  if not is_harmful(most) { return none }
  var safe = 0, harmful = most
  while harmful - safe > 1 {
    middle = (safe + harmful) / 2
    if is_harmful(middle) { harmful = middle } else { safe = middle }
  }

  safe
}
