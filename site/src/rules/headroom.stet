// How much can go wrong with one deal before anybody is worse off.
import ./deal { Day, DealId, Usd, last_day }
import ./forecast { Delay, Forecast, closed_waits_for_closed }
import ./housing { Gap, find_gap, gap_follows_days, is_gap, purchases_by_household }
import ./links { chain }
import ./troubles { lack_of_home, missed_deadline }
import ./what_if { Twist, is_what_if, severity, trend, try_out }

part proofs/delay

pub const longest_delay = 365

pub data Headroom {
  // Each is none if nobody is hurt however far it goes: a delay of a year, or a price of nothing.
  days: Int?,
  cut: Usd?,
  // How many other deals a collapse would stall.
  stalls: Int,
}

// This is none for a deal that has closed or stalled.
pub fn measure(forecast: Forecast, id: DealId) -> Headroom? {
  if not forecast.deal(id).is_pending() { return none }
  days = safe_days(forecast, id, try forecast.closing(id).day)
  linked = chain_only(forecast, id)
  cents = last_safe(forecast.deal(id).price.units, cut => hurts(linked, id, Twist {
    cut: Usd.units(cut),
  }))

  stalls = forecast.closings.count(
    (other, closing) => other != id and closing.day is not none and closing.waits_for.has(id)
  )
  Headroom { days, cut: cents.map(count => Usd.units(count)), stalls }
}

// Tries each day in turn, since a short delay can hurt where a long one doesn't. It may hold up a
// household's keys first, and only later the sale that puts them out.
fn safe_days(forecast: Forecast, id: DealId, expected: Day) -> Int? {
  held_up = forecast.closings.keys().filter(other => forecast.closing(other).waits_for.has(id))
  households = purchases_by_household(forecast.board.deals)
    .values()
    .filter(purchases => purchases.any(purchase => held_up.has(purchase)))
  before = days_lost(forecast, held_up, households, none)
  for days in 1..=min(longest_delay, last_day - expected) {
    delay = Delay { deal: id, until: expected + days }
    for i, lost in days_lost(forecast, held_up, households, delay) {
      if lost > before[i] { return days - 1 }
    }
  }

  none
}

// The days by which each deal misses its deadline, and then the nights that each household has no
// home. A delay can't change who is short of money.
fn days_lost(
  forecast: Forecast,
  deals: [DealId],
  households: [List<DealId>],
  delay: Delay?,
) -> List<Int> {
  late = deals.map(id => missed_deadline(forecast, id, delay: delay))
  unhoused =
    households.map(purchases => find_gap(forecast, purchases, delay: delay).map(lack_of_home))
  (late + unhoused).map(harm => harm.map(severity) else 0)
}

// The search for a cut makes dozens of forecasts, and no money leaves a deal's chain.
fn chain_only(whole: Forecast, id: DealId) -> Forecast {
  members = chain(whole.board.links, id)
  var board = copy whole.board
  board.remove(board.deals.keys().filter(other => not members.has(other))) catch _ {
    panic("no link leaves a chain")
  }

  Forecast(board, whole.today)
}

fn hurts(forecast: Forecast, id: DealId, twist: Twist) -> Bool {
  before = troubles.find_all(forecast)
  outlook = try_out(forecast, Map.of([id], only => (only, twist)))
  troubles.find_all(outlook).any(trouble => trend(trouble, before).hurts())
}

// Searches by halves, since a cut that hurts somebody still does when it's larger.
fn last_safe(most: Int, is_harmful: fn(Int) -> Bool) -> Int? {
  if not is_harmful(most) { return none }
  var safe = 0, harmful = most
  while harmful - safe > 1 {
    middle = (safe + harmful) / 2
    if is_harmful(middle) { harmful = middle } else { safe = middle }
  }

  safe
}
