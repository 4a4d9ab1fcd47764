// How much can go wrong with one deal before anybody is worse off.
import ./deal { DealId, Usd, last_day }
import ./forecast { Forecast }
import ./links { chain }
import ./troubles
import ./what_if { Twist, suppose, trend }

pub const longest_delay = 365

pub data Headroom {
  // Each is none if nobody is hurt however far it goes: a delay of a year, or a price of nothing.
  days: Int?,
  cut: Usd?,
  // How many other deals a collapse would stall.
  stalls: Int,
}

// This is none for a deal that has closed or stalled.
pub fn measure(whole: Forecast, id: DealId) -> Headroom? {
  if not whole.deal(id).is_pending() { return none }
  forecast = chain_only(whole, id)
  day = try forecast.closing(id).day
  days = last_safe(min(longest_delay, last_day - day), delay => hurts(forecast, id, Twist {
    day: day + delay,
  }))

  cents = last_safe(forecast.deal(id).price.units, cut => hurts(forecast, id, Twist {
    cut: Usd.units(cut),
  }))

  stalls = forecast.closings.count(
    (other, closing) => other != id and closing.day is not none and closing.waits_for.has(id)
  )
  Headroom { days, cut: cents.map(count => Usd.units(count)), stalls }
}

// The search makes dozens of forecasts, and nothing outside a deal's chain can differ in them.
fn chain_only(whole: Forecast, id: DealId) -> Forecast {
  members = chain(whole.board.links, id)
  var board = copy whole.board
  board.remove(board.deals.keys().filter(other => not members.has(other))) catch _ {
    panic("no link leaves a chain")
  }

  Forecast(board, whole.today)
}

fn hurts(forecast: Forecast, id: DealId, twist: Twist) -> Bool {
  before = troubles.find_all(forecast)
  trial = suppose(forecast.board, Map.of([id], only => (only, twist)))
  troubles.find_all(Forecast(trial, forecast.today)).any(trouble => trend(trouble, before).hurts())
}

// Searches by halves, since whatever hurts somebody still does when it's larger.
fn last_safe(most: Int, is_harmful: fn(Int) -> Bool) -> Int? {
  if not is_harmful(most) { return none }
  var safe = 0, harmful = most
  while harmful - safe > 1 {
    middle = (safe + harmful) / 2
    if is_harmful(middle) { harmful = middle } else { safe = middle }
  }

  safe
}
