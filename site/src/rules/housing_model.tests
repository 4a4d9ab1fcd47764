// Works out where each household sleeps a night at a time, by the rule as README.md words it.
import ./board { Board }
import ./deal { DealId }
import ./forecast { Forecast }
import ./helpers { today }
import ./random_boards { households, random_board }
import ./troubles { Trouble, find_all }
import ./what_if { Trend, Supposition, solved, suppose, trend }

// No random board has anything happen outside these nights.
const first_night = today - 10
const last_night = today + 60

fn counted_purchases(board: Board, household: Str) -> List<DealId> {
  board.deals.keys().filter(id => {
    deal = board.deal(id)
    is_sold_on = board.deals.any(
      (other, sale) => other != id
        and sale.seller.lower_ascii() == household
        and sale.address.lower_ascii() == deal.address.lower_ascii()
    )
    deal.buyer.lower_ascii() == household and not (deal.stage == :closed and is_sold_on)
  })
}

fn has_changed_hands(forecast: Forecast, id: DealId, night: Int) -> Bool {
  forecast.closing(id).day is some(day) and night - day >= forecast.deal(id).stay_days
}

// Whether, going by this purchase, the buyer has left every place that they had.
fn has_left(forecast: Forecast, id: DealId, night: Int) -> Bool {
  var places = forecast.board.links
    .filter(link => link.purchase == id and link.is_move)
    .map(link => has_changed_hands(forecast, link.sale, night))
  if forecast.deal(id).housed_until is some(day) { places.push(day <= night) }
  not places.is_empty() and not places.has(false)
}

fn slow_line(forecast: Forecast, household: Str) -> Trouble? {
  purchases = counted_purchases(forecast.board, household)
  leavings = purchases.filter(id => has_left(forecast, id, last_night))
  var nights = List<Int>()
  for night in first_night..=last_night {
    is_out = not leavings.is_empty() and leavings.all(id => has_left(forecast, id, night))
    if is_out and not purchases.any(id => has_changed_hands(forecast, id, night)) {
      nights.push(night)
    }
  }

  (first, last) = (try nights.first(), try nights.last())
  if purchases.any(
    id => forecast.deal(id).stage == :closed and has_changed_hands(forecast, id, today)
  ) {
    return none
  }

  next_home = purchases.last_where(id => has_changed_hands(forecast, id, last + 1))
  deal = next_home else try purchases.last()
  Trouble {
    deal,
    household: forecast.deal(deal).buyer,
    harm: :unhoused(first, next_home.map(_ => nights.size)),
  }
}

// A gap with no end is counted up to a night that's far beyond the end of any other.
fn slow_nights(forecast: Forecast, household: Str) -> Int {
  match slow_line(forecast, household)?.harm {
    some(:unhoused(from, nights)) => nights else last_night + 1_000 - from
    else => 0
  }
}

fn lines_of(found: [Trouble], household: Str) -> List<Trouble> {
  found.filter(line => line.harm is :unhoused(_, _) and line.household.lower_ascii() == household)
}

test "a household is listed once, for just the nights that it has no home" (seed: u32) {
  for round in 0..50 {
    forecast = Forecast(random_board(u64(seed) * 50 + u64(round)), today)
    found = find_all(forecast)
    for household in households {
      lines = lines_of(found, household)
      expect lines.size <= 1 and lines.first() == slow_line(forecast, household)
    }
  }
}

test "a what-if judges a household by its nights" (seed: u32) {
  for round in 0..20 {
    plan = Forecast(random_board(u64(seed) * 20 + u64(round)), today)
    supposition = if round % 4 == 0 {
      Supposition { collapses: true }
    } else {
      Supposition { day: today + round }
    }

    outlook = Forecast(suppose(plan.board, Map.of([DealId(1)], id => (id, supposition))), today)
    (before, after) = (find_all(plan), find_all(outlook))
    for household in households {
      (then, now) = (slow_nights(plan, household), slow_nights(outlook, household))
      change: Trend = if then == 0 {
        :new
      } else if now > then {
        :worse
      } else if now < then {
        :better
      } else {
        :same
      }

      expect lines_of(after, household).all(line => trend(line, before) == change)
      expect lines_of(solved(before, after, outlook.board), household).size
        == if then > 0 and now == 0 { 1 } else { 0 }
    }
  }
}
