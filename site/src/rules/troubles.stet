// Finds the households that will be short of money, miss a deadline or have nowhere to stay.
import ./deal { DealId, Usd, is_same_household }
import ./forecast { Forecast }

// Where a number of days is none, there's no end in sight.
pub type Harm = short(Usd) | underwater(Usd) | late(days: Int?) | unhoused(from: Int, nights: Int?)

pub type Kind = money | deadline | housing

pub fn Harm.kind(self) -> Kind {
  match self {
    :short(_) | :underwater(_) => :money
    :late(_) => :deadline
    :unhoused(_, _) => :housing
  }
}

pub data Trouble { deal: DealId, household: Text, harm: Harm }

pub fn find_all(forecast: Forecast) -> List<Trouble> {
  var found = List<Trouble>()
  for id, _ in forecast.closings {
    deal = forecast.deal(id)
    if deal.is_pending() and deal.seller_shortfall() > 0 {
      found.push(Trouble {
        deal: id,
        household: deal.seller,
        harm: :underwater(deal.seller_shortfall()),
      })
    }

    for maybe in [
      lack_of_money(forecast, id),
      missed_deadline(forecast, id),
      housing_gap(forecast, id),
    ] {
      if maybe is some(harm) {
        found.push(Trouble { deal: id, household: deal.buyer, harm })
      }
    }
  }

  found
}

fn lack_of_money(forecast: Forecast, id: DealId) -> Harm? {
  if forecast.shortfall(id) > 0 { :short(forecast.shortfall(id)) } else { none }
}

fn missed_deadline(forecast: Forecast, id: DealId) -> Harm? {
  if not forecast.deal(id).is_pending() { return none }
  deadline = try forecast.deal(id).deadline
  day = forecast.closing(id).day else return :late(none)
  if day > deadline { :late(day - deadline) } else { none }
}

fn housing_gap(forecast: Forecast, id: DealId) -> Harm? {
  deal = forecast.deal(id)
  if deal.has_collapsed and is_replaced(forecast, id) { return none }
  moves_out = try last_day_housed(forecast, id)
  moves_in = handover_day(forecast, id) else return :unhoused(moves_out, none)
  if deal.is_closed() and moves_in <= forecast.today { return none }
  if moves_in > moves_out { :unhoused(moves_out, moves_in - moves_out) } else { none }
}

// The day that a home's seller leaves, and its buyer gets the keys.
fn handover_day(forecast: Forecast, id: DealId) -> Int? {
  (try forecast.closing(id).day) + forecast.deal(id).stay_days
}

// The day that a buyer leaves the last place they have. It's none if nothing makes them leave, as
// when the sale of their home has stalled.
fn last_day_housed(forecast: Forecast, id: DealId) -> Int? {
  var days = List<Int>()
  if forecast.deal(id).housed_until is some(day) { days.push(day) }
  for link in forecast.paid {
    if link.purchase == id and link.is_move { days.push(try handover_day(forecast, link.sale)) }
  }

  days.max()
}

// Whether the buyer of a deal that fell through is now moving from the same home to another.
fn is_replaced(forecast: Forecast, id: DealId) -> Bool {
  moves = forecast.paid.filter(link => link.is_move)
  moves.any(next => {
    purchase = forecast.deal(next.purchase)
    not purchase.has_collapsed
      and is_same_household(purchase.buyer, forecast.deal(id).buyer)
      and moves.any(lost => lost.purchase == id and lost.sale == next.sale)
  })
}

pub data Household { key name: Text, troubles: List<Trouble> }

pub fn by_household(found: [Trouble]) -> List<Household> {
  var households = List<Household>()
  for trouble in found {
    match households.find_where(other => is_same_household(other.name, trouble.household)) {
      some(at) => households[at].troubles.push(trouble)
      none => households.push(Household { name: trouble.household, troubles: [trouble] })
    }
  }

  households
}

pub fn total_shortfall(found: [Trouble]) -> Usd {
  found.sum(trouble => match trouble.harm {
    :short(amount) | :underwater(amount) => amount
    else => 0
  })
}
