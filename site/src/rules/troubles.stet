// Finds the households that will be short of money, miss a deadline or have nowhere to stay.
import ./deal { DealId, Usd, is_same_household }
import ./forecast { Delay, Forecast }
import ./housing { Gap, find_gap, purchases_by_household }

// Where a number of days is none, there's no end in sight.
pub type Harm = short(Usd) | underwater(Usd) | late(days: Int?) | unhoused(from: Int, nights: Int?)

pub type Kind = money | deadline | housing

pub fn Harm.kind(self) -> Kind {
  match self {
    :short(_) | :underwater(_) => :money
    :late(_) => :deadline
    :unhoused(_, _) => :housing
  }
}

pub data Trouble { deal: DealId, household: Text, harm: Harm }

pub fn find_all(forecast: Forecast) -> List<Trouble> {
  var gaps = Map<DealId, Harm>()
  for _, purchases in purchases_by_household(forecast.board.deals) {
    gap = find_gap(forecast, purchases) else continue
    gaps[gap.purchase] = lack_of_home(gap)
  }

  var found = List<Trouble>()
  for id, _ in forecast.closings {
    deal = forecast.deal(id)
    if deal.is_pending() and deal.seller_shortfall() > 0 {
      found.push(Trouble {
        deal: id,
        household: deal.seller,
        harm: :underwater(deal.seller_shortfall()),
      })
    }

    for maybe in [lack_of_money(forecast, id), missed_deadline(forecast, id), gaps.get(id)] {
      if maybe is some(harm) {
        found.push(Trouble { deal: id, household: deal.buyer, harm })
      }
    }
  }

  found
}

fn lack_of_money(forecast: Forecast, id: DealId) -> Harm? {
  if forecast.shortfall(id) > 0 { :short(forecast.shortfall(id)) } else { none }
}

pub fn missed_deadline(forecast: Forecast, id: DealId, delay: Delay? = none) -> Harm? {
  if not forecast.deal(id).is_pending() { return none }
  deadline = try forecast.deal(id).deadline
  day = forecast.closing_day(id, delay) else return :late(none)
  if day > deadline { :late(day - deadline) } else { none }
}

pub fn lack_of_home(gap: Gap) -> Harm { :unhoused(gap.from, gap.nights) }

pub data Household { key name: Text, troubles: List<Trouble> }

pub fn by_household(found: [Trouble]) -> List<Household> {
  var households = List<Household>()
  for trouble in found {
    match households.find_where(other => is_same_household(other.name, trouble.household)) {
      some(at) => households[at].troubles.push(trouble)
      none => households.push(Household { name: trouble.household, troubles: [trouble] })
    }
  }

  households
}

pub fn total_shortfall(found: [Trouble]) -> Usd {
  found.sum(trouble => match trouble.harm {
    :short(amount) | :underwater(amount) => amount
    else => 0
  })
}
