// Finds the households that will be short of money, miss a deadline or have nowhere to stay.
import ./deal { DealId, Usd, is_same_household }
import ./forecast { Delay, Forecast, cents_missing }
import ./funding { cents_in }
import ./housing { Gap, find_gap, purchases_by_household }
import ./spelling { name_key }

// Where a number of days is none, there's no end in sight.
pub type Harm =
  | short(Usd)
  | underwater(Usd)
  | late(days: Int?)
  | unhoused(from: Int, nights: Int?)
  // A what-if stops the purchase from closing. No forecast has this by itself.
  | stopped

pub type Kind = money | deadline | housing | purchase

pub fn Harm.kind(self) -> Kind {
  match self {
    :short(_) | :underwater(_) => :money
    :late(_) => :deadline
    :unhoused(_, _) => :housing
    :stopped => :purchase
  }
}

pub data Trouble { deal: DealId, household: Text, harm: Harm }

// The list has each real trouble once, and nothing else.
pub fn find_all(forecast: Forecast) -> List<Trouble> {
  claim every trouble: Trouble { result.count_of(trouble) == Int(is_real(forecast, trouble)) }

  // The list's totals are those of the deals.
  claim result.sum(cents_short) == forecast.closings.keys().sum(id => cents_missing(forecast, id))
  claim result.count(trouble => trouble.harm is :late(_))
    == forecast.closings.keys().count(id => is_late(forecast, id))

  // No household has two gaps.
  claim every a in result {
    every b in result {
      if a.harm is :unhoused(_, _)
          and b.harm is :unhoused(_, _)
          and is_same_household(a.household, b.household) {
        a == b
      }
    }
  }

  gaps = gaps_by_purchase(forecast)
  ids = forecast.closings.keys()
  var found = List<Trouble>()
  for done, id in ids {
    invariant found.sum(cents_short) == ids[..done].sum(seen => cents_missing(forecast, seen))
    invariant found.count(trouble => trouble.harm is :late(_))
      == ids[..done].count(seen => is_late(forecast, seen))
    invariant every trouble: Trouble {
      found.count_of(trouble) == Int(is_real(forecast, trouble) and ids[..done].has(trouble.deal))
    }

    found.append(troubles_at(forecast, id, gaps.get(id)))
  }

  found
}

// The trouble has the right household, and the right sum or number of days.
pub spec fn is_real(forecast: Forecast, trouble: Trouble) -> Bool {
  deal = forecast.board.deals.get(trouble.deal) else return false
  closing = forecast.closings.get(trouble.deal) else return false
  household = if trouble.harm is :underwater(_) { deal.seller } else { deal.buyer }
  in_hand = deal.own_cash.units + cents_in(forecast.paid, trouble.deal)
  trouble.household == household and match trouble.harm {
    :underwater(sum) =>
      deal.is_pending() and sum > 0 and deal.price.units + sum.units == deal.payoff.units
    :short(sum) => deal.is_pending() and sum > 0 and in_hand + sum.units == deal.cash_needed.units
    :late(none) => deal.is_pending() and deal.deadline is not none and closing.day is none
    :late(some(days)) => deal.is_pending()
      and days > 0
      and deal.deadline is some(deadline)
      and closing.day is some(day)
      and day == deadline + days
    :unhoused(from, nights) => is_buyers_gap(forecast, Gap { purchase: trouble.deal, from, nights })
    :stopped => false
  }
}

// This is the gap that's found for the household that buys its purchase.
pub spec fn is_buyers_gap(forecast: Forecast, gap: Gap) -> Bool {
  deal = forecast.board.deals.get(gap.purchase) else return false
  purchases_by_household(forecast.board.deals).get(name_key(deal.buyer)) is some(purchases)
    and find_gap(forecast, purchases) == gap
}

fn gaps_by_purchase(forecast: Forecast) -> Map<DealId, Gap> {
  claim every gap: Gap {
    (result.get(gap.purchase) == gap) == is_buyers_gap(forecast, gap)
  }

  claim every id, gap in result { gap.purchase == id }

  households = purchases_by_household(forecast.board.deals)
  var gaps = Map<DealId, Gap>()
  for name, purchases in households {
    invariant every id, gap in gaps { gap.purchase == id and is_buyers_gap(forecast, gap) }
    invariant every gap: Gap {
      if is_buyers_gap(forecast, gap)
          and not _rest.has(name_key(forecast.deal(gap.purchase).buyer)) {
        gaps.has(gap.purchase)
      }
    }

    gap = find_gap(forecast, purchases) else continue
    prove name == name_key(forecast.deal(gap.purchase).buyer)
    gaps[gap.purchase] = gap
  }

  gaps
}

fn troubles_at(forecast: Forecast, id: DealId, gap: Gap?) -> List<Trouble> {
  proved require every other: Gap {
    (gap == other) == (other.purchase == id and is_buyers_gap(forecast, other))
  }

  claim every trouble: Trouble {
    result.count_of(trouble) == Int(trouble.deal == id and is_real(forecast, trouble))
  }

  claim result.sum(cents_short) == cents_missing(forecast, id)
  claim result.count(trouble => trouble.harm is :late(_)) == Int(is_late(forecast, id))

  deal = forecast.deal(id)
  var found = List<Trouble>()
  if deal.is_pending() and deal.seller_shortfall() > 0 {
    found.push(Trouble {
      deal: id,
      household: deal.seller,
      harm: :underwater(deal.seller_shortfall()),
    })
  }

  for maybe in [lack_of_money(forecast, id), missed_deadline(forecast, id), gap.map(lack_of_home)] {
    if maybe is some(harm) {
      found.push(Trouble { deal: id, household: deal.buyer, harm })
    }
  }

  found
}

fn lack_of_money(forecast: Forecast, id: DealId) -> Harm? {
  if forecast.shortfall(id) > 0 { :short(forecast.shortfall(id)) } else { none }
}

pub fn missed_deadline(forecast: Forecast, id: DealId, delay: Delay? = none) -> Harm? {
  if not forecast.deal(id).is_pending() { return none }
  deadline = try forecast.deal(id).deadline
  day = forecast.closing_day(id, delay) else return :late(none)
  if day > deadline { :late(day - deadline) } else { none }
}

pub fn lack_of_home(gap: Gap) -> Harm { :unhoused(gap.from, gap.nights) }

pub data Household { key name: Text, troubles: List<Trouble> }

pub fn by_household(found: [Trouble]) -> List<Household> {
  // Each trouble is listed, and no household is listed twice or for nothing.
  claim every trouble in found {
    any household in result { household.troubles.has(trouble) }
  }

  claim every j in 0..result.size {
    every i in 0..j { not is_same_household(result[i].name, result[j].name) }
  }

  claim every household in result { household.troubles.size > 0 }

  // A household has each of its own troubles as often as it was found, and nobody else's.
  claim every household in result {
    every trouble: Trouble {
      is_its_own = found.has(trouble) and is_same_household(household.name, trouble.household)
      household.troubles.count_of(trouble) == if is_its_own { found.count_of(trouble) } else { 0 }
    }
  }

  var households = Map<Text, Household>()
  for done, trouble in found {
    invariant every seen in found[..done] {
      households.get(name_key(seen.household)) is some(household) and household.troubles.has(seen)
    }

    invariant every name, household in households {
      name == name_key(household.name) and household.troubles.size > 0
    }

    invariant every name, household in households {
      every seen: Trouble {
        is_its_own = found[..done].has(seen) and name == name_key(seen.household)
        household.troubles.count_of(seen)
          == if is_its_own { found[..done].count_of(seen) } else { 0 }
      }
    }

    newcomer = Household { name: trouble.household, troubles: [] }
    households.get_or_insert(name_key(trouble.household), newcomer).troubles.push(trouble)
  }

  households.values()
}

pub fn total_shortfall(found: [Trouble]) -> Usd {
  claim result.units == found.sum(cents_short)

  found.sum(trouble => match trouble.harm {
    :short(amount) | :underwater(amount) => amount
    else => 0
  })
}

pub fn count_late(found: [Trouble]) -> Int {
  claim result == found.count(trouble => trouble.harm is :late(_))

  found.count(trouble => trouble.harm.kind() == :deadline)
}

// This is a number of households, since `find_all` gives none of them two gaps.
pub fn count_unhoused(found: [Trouble]) -> Int {
  claim result == found.count(trouble => trouble.harm is :unhoused(_, _))

  found.count(trouble => trouble.harm.kind() == :housing)
}

spec fn cents_short(trouble: Trouble) -> Int {
  if trouble.harm is :short(sum) | :underwater(sum) { sum.units } else { 0 }
}

spec fn is_late(forecast: Forecast, id: DealId) -> Bool {
  deal = forecast.board.deals.get(id) else return false
  deadline = deal.deadline else return false
  deal.is_pending()
    and if forecast.closings.get(id)?.day is some(day) { day > deadline } else { true }
}
