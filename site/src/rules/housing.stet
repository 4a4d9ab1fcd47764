// Works out when each household has nowhere to stay, from all of its purchases together.
import ./deal { Deal, DealId, Deals, is_same_household }
import ./forecast { Delay, Forecast }
import ./spelling { name_key }

part proofs/housing

// The purchases that count, under the key of each buyer's name.
pub fn purchases_by_household(deals: Deals) -> Map<Text, List<DealId>> {
  claim every id, deal in deals {
    every name: Text {
      is_under(result, name, id) == (name == name_key(deal.buyer) and counts(deals, id, deal))
    }
  }

  claim every name, purchases in result {
    every id in purchases { deals.get(id) is some(deal) and name == name_key(deal.buyer) }
  }

  sales = deals.map((id, deal) => (id, name_key(deal.seller), name_key(deal.address)))
  var households = Map<Text, List<DealId>>()
  for id, deal in deals {
    invariant every seen, purchase in deals {
      every name: Text {
        is_under(households, name, seen)
          == (not _rest.has(seen)
            and name == name_key(purchase.buyer)
            and counts(deals, seen, purchase))
      }
    }

    (buyer, address) = (name_key(deal.buyer), name_key(deal.address))
    is_sold_on = deal.is_closed()
      and sales.any(((other, seller, sold)) => other != id and seller == buyer and sold == address)
    prove is_sold_on != counts(deals, id, deal)
    if not is_sold_on { households.get_or_insert(buyer, []).push(id) }
  }

  households
}

spec fn is_under(households: Map<Text, List<DealId>>, name: Text, id: DealId) -> Bool {
  households.get(name) is some(purchases) and purchases.has(id)
}

spec fn counts(deals: Deals, id: DealId, purchase: Deal) -> Bool {
  not purchase.is_closed() or every other, sale in deals {
    other == id
      or not is_same_household(sale.seller, purchase.buyer)
      or name_key(sale.address) != name_key(purchase.address)
  }
}

// `purchase` is the one whose keys come first. If none can close, there's no end to the nights.
pub data Gap { purchase: DealId, from: Int, nights: Int? }

pub fn find_gap(forecast: Forecast, purchases: [DealId], delay: Delay? = none) -> Gap? {
  // There are no false alarms, and no night that's still ahead is left out.
  claim every night: Int {
    if covers(result, night) { is_homeless(forecast, purchases, delay, night) }
  }

  claim every night: Int {
    if night >= forecast.today and is_homeless(forecast, purchases, delay, night) {
      covers(result, night)
    }
  }

  claim is_gap(forecast, purchases, delay, result)

  if purchases.any(id => has_moved_in(forecast, id, delay)) { return none }
  from = try purchases.filter_map(id => leaving_day(forecast, id, delay)).max()
  prove every night: Int {
    if is_homeless(forecast, purchases, delay, night) { from <= night }
  } by {
    prove any id in purchases {
      leaving_day(forecast, id, delay) == from and has_left(forecast, id, delay, from)
    }
  }

  keys = purchases.filter_map(id => handover_day(forecast, id, delay)).min()
  if keys is some(day) and day <= from { return none }

  // The deal that was added last has the highest id.
  purchase = purchases.filter(id => handover_day(forecast, id, delay) == keys).max()
    else panic("some purchase comes first")
  Gap { purchase, from, nights: keys.map(day => day - from) }
}

// A gap has just the nights with no home, past or ahead, and goes once the household has moved in.
pub spec fn is_gap(forecast: Forecast, purchases: [DealId], delay: Delay?, found: Gap?) -> Bool {
  if any id in purchases { has_moved_in(forecast, id, delay) } { return found is none }
  (every night: Int {
    covers(found, night) == is_homeless(forecast, purchases, delay, night)
  })
    and if found is some(gap) {
      purchases.has(gap.purchase)
        and covers(gap, gap.from)
        and names_next_home(forecast, purchases, delay, gap)
    }
}

spec fn covers(found: Gap?, night: Int) -> Bool {
  gap = found else return false
  gap.from <= night and if gap.nights is some(count) { night < gap.from + count } else { true }
}

// Every day that the household has to leave on has come, and it has the keys to nothing.
spec fn is_homeless(forecast: Forecast, purchases: [DealId], delay: Delay?, night: Int) -> Bool {
  (any id in purchases { has_left(forecast, id, delay, night) }) and every id in purchases {
    (has_left(forecast, id, delay, night)
        or every later: Int { not has_left(forecast, id, delay, later) })
      and (if handover_day(forecast, id, delay) is some(keys) { night < keys })
  }
}

// The gap ends with the keys to its purchase, and no purchase with the same day was added later.
spec fn names_next_home(forecast: Forecast, purchases: [DealId], delay: Delay?, gap: Gap) -> Bool {
  keys = handover_day(forecast, gap.purchase, delay)
  (if gap.nights is some(count) {
    keys is some(day) and day == gap.from + count
  } else {
    keys is none
  })
    and every id in purchases {
      if handover_day(forecast, id, delay) == keys { id <= gap.purchase }
    }
}

fn has_moved_in(forecast: Forecast, id: DealId, delay: Delay?) -> Bool {
  spec deal = forecast.deal(id)
  claim if delay is none {
    result == (deal.stage == :closed and deal.day + deal.stay_days <= forecast.today)
  }

  forecast.deal(id).is_closed()
    and handover_day(forecast, id, delay) is some(day)
    and day <= forecast.today
}

// The day that a home's seller leaves, and its buyer gets the keys.
fn handover_day(forecast: Forecast, id: DealId, delay: Delay?) -> Int? {
  claim (result is none) == (forecast.closing(id).day is none)
  claim if result is some(day) {
    forecast.closing_day(id, delay) is some(closed) and day - closed == forecast.deal(id).stay_days
  }

  (try forecast.closing_day(id, delay)) + forecast.deal(id).stay_days
}

// The day that a purchase has its buyer leave the last place they have. It's none if nothing makes
// them leave, as when the sale of their home has stalled.
fn leaving_day(forecast: Forecast, id: DealId, delay: Delay?) -> Int? {
  claim every night: Int {
    (result is some(day) and day <= night) == has_left(forecast, id, delay, night)
  }

  var days = List<Int>()
  if forecast.deal(id).housed_until is some(day) { days.push(day) }
  for at, link in forecast.paid {
    invariant every seen in forecast.paid[..at] {
      if seen.purchase == id and seen.is_move {
        handover_day(forecast, seen.sale, delay) is some(day) and days.has(day)
      }
    }

    invariant every day in days {
      forecast.deal(id).housed_until == day or any seen in forecast.paid {
        seen.purchase == id and seen.is_move and handover_day(forecast, seen.sale, delay) == day
      }
    }

    if link.purchase == id and link.is_move {
      days.push(try handover_day(forecast, link.sale, delay))
    }
  }

  days.max()
}

// The purchase names a lease or a home that its buyer lives in, and by this night all are gone.
spec fn has_left(forecast: Forecast, id: DealId, delay: Delay?, night: Int) -> Bool {
  lease = forecast.deal(id).housed_until
  (lease is not none or any link in forecast.paid { link.purchase == id and link.is_move })
    and (if lease is some(end) { end <= night })
    and every link in forecast.paid {
      if link.purchase == id and link.is_move {
        handover_day(forecast, link.sale, delay) is some(day) and day <= night
      }
    }
}
