// Works out when each household has nowhere to stay, from all of its purchases together.
import unicode { name_key }
import ./deal { DealId, Deals }
import ./forecast { Delay, Forecast }

// The purchases that count, under the key of each buyer's name.
pub fn purchases_by_household(deals: Deals) -> Map<Text, List<DealId>> {
  sales = deals.map((id, deal) => (id, name_key(deal.seller), name_key(deal.address)))
  var households = Map<Text, List<DealId>>()
  for id, deal in deals {
    (buyer, address) = (name_key(deal.buyer), name_key(deal.address))
    is_sold_on = deal.is_closed()
      and sales.any(((other, seller, sold)) => other != id and seller == buyer and sold == address)
    if not is_sold_on { households.get_or_insert(buyer, []).push(id) }
  }

  households
}

// `purchase` is the one whose keys come first. If none can close, there's no end to the nights.
pub data Gap { purchase: DealId, from: Int, nights: Int? }

pub fn find_gap(forecast: Forecast, purchases: [DealId], delay: Delay? = none) -> Gap? {
  if purchases.any(id => has_moved_in(forecast, id)) { return none }
  from = try purchases.filter_map(id => leaving_day(forecast, id, delay)).max()
  keys = purchases.filter_map(id => handover_day(forecast, id, delay)).min()
  if keys is some(day) and day <= from { return none }

  // The deal that was added last has the highest id.
  purchase = purchases.filter(id => handover_day(forecast, id, delay) == keys).max()
    else panic("some purchase comes first")
  Gap { purchase, from, nights: keys.map(day => day - from) }
}

fn has_moved_in(forecast: Forecast, id: DealId) -> Bool {
  deal = forecast.deal(id)
  deal.is_closed() and deal.day + deal.stay_days <= forecast.today
}

// The day that a home's seller leaves, and its buyer gets the keys.
fn handover_day(forecast: Forecast, id: DealId, delay: Delay?) -> Int? {
  (try forecast.closing_day(id, delay)) + forecast.deal(id).stay_days
}

// The day that a purchase has its buyer leave the last place they have. It's none if nothing makes
// them leave, as when the sale of their home has stalled.
fn leaving_day(forecast: Forecast, id: DealId, delay: Delay?) -> Int? {
  var days = List<Int>()
  if forecast.deal(id).housed_until is some(day) { days.push(day) }
  for link in forecast.paid {
    if link.purchase == id and link.is_move {
      days.push(try handover_day(forecast, link.sale, delay))
    }
  }

  days.max()
}
