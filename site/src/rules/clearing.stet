// Picks the deals that "Clear finished chains" takes off the board.
import ./deal { Deal, DealId }
import ./forecast { Forecast }
import ./spelling { name_key }
import ./troubles { find_all }

pub fn closed_chains(forecast: Forecast) -> List<List<DealId>> {
  forecast.chains().filter(ids => ids.all(id => forecast.deal(id).is_closed()))
}

// Where a household sleeps is worked out from all of its deals. So a closed chain stays while
// anyone in it has nowhere to stay, or is the buyer in a deal that's staying.
pub fn finished_deals(forecast: Forecast) -> List<DealId> {
  troubled = Set.of(find_all(forecast).map(trouble => trouble.deal))
  var going = closed_chains(forecast).filter(ids => not ids.any(id => troubled.has(id)))
  loop {
    finished = going.flat_map(ids => ids)
    staying = forecast.board.deals.keys().filter(id => not finished.has(id))
    buyers = Set.of(staying.map(id => name_key(forecast.deal(id).buyer)))
    count = going.size
    going.retain(ids => not ids.any(id => involves(forecast.deal(id), buyers)))
    if going.size == count { return finished }
  }
}

fn involves(deal: Deal, households: Set<Text>) -> Bool {
  households.has(name_key(deal.buyer)) or households.has(name_key(deal.seller))
}
