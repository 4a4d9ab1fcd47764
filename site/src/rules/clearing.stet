// Picks the deals that "Clear finished chains" takes off the board.
import ./deal { DealId }
import ./forecast { Forecast }

pub fn closed_chains(forecast: Forecast) -> List<List<DealId>> {
  forecast.chains().filter(ids => ids.all(id => forecast.deal(id).is_closed()))
}

pub fn finished_deals(forecast: Forecast) -> List<DealId> {
  closed_chains(forecast).flat_map(ids => ids)
}
