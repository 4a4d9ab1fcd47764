import random
import ./board { Board }
import ./helpers { today, with_sellers }
import ./random_boards { random_board }
import ./troubles

// Most of its deals have closed, unless they wait for one that hasn't.
fn mostly_closed(seed: u64) -> Board {
  drawn = random_board(seed)
  var dice = random.new(~seed)
  var board = with_sellers(drawn, drawn.deals.keys().map(id => "Seller {id}"))
  for id in Forecast(board, today).closings.keys() {
    if dice.below(5) > 0 {
      board.close(id, today, today) catch _ { continue }
    }
  }

  with_sellers(board, drawn.deals.values().map(deal => deal.seller))
}

test "clearing takes only closed deals, and changes nothing on the list at risk" (seed: u32) {
  for round in 0..100 {
    plan = Forecast(mostly_closed(u64(seed) * 100 + u64(round)), today)
    (finished, before) = (finished_deals(plan), troubles.find_all(plan))
    expect finished.all(id => plan.deal(id).is_closed())
    var cleared = copy plan.board
    cleared.remove(finished)
    expect troubles.find_all(Forecast(cleared, today)) == before
    if before.is_empty() and plan.board.deals.all((_, deal) => deal.is_closed()) {
      expect cleared.deals.is_empty()
    }
  }
}
