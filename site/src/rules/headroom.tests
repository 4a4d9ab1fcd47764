import ./deal { Deal }
import ./helpers { board_of, home, needing, today, with_own_buyers }

test "headroom is exact, and looks all the way down the chain" {
  deals = [home(), needing(87_654.33), Deal { ..home(), deadline: today + 14 }]
  forecast = Forecast(board_of(with_own_buyers(deals), [(1, 2), (2, 3)]), today)
  expect measure(forecast, 1) == Headroom { days: 4, cut: 12_345.67, stalls: 2 }

  // Its buyers have moved out already, and its seller has a mortgage to pay off.
  expect measure(forecast, 2) == Headroom { days: 0, cut: 100_000, stalls: 1 }
}

test "a deal that nobody depends on has no limits" {
  forecast = Forecast(board_of([Deal { ..home(), payoff: 0 }], []), today)
  expect measure(forecast, 1) == Headroom { days: none, cut: none, stalls: 0 }
}
