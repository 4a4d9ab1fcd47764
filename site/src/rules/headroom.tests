import ./deal { Deal }
import ./helpers { board_of, home, lost, march, needing, purchase, today, with_own_buyers }
import ./links { Link }
import ./random_boards { board_of_cents, random_board, wired_board }
import ./what_if { trend }

test "headroom is exact, and looks all the way down the chain" {
  deals = [home(), needing(87_654.33), Deal { ..home(), deadline: today + 14 }]
  forecast = Forecast(board_of(with_own_buyers(deals), [(1, 2), (2, 3)]), today)
  expect measure(forecast, 1) == Headroom { days: 4, cut: 12_345.67, stalls: 2 }

  // Its buyers have moved out already, and its seller has a mortgage to pay off.
  expect measure(forecast, 2) == Headroom { days: 0, cut: 100_000, stalls: 1 }
}

test "a deal that nobody depends on has no limits" {
  forecast = Forecast(board_of([Deal { ..home(), payoff: 0 }], []), today)
  expect measure(forecast, 1) == Headroom { days: none, cut: none, stalls: 0 }
}

test "a home in another chain makes a delay harmless" {
  first = Deal { ..purchase("Ann", "Elm", march(5)), housed_until: march(10) }
  forecast = Forecast(board_of([first, purchase("Ann", "Oak", march(8))], []), today)
  expect measure(forecast, 1) is some(room) and room.days is none
}

// Ann leaves Fir on March 19, and would have the keys to Oak on the 15th. Both wait for Elm. Once
// it has slipped 20 days, she stays at Fir until she has the keys to Yew.
test "a short delay can hurt when a long one doesn't" {
  deals = [
    purchase("Bo", "Elm", march(5)),
    purchase("Cy", "Fir", march(19)),
    Deal { ..purchase("Ann", "Oak", march(5)), stay_days: 10 },
    lost(purchase("Ann", "Ash", march(20))),
    purchase("Ann", "Yew", march(25)),
  ]
  var board = board_of(deals, [(1, 2), (1, 3), (2, 4), (5, 4)])
  board.revise_link(Link { sale: 1, purchase: 3, is_move: false })
  board.revise_link(Link { sale: 5, purchase: 4, is_move: false })
  expect measure(Forecast(board, today), 1)?.days == 4
}

test "a delay is tried up to the last day of a year" {
  (spare, expected): (Int, Int?) = each((364, some(364)), (365, none))
  deal = Deal { ..home(), housed_until: home().day + spare }
  expect measure(Forecast(board_of([deal], []), today), 1) is some(room) and room.days == expected
}

// A random board's dates are all within a month, so after 40 days a longer delay hurts nobody new.
test "a deal can slip until just before the first what-if that hurts anyone on the board" (
  seed: u32,
) {
  for round in 0..5 {
    plan = Forecast(random_board(u64(seed) * 5 + u64(round)), today)
    for id, closing in plan.closings {
      (some(room), some(day)) = (measure(plan, id), closing.day) else continue
      first_harmful = (List.filled_by(40, i => i + 1) + [365]).first_where(
        delay => is_shown_to_hurt(plan, id, Supposition { day: day + delay })
      )

      expect room.days == first_harmful.map(delay => delay - 1)
    }
  }
}

// A wire takes more nights over a weekend or a holiday, so here any day of the year may be the
// first to hurt.
test "with wires too, a deal can slip until just before the first what-if that hurts" (seed: u32) {
  (board, now) = wired_board(u64(seed))
  plan = Forecast(board, now)
  for id, closing in plan.closings {
    (some(room), some(day)) = (measure(plan, id), closing.day) else continue
    first_harmful = List
      .filled_by(365, i => i + 1)
      .first_where(delay => is_shown_to_hurt(plan, id, Supposition { day: day + delay }))
    expect room.days == first_harmful.map(delay => delay - 1)
  }
}

fn outlook_after(plan: Forecast, id: DealId, supposition: Supposition) -> Forecast {
  try_out(plan, Map.of([id], only => (only, supposition)))
}

// Whether the page would mark any line on the list as new or worse.
fn is_shown_to_hurt(plan: Forecast, id: DealId, supposition: Supposition) -> Bool {
  before = troubles.find_all(plan)
  troubles.find_all(outlook_after(plan, id, supposition))
    .any(trouble => trend(trouble, before).hurts())
}

test "a deal can lose just the sums whose what-ifs hurt nobody on the board" (seed: u32) {
  for round in 0..10 {
    plan = Forecast(board_of_cents(u64(seed) * 10 + u64(round)), today)
    for id, deal in plan.board.deals {
      room = measure(plan, id) else continue
      for cents in 0..=deal.price.units {
        cut = Usd.units(cents)
        expect is_shown_to_hurt(plan, id, Supposition { cut })
          == (room.cut is some(safe) and cut > safe)
      }
    }
  }
}

// Deal 3 makes up what it loses from deal 2, which then has less for deal 4.
test "a cut can hurt a buyer who doesn't wait for the deal" {
  deals = [home(), home(), needing(100_000), needing(99_999.75)]
  forecast = Forecast(board_of(deals, [(1, 3), (2, 3), (2, 4)]), today)
  expect measure(forecast, 1)?.cut == 0.25
}

test "a collapse stalls as many deals as it's said to" (seed: u32) {
  for round in 0..5 {
    plan = Forecast(board_of_cents(u64(seed) * 5 + u64(round)), today)
    for id, _ in plan.board.deals {
      room = measure(plan, id) else continue
      outlook = outlook_after(plan, id, Supposition { collapses: true })
      expect room.stalls == plan.closings.count(
        (other, closing) => other != id and closing.day != outlook.closing(other).day
      )
    }
  }
}
