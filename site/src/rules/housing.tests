import ./board { Board }
import ./deal { Deal }
import ./helpers { board_of, lost, march, purchase, today }

fn anns_gap(board: Board) -> Gap? {
  find_gap(Forecast(board, today), try purchases_by_household(board.deals).get("ann"))
}

// Her lease ends on March 10.
fn anns(address: Str, day: Int) -> Deal {
  Deal { ..purchase("Ann", address, march(day)), housed_until: march(10) }
}

fn sold_by_ann(address: Str) -> Deal { Deal { ..purchase("Bo", address, march(5)), seller: "Ann" } }

test "keys on the same day go to the purchase added last, whichever closes first" {
  deals = [anns("Elm", 15), Deal { ..anns("Oak", 12), stay_days: 3 }]
  for order in [deals, [deals[1], deals[0]]] {
    expect anns_gap(board_of(order, [])) == Gap { purchase: 2, from: march(10), nights: 5 }
  }
}

test "a purchase that's been sold on gives neither keys nor a day to leave" {
  old_home = Deal { ..anns("Elm", 1), housed_until: march(30) }
  var board = board_of([old_home, sold_by_ann("ELM"), anns("Oak", 12)], [])
  board.close(1, today, today)
  expect anns_gap(board) == Gap { purchase: 3, from: march(10), nights: 2 }
}

test "a purchase isn't its own sale" {
  var board = board_of([Deal { ..anns("Elm", 1), seller: "Ann" }, anns("Oak", 12)], [])
  board.close(1, today, today)
  expect anns_gap(board) is none
}

test "keys in hand end a gap, even if a purchase added later is due today too" {
  overdue = Deal { ..anns("Oak", 1), housed_until: today - 3 }
  var board = board_of([overdue, overdue], [])
  expect anns_gap(board) == Gap { purchase: 2, from: today - 3, nights: 3 }
  board.close(1, today, today)
  expect anns_gap(board) is none
}

test "a stalled sale takes away only its own purchase's day to leave" {
  var board = board_of([lost(sold_by_ann("Fir")), anns("Elm", 12)], [(1, 2)])
  expect anns_gap(board) is none
  _ = board.add(anns("Oak", 15))
  expect anns_gap(board) == Gap { purchase: 3, from: march(10), nights: 5 }
}
