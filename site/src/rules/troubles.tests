import ./deal { Deal }
import ./helpers { board_of, due_in, home, lost, needing, today, with_own_buyers }
import ./links { Link }

fn harms(deals: [Deal], pairs: [(Int, Int)] = []) -> List<Harm> {
  find_all(Forecast(board_of(with_own_buyers(deals), pairs), today)).map(trouble => trouble.harm)
}

test "a seller who owes more than the price is short, and so is their purchase" {
  board = board_of([Deal { ..home(), price: 199_999.99 }, needing(25.50)], [(1, 2)])
  expect find_all(Forecast(board, today)) == [
    Trouble { deal: 1, household: "Seller 1", harm: :underwater(0.01) },
    Trouble { deal: 2, household: "Buyer", harm: :short(25.50) },
  ]
}

test "closing on the deadline is in time" {
  expect harms([Deal { ..due_in(7), deadline: today + 7 }]) == []
  expect harms([Deal { ..due_in(8), deadline: today + 7 }]) == [:late(1)]
}

test "a seller's stay shortens their own gap, and lengthens their buyer's" {
  expect harms([due_in(2), due_in(2)], [(1, 2)]) == []
  expect harms([due_in(2), due_in(9)], [(1, 2)]) == [:unhoused(today + 2, 7)]
  expect harms([Deal { ..due_in(2), stay_days: 3 }, due_in(9)], [(1, 2)])
    == [:unhoused(today + 5, 4)]
  expect harms([due_in(2), Deal { ..due_in(9), stay_days: 3 }], [(1, 2)])
    == [:unhoused(today + 2, 10)]
}

test "a buyer stays in whichever place they keep the longest" {
  buyer = Deal { ..due_in(9), housed_until: today + 6 }
  expect harms([buyer]) == [:unhoused(today + 6, 3)]
  expect harms([due_in(2), buyer], [(1, 2)]) == [:unhoused(today + 6, 3)]
  expect harms([due_in(2), due_in(8), buyer], [(1, 3), (2, 3)]) == [:unhoused(today + 8, 1)]
}

test "selling a home that they don't live in puts nobody out" {
  var board = board_of([due_in(2), due_in(9)], [(1, 2)])
  board.revise_link(Link { sale: 1, purchase: 2, is_move: false })
  expect find_all(Forecast(board, today)) == []
}

test "a collapse leaves its buyer with no home, and its seller at home with no money" {
  last = Deal { ..needing(500), deadline: today + 90, housed_until: today + 1 }
  expect harms([due_in(2), lost(needing(9)), last], [(1, 2), (2, 3)])
    == [:unhoused(today + 2, none), :short(500), :late(none)]
}

fn after_second_try(buyer: Str) -> List<Harm> {
  deals = [Deal { ..home(), buyer: "Newcomer" }, lost(home()), Deal { ..home(), buyer }]
  find_all(Forecast(board_of(deals, [(1, 2), (1, 3)]), today)).map(trouble => trouble.harm)
}

test "a buyer who has found another home is housed, but a former partner's home doesn't count" {
  expect after_second_try("Buyer") == []
  expect after_second_try("Ex") == [:unhoused(today + 10, none)]
}

test "a gap that's over isn't reported" {
  var board = board_of(with_own_buyers([home(), Deal { ..home(), stay_days: 2 }]), [(1, 2)])
  board.close(1, today - 5, today)
  board.close(2, today - 1, today)
  expect find_all(Forecast(board, today)).size == 1
  expect find_all(Forecast(board, today + 1)) == []
}

test "a household's troubles go together, however its name is typed, and the totals count each" {
  deals = [
    Deal { ..home(), seller: "Éva", payoff: 300_000.01 },
    Deal { ..needing(0.20), buyer: "Eva", deadline: today, housed_until: today },
    Deal { ..needing(3), buyer: " ÉVA", deadline: today },
    Deal { ..home(), buyer: "éva", deadline: today, housed_until: today },
  ]
  found = find_all(Forecast(board_of(deals, []), today))
  expect by_household(found).map(it => "{it.name} {it.troubles.size}") == ["Éva 5", "Eva 3"]
  expect total_shortfall(found) == 3.21 and count_late(found) == 3 and count_unhoused(found) == 2
}
