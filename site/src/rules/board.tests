import ./helpers { board_of, home, lost, needing, today, wired, with_sellers }

test "a link needs two different deals, and is only made once" {
  var board = board_of([home(), home()], [(1, 2)])
  expect board.link(1, 2) fails Refusal.already_linked
  expect board.link(1, 1) fails Refusal.linked_to_itself
  expect board.link(9, 1) fails Refusal.missing
  board.link(2, 1)
  board.unlink(1, 2)
  expect board.links == [Link { sale: 2, purchase: 1 }]
}

test "a link that's revised keeps its place" {
  var board = board_of([home(), home(), home()], [(1, 2), (1, 3)])
  board.revise_link(Link { sale: 1, purchase: 2, limit: 5, amount: 5 })
  expect board.links == [Link { sale: 1, purchase: 2, limit: 5 }, Link { sale: 1, purchase: 3 }]
}

test "a removed deal takes its links with it, and its id isn't used again" {
  var board = board_of([home(), home(), home()], [(1, 2), (2, 3)])
  board.remove([3])
  expect board.links == [Link { sale: 1, purchase: 2 }]
  expect board.add(home()) == 4
}

test "an edit can't close a deal" {
  var board = board_of([home()], [])
  expect board.revise(1, Deal { ..home(), stage: :closed, day: today }) fails Refusal.needs_closing
}

test "a file that breaks a rule isn't read" {
  board = board_of([home(), Deal { ..needing(0), stage: :inspected }], [(1, 2)])
  saved = json.encode(board)
  expect json.try_decode<Board>(saved) == board
  expect json.try_decode<Board>(saved.replace("inspected", "closed")) is none
  expect json.try_decode<Board>(saved.replace(`"sale":1`, `"sale":7`)) is none
}

test "a file isn't read if a closed purchase drew a cent more than its link's limit" {
  var board = board_of([home(), needing(60_000)], [(1, 2)])
  board.revise_link(Link { sale: 1, purchase: 2, limit: 77_777.77 })
  board.close(1, today, today)
  board.close(2, today, today)
  saved = json.encode(board)
  expect json.try_decode<Board>(saved.replace("77777.77", "60000.00")) is not none
  expect json.try_decode<Board>(saved.replace("77777.77", "59999.99")) is none
}

test "a file isn't read if a closed sale's seller owes a cent more than the price" {
  var board = board_of([Deal { ..home(), payoff: 77_777.77 }], [])
  expect json.try_decode<Board>(json.encode(board).replace("77777.77", "300000.01")) is not none
  board.close(1, today, today)
  saved = json.encode(board)
  expect json.try_decode<Board>(saved.replace("77777.77", "300000.00")) is not none
  expect json.try_decode<Board>(saved.replace("77777.77", "300000.01")) is none
}

test "a purchase can't close until its sale has, nor on an earlier day" {
  var board = board_of([home(), needing(60_000)], [(1, 2)])
  expect board.close(2, today, today) fails Refusal.sale_still_open(1)
  board.close(1, today, today)
  expect board.close(2, today - 1, today) fails Refusal.before_sale(1)
  board.close(2, today, today)
  expect board.links == [Link { sale: 1, purchase: 2, amount: 60_000 }]
  expect board.close(2, today, today) fails Refusal.already_closed(2)
}

test "a refusal names the last proceeds to arrive, or in a tie the first that were linked" {
  var board = wired([home(), home(), home(), home()], [(1, 4, 1), (3, 4, 3), (2, 4, 2)])
  board.close(1, today, today)
  board.close(3, today, today)
  expect board.close(4, today, today) fails Refusal.sale_still_open(2)
  board.close(2, today + 1, today + 9)
  expect board.close(4, today, today + 9) fails Refusal.before_sale(2)
  expect board.close(4, today + 2, today + 9) fails Refusal.not_arrived(3, today + 3)
  board.revise_link(Link { sale: 1, purchase: 4, wire_days: 4 })
  expect board.close(4, today + 2, today + 9) fails Refusal.not_arrived(1, today + 4)
  board.close(4, today + 4, today + 9)
  expect board.revise_link(Link { sale: 1, purchase: 4 }) fails Refusal.already_closed(4)
}

test "a circle waits for a wire into any of it, and not for its own" {
  var board = wired([home(), home(), home()], [(1, 2, 1), (2, 3, 10), (3, 2, 10)])
  board.close(1, today - 3, today)
  expect board.close(3, today - 1, today) fails Refusal.not_arrived(1, today)
  board.close(3, today, today)
  expect json.try_decode<Board>(json.encode(board)) == board
}

test "a file isn't read if a purchase closed before its wire arrived, or a wire takes 11 days" {
  var board = wired([home(), home(), home()], [(1, 2, 1), (2, 3, 10)])
  board.close(1, today - 3, today)
  board.close(2, today, today)
  saved = json.encode(board)
  expect json.try_decode<Board>(saved) == board
  expect json.try_decode<Board>(saved.replace(`"wire_days":1,`, `"wire_days":2,`)) is none
  expect json.try_decode<Board>(saved.replace(`"wire_days":10,`, `"wire_days":11,`)) is none
}

test "a closing can't be recorded for a day after today" {
  var board = board_of([home()], [])
  expect board.close(1, today + 1, today) fails Refusal.after_today
  expect board.close(1, today, today) succeeds
}

test "nobody closes a cent short" {
  underwater = Deal { ..home(), payoff: 300_000.01 }
  var board = board_of([home(), needing(100_000.01), underwater], [(1, 2)])
  board.close(1, today, today)
  expect board.close(2, today, today) fails Refusal.buyer_short(2, 0.01)
  expect board.close(3, today, today) fails Refusal.seller_short(3, 0.01)
}

test "proceeds that were spent stay spent" {
  var board = board_of([home(), needing(40_000), needing(60_000)], [(1, 2), (1, 3)])
  board.close(1, today, today)
  board.close(3, today, today)
  board.revise(2, needing(45_000))
  expect board.close(2, today, today) fails Refusal.buyer_short(2, 5_000)
  expect board.unlink(1, 3) fails Refusal.already_closed(3)
  expect board.remove([3]) fails Refusal.proceeds_spent(3)
  expect board.reopen(1) fails Refusal.proceeds_spent(3)
  board.reopen(3)
  board.close(2, today, today)
  expect board.close(3, today, today) fails Refusal.buyer_short(3, 5_000)
}

test "a circle closes together or not at all, and reopens together" {
  slow = Deal { ..needing(3), stage: :inspected }
  var board = board_of([needing(1), needing(2), slow, home()], [(1, 2), (2, 3), (3, 1), (3, 4)])
  expect board.close(1, today, today) fails Refusal.not_financed(3)
  board.revise(3, needing(3))
  board.close(1, today, today)
  expect board.deals.values().map(deal => deal.is_closed()) == [true, true, true, false]
  board.reopen(2)
  expect board.deals.all((_, deal) => deal.stage == :financed)
  expect board.links.all(link => link.amount == 0)
}

test "a closed deal that was saved without its agreed day reopens on the day that it closed" {
  var board = board_of([home()], [])
  board.close(1, today, today)
  var older = json.decode<Board>(json.encode(board).replace(`"agreed_day":20888,`, ""))
  older.reopen(1)
  expect older.deal(1) == Deal { ..home(), seller: "Seller 1", day: today }
}

test "a deal that fell through can't close" {
  var board = board_of([Deal { ..home(), has_collapsed: true }], [])
  expect board.close(1, today, today) fails Refusal.collapsed(1)
}

test "each repeated sale is found once, by its first entry that hasn't fallen through" {
  deals = [lost(home()), home(), home(), home(), home(), home(), home(address: "2 Oak Rd"), home()]
  board = with_sellers(board_of(deals, []), ["Éva", "ÉVA", "Bo", "bo", "éva", "Éva", "Bo", "Eva"])
  expect board.repeated_sales().values().sorted() == [2, 3]
  expect board.check_closing(6, today, today) fails Refusal.repeated(2)
  expect board.check_closing(each(7, 8), today, today) succeeds
}

test "a repeated sale can be edited, but not into another sale that's on the board" {
  var board = with_sellers(board_of([home(), home(), home()], []), ["Ann", "Ann", "Bo"])
  expect board.revise(2, Deal { ..home(), seller: "ANN", buyer: "Eve" }) succeeds
  expect board.revise(2, Deal { ..home(), seller: "Bo" }) fails Refusal.already_entered(3)
  expect board.revise(2, lost(Deal { ..home(), seller: "Bo" })) succeeds
}

test "a circle can't close while a repeated sale is in it, or funds any of it" {
  board = board_of([home(), home(), home(), home()], [(1, 2), (2, 1), (3, 2)])
  expect with_sellers(board, ["Ann", "Bo", "Cy", "Bo"])
    .check_closing(1, today, today) fails Refusal.repeated(2)
  expect with_sellers(board, ["Ann", "Bo", "Cy", "Cy"])
    .check_closing(1, today, today) fails Refusal.repeated(3)
}

test "only a closing can be corrected, and not to a day after today" {
  var board = board_of([home()], [])
  expect board.correct(1, today, 5, today) fails Refusal.not_closed(1)
  expect board.correct(9, today, 5, today) fails Refusal.missing
  board.close(1, today, today)
  expect board.correct(1, today + 1, 5, today) fails Refusal.after_today
}

test "a corrected day stays between the wire that came in and the wire that went out" {
  var board = wired([home(), home(), home()], [(1, 2, 1), (2, 3, 2)])

  // They close on Monday, Tuesday and the next Monday.
  board.close(1, today - 7, today)
  board.close(2, today - 6, today)
  board.close(3, today, today)
  expect board.correct(2, today - 8, 0, today) fails Refusal.before_sale(1)
  expect board.correct(2, today - 7, 0, today) fails Refusal.not_arrived(1, today - 6)
  expect board.correct(2, today - 3, 0, today) fails Refusal.arrives_after(3, today + 1)
  expect board.correct(1, today - 5, 0, today) fails Refusal.after_purchase(2)
  board.correct(2, today - 4, 0, today)
  expect board.deals.values().map(deal => deal.day - today) == [-7, -4, 0]
}

test "a corrected payoff leaves every cent that was spent, but not what's only counted on" {
  deals = [home(), needing(30_000), needing(20_000.01), needing(40_000)]
  var board = board_of(deals, [(1, 2), (1, 3), (1, 4)])
  for id in 1..=3 { board.close(DealId(id), today, today) }
  expect board.correct(1, today, 250_000, today) fails Refusal.payoff_over(1, 249_999.99)
  board.correct(1, today, 249_999.99, today)
  expect board.close(4, today, today) fails Refusal.buyer_short(4, 40_000)
  expect board.correct(2, today, 300_000.01, today) fails Refusal.seller_short(2, 0.01)
  expect board.correct(2, today, 300_000, today) succeeds
}

test "a circle's day is corrected together, and waits for the wires into and out of any of it" {
  deals = [home(), home(), home(), home()]
  var board = wired(deals, [(1, 2, 1), (2, 3, 10), (3, 2, 10), (2, 4, 1)])
  board.close(1, today - 7, today)
  board.close(2, today - 5, today)
  board.close(4, today - 3, today)
  expect board.correct(3, today - 7, 5, today) fails Refusal.not_arrived(1, today - 6)
  expect board.correct(3, today - 3, 5, today) fails Refusal.arrives_after(4, today)
  board.correct(3, today - 4, 5, today)
  expect board.deals.values().map(deal => deal.day - today) == [-7, -4, -4, -3]
  expect board.deals.values().map(deal => deal.payoff) == [200_000, 200_000, 5, 200_000]
}

test "a closed deal that was saved without its agreed day reopens on its corrected day" {
  var board = board_of([home()], [])
  board.close(1, today, today)
  var older = json.decode<Board>(json.encode(board).replace(`"agreed_day":20888,`, ""))
  older.correct(1, today - 3, 200_000, today)
  older.reopen(1)
  expect older.deal(1) == Deal { ..home(), seller: "Seller 1", day: today - 3 }
}

test "a closing can be corrected while its sale is on the board twice" {
  var once = board_of([home(), home()], [])
  once.close(1, today, today)
  var board = with_sellers(once, ["Ann", "Ann"])
  expect board.correct(1, today - 1, 5, today) succeeds
}
