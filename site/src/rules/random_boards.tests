// Small boards that are drawn from a seed, for tests that compare the code with a model.
import random
import ./board { Board }
import ./deal { Day, Deal, DealId, Usd }
import ./helpers { home, today, wired, with_sellers }
import ./links { Link }

pub const households: List<Text> = ["ann", "bo", "cy"]
const addresses: List<Text> = ["elm", "oak", "fir"]

// A few households buy and sell the same few homes. The sellers are named last, so the board may
// have a sale twice, whether it's open or closed.
pub fn random_board(seed: u64) -> Board {
  var dice = random.new(seed), board = Board(), sellers = List<Text>()
  size = 2 + dice.below(5)
  for i in 0..size {
    [address, seller, buyer] = [addresses, households, households].map(names => {
      name = names[dice.below(names.size)]
      if dice.below(3) == 0 { name.upper_ascii() } else { name }
    }) else panic("there are three names")

    sellers.push(seller)
    _ = board.add(Deal {
      ..home(address: address),
      seller: "Seller {i}",
      buyer,
      has_collapsed: dice.below(7) == 0,
      day: today - 2 + dice.below(16),
      deadline: if dice.below(10) == 0 { today + dice.below(25) } else { none },
      stay_days: if dice.below(2) == 0 { dice.below(8) } else { 0 },
      housed_until: if dice.below(3) == 0 { today - 4 + dice.below(20) } else { none },
    })
  }

  for _ in 0..dice.below(size + 2) {
    (sale, purchase) = (DealId(1 + dice.below(size)), DealId(1 + dice.below(size)))
    board.link(sale, purchase) catch _ { continue }
    board.revise_link(Link { sale, purchase, is_move: dice.below(3) > 0 })
  }

  for _ in 0..dice.below(3) {
    board.close(DealId(1 + dice.below(size)), today - dice.below(4), today) catch _ { continue }
  }

  with_sellers(board, sellers)
}

// The sums are a few cents, so that every cut can be tried and buyers often compete for a sale.
pub fn board_of_cents(seed: u64) -> Board {
  var dice = random.new(~seed), board = random_board(seed)
  for id, deal in copy board.deals {
    if deal.is_closed() { continue }
    board.revise(id, Deal {
      ..deal,
      price: Usd.units(dice.below(20)),
      payoff: Usd.units(dice.below(4)),
      cash_needed: Usd.units(dice.below(14)),
      own_cash: Usd.units(dice.below(3)),
    })
  }

  for link in copy board.links {
    if dice.below(4) > 0 or board.deal(link.purchase).is_closed() { continue }
    board.revise_link(Link { ..link, limit: Usd.units(dice.below(8)) })
  }

  for _ in 0..dice.below(4) {
    board.close(DealId(1 + dice.below(board.deals.size)), today, today) catch _ { continue }
  }

  board
}

// Each is a few days before a holiday: Memorial Day, July 4, Thanksgiving and New Year's Day.
const starts: List<Int> = [today + 82, today + 118, today + 262, today + 666]

// A board with wires around a holiday, and the day that it takes as today.
pub fn wired_board(seed: u64) -> (Board, Day) {
  var dice = random.new(seed)
  (size, now): (Int, Day) = (2 + dice.below(5), starts[dice.below(4)] + dice.below(10))
  deals = List.filled_by(size, _ => Deal {
    ..home(),
    buyer: "Buyer {dice.below(4)}",
    has_collapsed: dice.below(15) == 0,
    day: now - 4 + dice.below(12),
    deadline: if dice.below(5) == 0 { now + dice.below(40) } else { none },
    stay_days: if dice.below(2) == 0 { dice.below(6) } else { 0 },
  })

  var board = wired(deals, [])
  for _ in 0..dice.below(2 * size) {
    (sale, purchase) = (DealId(1 + dice.below(size)), DealId(1 + dice.below(size)))
    board.link(sale, purchase) catch _ { continue }
    wire_days = dice.below(if dice.below(4) == 0 { 11 } else { 3 })
    board.revise_link(Link { sale, purchase, wire_days, is_move: dice.below(3) > 0 })
  }

  // A closing may be ahead of today, as it is when it was recorded by a wrong clock.
  for _ in 0..dice.below(5) {
    board.close(DealId(1 + dice.below(size)), now - 6 + dice.below(10), now + 3) catch _ {
      continue
    }
  }

  (board, now)
}
