import json { Json }
import ./board { Board }
import ./deal { Amount, Day, Deal, DealId, Deals }
import ./links { Link }

// This is Monday, March 1, 2027, which is also the day that a page test begins.
pub const today: Day = 20_878

// A financed deal that closes in ten days. Its seller clears $100,000, and its buyer needs nothing.
pub fn home(address: Str = "1 Elm St") -> Deal {
  Deal {
    address,
    seller: "Seller",
    buyer: "Buyer",
    stage: :financed,
    day: today + 10,
    price: 300_000,
    payoff: 200_000,
  }
}

// The same, but its buyer needs this much from a sale.
pub fn needing(cash_needed: Amount) -> Deal { Deal { ..home(), cash_needed } }

// The deals get the ids 1, 2, 3 and so on. Each pair is a sale and the purchase that it funds. A
// deal whose seller wasn't named gets one of its own, so that it's a different sale from the rest.
pub fn board_of(deals: [Deal], pairs: [(Int, Int)]) -> Board {
  var board = Board()
  for i, deal in deals {
    _ = board.add(
      if deal.seller == home().seller { Deal { ..deal, seller: "Seller {i + 1}" } } else { deal }
    )
  }

  for (sale, purchase) in pairs { board.link(DealId(sale), DealId(purchase)) }
  board
}

// The same, but each link has its days to wire as well.
pub fn wired(deals: [Deal], wires: [(Int, Int, Int)]) -> Board {
  var board = board_of(deals, wires.map(((sale, purchase, _)) => (sale, purchase)))
  for (sale, purchase, wire_days) in wires {
    board.revise_link(Link { sale: DealId(sale), purchase: DealId(purchase), wire_days })
  }

  board
}

data Saved { deals: Deals, links: List<Link>, next_id: DealId }

Saved is Json

// Changes the sellers in the board's file, and reads it back. Unlike an edit, that can give a board
// with one sale on it twice, as an older page could have saved.
pub fn with_sellers(board: Board, sellers: [Text]) -> Board {
  var file = json.decode<Saved>(json.encode(board))
  for i, id in board.deals.keys() {
    file.deals[id] = Deal { ..board.deal(id), seller: sellers[i] }
  }

  json.decode<Board>(json.encode(file))
}

// The board that's read from a file with these deals in it, or none if that breaks a rule.
pub fn with_deals(board: Board, deals: Deals) -> Board? {
  json.try_decode<Board>(json.encode(Saved { ..json.decode<Saved>(json.encode(board)), deals }))
}

// Gives each deal a buyer of its own, so that no home is somewhere for another's buyer to stay.
pub fn with_own_buyers(deals: [Deal]) -> List<Deal> {
  List.filled_by(deals.size, i => Deal { ..deals[i], buyer: "Buyer {i + 1}" })
}

pub fn due_in(days: Int) -> Deal { Deal { ..home(), day: today + days } }

pub fn purchase(buyer: Str, address: Str, day: Day) -> Deal {
  Deal { ..home(address: address), buyer, day }
}

pub fn lost(deal: Deal) -> Deal { Deal { ..deal, has_collapsed: true } }

pub fn february(day: Int) -> Day { march(day - 28) }
pub fn march(day: Int) -> Day { today + day - 1 }
pub fn april(day: Int) -> Day { march(31 + day) }

// Ann Lee's sale, which leaves her $120,000.
pub fn elm(day: Day = march(5)) -> Deal {
  Deal {
    address: "1 Elm Street",
    seller: "Ann Lee",
    buyer: "Bob Ray",
    stage: :financed,
    day,
    price: 400_000,
    payoff: 280_000,
  }
}

// Her purchase, for which she has no cash of her own.
pub fn oak(day: Day = march(5), cash_needed: Amount = 100_000) -> Deal {
  Deal {
    address: "2 Oak Road",
    seller: "Cy Fox",
    buyer: "Ann Lee",
    stage: :financed,
    day,
    price: 500_000,
    cash_needed,
  }
}

// Elm is deal 1, and is linked to Oak, which is deal 2.
pub fn anns_move(day: Day = march(5)) -> Board {
  board_of([elm(day: day), oak(day: day)], [(1, 2)])
}

// The same, but she needs $200,000, and so is $80,000 short.
pub fn anns_short_move(day: Day = march(5)) -> Board {
  board_of([elm(day: day), oak(day: day, cash_needed: 200_000)], [(1, 2)])
}
