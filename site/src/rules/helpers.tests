import json { Json }
import ./board { Board }
import ./deal { Amount, Day, Deal, DealId, Deals }
import ./links { Link }

// This is Monday, March 1, 2027, which is also the day that a page test begins.
pub const today: Day = 20_878

// A financed deal that closes in ten days. Its seller clears $100,000, and its buyer needs nothing.
pub fn home(address: Str = "1 Elm St") -> Deal {
  Deal {
    address,
    seller: "Seller",
    buyer: "Buyer",
    stage: :financed,
    day: today + 10,
    price: 300_000,
    payoff: 200_000,
  }
}

// The same, but its buyer needs this much from a sale.
pub fn needing(cash_needed: Amount) -> Deal { Deal { ..home(), cash_needed } }

// The deals get the ids 1, 2, 3 and so on. Each pair is a sale and the purchase that it funds. A
// deal whose seller wasn't named gets one of its own, so that it's a different sale from the rest.
pub fn board_of(deals: [Deal], pairs: [(Int, Int)]) -> Board {
  var board = Board()
  for i, deal in deals {
    _ = board.add(
      if deal.seller == home().seller { Deal { ..deal, seller: "Seller {i + 1}" } } else { deal }
    )
  }

  for (sale, purchase) in pairs { board.link(DealId(sale), DealId(purchase)) }
  board
}

// The same, but each link has its days to wire as well.
pub fn wired(deals: [Deal], wires: [(Int, Int, Int)]) -> Board {
  var board = board_of(deals, wires.map(((sale, purchase, _)) => (sale, purchase)))
  for (sale, purchase, wire_days) in wires {
    board.revise_link(Link { sale: DealId(sale), purchase: DealId(purchase), wire_days })
  }

  board
}

data Saved { deals: Deals, links: List<Link>, next_id: DealId }

Saved is Json

// Changes the sellers in the board's file, and reads it back. Unlike an edit, that can give a board
// with one sale on it twice, as an older page could have saved.
pub fn with_sellers(board: Board, sellers: [Text]) -> Board {
  var file = json.decode<Saved>(json.encode(board))
  for i, id in board.deals.keys() {
    file.deals[id] = Deal { ..board.deal(id), seller: sellers[i] }
  }

  json.decode<Board>(json.encode(file))
}

// The board that's read from a file with these deals in it, or none if that breaks a rule.
pub fn with_deals(board: Board, deals: Deals) -> Board? {
  json.try_decode<Board>(json.encode(Saved { ..json.decode<Saved>(json.encode(board)), deals }))
}

// Gives each deal a buyer of its own, so that no home is somewhere for another's buyer to stay.
pub fn with_own_buyers(deals: [Deal]) -> List<Deal> {
  List.filled_by(deals.size, i => Deal { ..deals[i], buyer: "Buyer {i + 1}" })
}

pub fn due_in(days: Int) -> Deal { Deal { ..home(), day: today + days } }

pub fn purchase(buyer: Str, address: Str, day: Day) -> Deal {
  Deal { ..home(address: address), buyer, day }
}

pub fn lost(deal: Deal) -> Deal { Deal { ..deal, has_collapsed: true } }

pub fn march(day: Int) -> Day { today + day - 1 }
pub fn april(day: Int) -> Day { march(31 + day) }

// Ann Lee's sale leaves her $100,000, and she needs $200,000 for her purchase.
pub fn anns_sale() -> Deal {
  Deal {
    ..purchase("Bob Ray", "1 Elm Street", march(5)),
    seller: "Ann Lee",
    price: 400_000,
    payoff: 300_000,
  }
}

pub fn anns_purchase() -> Deal {
  Deal { ..purchase("Ann Lee", "2 Oak Road", march(5)), seller: "Cy Fox", cash_needed: 200_000 }
}

pub fn anns_move() -> Board { board_of([anns_sale(), anns_purchase()], [(1, 2)]) }

// Both deals are agreed for today. Her sale leaves her $120,000, so she's $80,000 short.
pub fn anns_deals_today() -> List<Deal> {
  [
    Deal { ..anns_sale(), day: today, payoff: 280_000 },
    Deal { ..anns_purchase(), day: today, price: 500_000 },
  ]
}
