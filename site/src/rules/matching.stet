// Finds the links that could be made.
import ./board { Board }
import ./deal { DealId, is_same_household }
import ./links { Link }

fn could_fund(board: Board, sale: DealId, purchase: DealId) -> Bool {
  sale != purchase
    and not board.deal(sale).has_collapsed
    and board.deal(purchase).is_pending()
    and board.find_link(sale, purchase) is none
}

pub fn possible_sales(board: Board, purchase: DealId) -> List<DealId> {
  board.deals.keys().filter(sale => could_fund(board, sale, purchase))
}

// The links to or from a deal that look to be missing, since one household is at both ends.
pub fn suggestions(board: Board, id: DealId) -> List<Link> {
  var found = List<Link>()
  for other, _ in board.deals {
    for (sale, purchase) in [(other, id), (id, other)] {
      is_one_household = is_same_household(board.deal(sale).seller, board.deal(purchase).buyer)
      if is_one_household and could_fund(board, sale, purchase) {
        found.push(Link { sale, purchase })
      }
    }
  }

  found
}
