// Shows that a circle's deals all closed on one day.
part of board

pub spec fn is_closed_by(board: Board, id: DealId, day: Day) -> Bool {
  board.deals.get(id) is some(deal) and deal.is_closed() and deal.day <= day
}

// All that a closed deal waits for had closed by its day, so its whole circle closed on that day.
proof fn closed_together(board: Board, id: DealId, day: Day, found: Set<DealId>) {
  require is_upstream(board.links, id, found)
  require board.deals.get(id) is some(deal) and deal.is_closed() and deal.day == day

  claim every member, other in board.deals {
    if wait_for_each_other(board.links, id, member) { other.is_closed() and other.day == day }
  }

  holds_upstream(board.links, id, found, sale => is_closed_by(board, sale, day))
  prove every member, other in board.deals {
    if wait_for_each_other(board.links, id, member) { day <= other.day }
  } by {
    if wait_for_each_other(board.links, id, member) {
      holds_upstream(board.links, member, found, sale => is_closed_by(board, sale, other.day))
    }
  }
}
