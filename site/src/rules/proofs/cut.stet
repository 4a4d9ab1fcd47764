// Why a search by halves, within one chain, finds what a deal can lose on the whole board.
part of headroom

// A cut moves no date, so it can only hurt by leaving someone short.
pub proof fn cut_moves_no_date(
  plan: Forecast,
  id: DealId,
  cut: Amount,
  outlook: Forecast,
  other: DealId,
) {
  require is_what_if(plan, id, Supposition { cut }, outlook) and plan.board.deals.has(other)

  claim outlook.closing(other).day == plan.closing(other).day

  (before, after) = (plan.closing(other), outlook.closing(other))
  prove is_possible(outlook.board, outlook.today, plan.days)
  prove is_possible(plan.board, plan.today, outlook.days)
  prove every sale: DealId { before.waits_for.has(sale) == after.waits_for.has(sale) }
}

// A cut can take no more than the whole price.
spec fn is_harmless_up_to(plan: Forecast, id: DealId, most: Amount) -> Bool {
  every cut: Amount {
    every outlook: Forecast {
      if is_what_if(plan, id, Supposition { cut }, outlook)
          and min(cut, plan.deal(id).price) <= most {
        not is_anyone_shorter(plan, outlook)
      }
    }
  }
}

spec fn is_harmful_from(plan: Forecast, id: DealId, least: Amount) -> Bool {
  every cut: Amount {
    every outlook: Forecast {
      if is_what_if(plan, id, Supposition { cut }, outlook) and cut >= least {
        is_anyone_shorter(plan, outlook)
      }
    }
  }
}

// `linked` has some whole chains of the board, just as they are.
spec fn is_part_of(whole: Forecast, linked: Forecast) -> Bool {
  deals = linked.board.deals
  (every id, deal in deals { whole.board.deals.get(id) == deal })
    and (every link in whole.board.links { deals.has(link.sale) == deals.has(link.purchase) })
    and linked.board.links == whole.board.links.filter(link => deals.has(link.sale))
}

proof fn no_cut_is_harmless(plan: Forecast, id: DealId) {
  claim is_harmless_up_to(plan, id, 0)

  prove every cut: Amount {
    every outlook: Forecast {
      if is_what_if(plan, id, Supposition { cut }, outlook) and min(cut, plan.deal(id).price) <= 0 {
        not is_anyone_shorter(plan, outlook)
      }
    }
  } by {
    less_never_pays_more(outlook, plan, _ => true)
  }
}

proof fn chain_settles_cut(
  whole: Forecast,
  linked: Forecast,
  after_cut: Forecast,
  id: DealId,
  tried: Amount,
) {
  require is_part_of(whole, linked)
    and is_what_if(linked, id, Supposition { cut: tried }, after_cut)

  claim if is_anyone_shorter(linked, after_cut) {
    is_harmful_from(whole, id, tried)
  } else {
    is_harmless_up_to(whole, id, tried)
  }

  // The chain pays the same by itself as it does on the whole board.
  deals = linked.board.deals
  prove links_inside(linked.board.links, other => deals.has(other)) == linked.board.links
  less_never_pays_more(whole, linked, other => deals.has(other))
  less_never_pays_more(linked, whole, other => deals.has(other))

  // A larger cut leaves nobody in the chain with more than this one did.
  prove every cut: Amount {
    every outlook: Forecast {
      if is_what_if(whole, id, Supposition { cut }, outlook)
          and cut >= tried
          and is_anyone_shorter(linked, after_cut) {
        is_anyone_shorter(whole, outlook)
      }
    }
  } by {
    less_never_pays_more(after_cut, outlook, other => deals.has(other))
    prove every other, _ in deals {
      if is_shorter(linked, after_cut, other) { is_shorter(whole, outlook, other) }
    }
  }

  // A smaller one leaves nobody in it with less, and takes nothing from the other chains.
  prove every cut: Amount {
    every outlook: Forecast {
      if is_what_if(whole, id, Supposition { cut }, outlook)
          and min(cut, whole.deal(id).price) <= tried
          and is_anyone_shorter(whole, outlook) {
        is_anyone_shorter(linked, after_cut)
      }
    }
  } by {
    less_never_pays_more(outlook, after_cut, other => deals.has(other))
    less_never_pays_more(outlook, whole, other => not deals.has(other))
    prove every other, _ in whole.board.deals {
      if is_shorter(whole, outlook, other) { is_shorter(linked, after_cut, other) }
    }
  }
}
