// Tries changes on a copy of the board, and compares the trouble before and after.
import ./board { Board }
import ./deal { Amount, Day, Deal, DealId, is_same_household }
import ./forecast { Forecast }
import ./troubles { Harm, Household, Trouble, by_household, find_all, is_real }

// What's supposed about one deal.
pub data Supposition { day: Day? = none, cut: Amount = 0, collapses: Bool = false }

// All that's supposed, in the order that the what-if's bar lists it.
pub type WhatIf = Map<DealId, Supposition>

pub fn Supposition.applied_to(self, deal: Deal) -> Deal {
  claim result
    == Deal { ..deal, day: result.day, price: result.price, has_collapsed: result.has_collapsed }
  claim if @day is some(day) { result.day == day } else { result.day == deal.day }
  claim result.has_collapsed == (deal.has_collapsed or @collapses)
  claim result.price.units + min(@cut, deal.price).units == deal.price.units

  Deal {
    ..deal,
    day: @day else deal.day,
    price: max(deal.price - @cut, 0),
    has_collapsed: deal.has_collapsed or @collapses,
  }
}

// What's supposed about a deal that has since closed or gone is left out.
pub fn suppose(board: Board, what_if: WhatIf) -> Board {
  claim result.links == board.links
  claim every id, _ in result.deals { board.deals.has(id) }
  claim every id, deal in board.deals {
    result.deals.get(id)
      == if what_if.get(id) is some(supposition) and not deal.is_closed() {
        supposition.applied_to(deal)
      } else {
        deal
      }
  }

  var supposed = copy board
  for id, supposition in what_if {
    invariant every other, was in board.deals {
      supposed.deals.get(other)
        == if what_if.get(other) is some(done) and not _rest.has(other) and not was.is_closed() {
          done.applied_to(was)
        } else {
          was
        }
    }

    deal = board.deals.get(id) else continue
    if deal.is_closed() { continue }
    supposed.revise(id, supposition.applied_to(deal)) catch _ {
      panic("an open deal can be revised")
    }
  }

  supposed
}

// `outlook` is the forecast after this one supposition, about a deal that's still pending.
pub spec fn is_what_if(
  plan: Forecast,
  id: DealId,
  supposition: Supposition,
  outlook: Forecast,
) -> Bool {
  deal = plan.board.deals.get(id) else return false
  deal.is_pending()
    and outlook.today == plan.today
    and outlook.board.links == plan.board.links
    and outlook.board.deals.get(id) == supposition.applied_to(deal)
    and every other: DealId {
      other == id or outlook.board.deals.get(other) == plan.board.deals.get(other)
    }
}

// The forecast that the page draws during a what-if.
pub fn try_out(plan: Forecast, what_if: WhatIf) -> Forecast {
  claim result.today == plan.today and result.board == suppose(plan.board, what_if)
  claim every id, supposition in what_if {
    if plan.board.deals.get(id)?.is_pending() == true
        and every other, _ in what_if { other == id } {
      is_what_if(plan, id, supposition, result)
    }
  }

  Forecast(suppose(plan.board, what_if), plan.today)
}

// The list at risk during a what-if: the purchases that it stops, and then its forecast's troubles.
pub fn troubles_after(plan: Forecast, outlook: Forecast) -> List<Trouble> {
  claim every trouble: Trouble {
    result.count_of(trouble) == Int(is_real(outlook, trouble) or is_loss(plan, outlook, trouble))
  }

  stopped_purchases(plan, outlook) + find_all(outlook)
}

fn stopped_purchases(plan: Forecast, outlook: Forecast) -> List<Trouble> {
  claim every trouble: Trouble {
    result.count_of(trouble) == Int(is_loss(plan, outlook, trouble))
  }

  var found = List<Trouble>()
  for id, closing in plan.closings {
    invariant every trouble: Trouble {
      found.count_of(trouble)
        == Int(is_loss(plan, outlook, trouble) and not _rest.has(trouble.deal))
    }

    if closing.day is not none and outlook.closing(id).day is none {
      found.push(Trouble { deal: id, household: plan.deal(id).buyer, harm: :stopped })
    }
  }

  found
}

spec fn is_loss(plan: Forecast, outlook: Forecast, trouble: Trouble) -> Bool {
  trouble.harm is :stopped
    and is_stopped(plan, outlook, trouble.deal)
    and plan.board.deals.get(trouble.deal)?.buyer == trouble.household
}

// The deal has a date on the saved board, and none in the what-if.
spec fn is_stopped(plan: Forecast, outlook: Forecast, id: DealId) -> Bool {
  plan.closings.get(id) is some(before)
    and outlook.closings.get(id) is some(after)
    and before.day is not none
    and after.day is none
}

// What a what-if comes to, as its bar counts it.
pub data Consequences {
  closings_moved: Int,
  deals_stopped: Int,
  households_hurt: Int,
  troubles_solved: Int,
}

// `before` and `after` are the two forecasts' lists at risk.
pub fn consequences(
  plan: Forecast,
  before: [Trouble],
  outlook: Forecast,
  after: [Trouble],
) -> Consequences {
  Consequences {
    closings_moved: outlook.closings.count(
      (id, closing) => closing.day is not none and closing.day != plan.closing(id).day
    ),
    deals_stopped: after.count(trouble => trouble.harm is :stopped),
    households_hurt: worse_off(before, after).size,
    troubles_solved: solved(before, after, outlook.board).size,
  }
}

pub fn worse_off(before: [Trouble], after: [Trouble]) -> List<Household> {
  claim every trouble in after {
    if trouble.harm is :stopped and every other in before { other.harm is not :stopped } {
      any household in result { household.troubles.has(trouble) }
    }
  }

  by_household(after.filter(trouble => trend(trouble, before).hurts()))
}

// A what-if that stops a deal from closing never says that nobody is worse off. `by_household`
// claims that the household which has the line is the buyer's.
pub proof fn stopped_buyer_is_worse_off(
  plan: Forecast,
  outlook: Forecast,
  id: DealId,
  before: [Trouble],
  after: [Trouble],
  hurt: [Household],
) {
  require is_stopped(plan, outlook, id)
  require before == find_all(plan) and after == troubles_after(plan, outlook)
  require hurt == worse_off(before, after)

  spec loss = Trouble { deal: id, household: plan.deal(id).buyer, harm: :stopped }
  claim any household in hurt { household.troubles.has(loss) }

  prove after.count_of(loss) == 1
  prove every trouble in before { before.count_of(trouble) > 0 }
}

pub type Trend = new | worse | same | better

pub fn Trend.hurts(self) -> Bool { self is :new | :worse }

pub fn trend(trouble: Trouble, before: [Trouble]) -> Trend {
  earlier = before.first_where(other => is_same_matter(trouble, other)) else return :new
  (now, then) = (severity(trouble.harm), severity(earlier.harm))
  if now > then { :worse } else if now < then { :better } else { :same }
}

// The troubles that have gone away altogether. A deal that falls through on the `supposed` board is
// no longer short or late, but that solves nothing.
pub fn solved(before: [Trouble], after: [Trouble], supposed: Board) -> List<Trouble> {
  claim every trouble in result {
    if trouble.harm is :short(_) | :underwater(_) | :late(_) {
      not supposed.deal(trouble.deal).has_collapsed
    }
  }

  before
    .filter(
      trouble => trouble.harm.kind() == :housing or not supposed.deal(trouble.deal).has_collapsed
    )
    .filter(trouble => not after.any(other => is_same_matter(trouble, other)))
}

// A household has one gap in its housing, though the purchase that it names may change.
fn is_same_matter(a: Trouble, b: Trouble) -> Bool {
  if a.harm.kind() != b.harm.kind() { return false }
  if a.harm.kind() == :housing { return is_same_household(a.household, b.household) }
  a.deal == b.deal and (a.harm is :underwater(_)) == (b.harm is :underwater(_))
}

pub fn severity(harm: Harm) -> Int {
  match harm {
    :short(amount) | :underwater(amount) => amount.units
    :late(days) => days else Int.max_value()
    :unhoused(from, nights) => nights else Int.max_value() - from
    :stopped => Int.max_value()
  }
}
